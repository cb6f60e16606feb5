.picker {
  display: grid;
  gap: 14px;
  padding: 16px;
  border: 6px solid var(--tile);
  border-radius: 20px;
  background: var(--panel);
  box-shadow: 0 6px 0 var(--tile-dark);
}

h3, p { margin: 0; }
h3 { color: light-dark(var(--tile-dark), var(--tile-light)); }
.name { font-size: 1.25rem; font-weight: 700; line-height: 1.2; margin-bottom: 4px; }
.muted { font-size: 0.875rem; }
.drawing { display: grid; grid-template-columns: 52% 1fr; gap: 14px; align-items: center; }

.pad, .toys { display: grid; grid-template-columns: repeat(5, minmax(0, 1fr)); }
button { width: 100%; height: auto; min-height: 0; aspect-ratio: 1; }

.pad { gap: 3px; padding: 6px; border-radius: 12px; background: var(--felt); }
.pad button { padding: 0; border-radius: 6px; background: #3a3468; }
.pad button[aria-pressed="true"] { background: radial-gradient(var(--tile-light) 26%, var(--tile) 30%); }

.toys { gap: 4px; }
.toys button { padding: 19%; border-radius: 12px; }
.toys button:hover { background: var(--wall-dot); }
.toys button[aria-pressed="true"] { background: #3a2f78; }
