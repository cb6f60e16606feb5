.friends { width: min(100%, 820px); margin-inline: auto; }
h2 { margin: 6px 0 14px; font-size: 1.3rem; text-align: center; outline: none; }

.find { position: relative; margin-bottom: 12px; }
.find input { height: 44px; background-color: var(--panel); font-size: 1rem; }

/* The count shares the label's line, so that nothing moves when it appears. */
.find p { position: absolute; top: 0; inset-inline-end: 0; margin: 0; }

ul { display: grid; grid-template-columns: 100%; gap: 8px; margin: 0; padding: 0; list-style: none; }
li:not([hidden]) { display: flex; align-items: center; gap: 8px; }

a {
  flex: 1;
  display: grid;
  grid-template-columns: minmax(0, 1fr) 240px 190px;
  align-items: center;
  gap: 2px 12px;
  min-width: 0;
  min-height: 56px;
  padding: 6px 14px;
  border: 2px solid var(--panel-edge);
  border-radius: 16px;
  background: var(--panel);
  color: var(--foreground);
  text-decoration: none;
}

a:hover { border-color: var(--primary); }
.sender { overflow-wrap: anywhere; }
.best { display: flex; align-items: center; gap: 8px; }
.excerpt { grid-column: 1 / -1; overflow-wrap: anywhere; }
mark { border-radius: 4px; background: var(--glow); color: var(--felt); }

@media (max-width: 760px) {
  a { grid-template-columns: 100%; padding-inline: 10px; font-size: 0.875rem; }
  .sender { font-size: 1rem; }
}
