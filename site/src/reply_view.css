.reply {
  grid-area: reply;
  display: flex;
  align-items: center;
  gap: 2px 18px;
  padding: 4px 6px 4px 18px;
  border: 2px solid var(--panel-edge);
  border-radius: 18px;
  background: var(--panel);
}

p, h2 { overflow-wrap: anywhere; }
p { margin: 0; font-weight: 700; }
.details { flex: 1 0 auto; display: flex; align-items: center; gap: 18px; min-height: 1.7em; }

/* The button's room is kept for it, so that the boards stay put when it comes. */
.see-how { flex: none; display: grid; align-items: center; width: 6.2em; min-height: 44px; }
.see-how button { padding-inline: 0; font-size: inherit; }

@media (max-width: 640px) {
  .reply { display: grid; grid-template-columns: minmax(0, 1fr) auto; column-gap: 6px; }
  .reply { padding: 6px 6px 0 10px; font-size: 0.875rem; }
  p { grid-column: 1 / -1; }
  .details { flex-wrap: wrap; gap: 0 10px; }
}
