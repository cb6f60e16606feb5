.lock { display: grid; gap: 18px; align-content: start; }

.frame {
  position: relative;
  padding: 10px;
  border-radius: 20px;
  background: var(--tile);
  box-shadow: 0 6px 0 var(--tile-dark), 0 18px 30px -10px #2b163666;
}

.invitation {
  position: absolute;
  inset: 0;
  display: grid;
  gap: 20px;
  align-content: center;
  justify-items: center;
  color: #d9d3f7;
  pointer-events: none;
}

.invitation :global(svg.tile-icon) { width: 28%; animation: bob 2.4s 4 alternate ease-in-out; }

@keyframes bob { to { translate: 0 -10px; rotate: -6deg; } }

.tray { display: flex; align-items: center; gap: 8px; }
.hand { flex: none; width: min(18%, 76px); padding: 10px; border-radius: 14px; background: var(--felt); }
hgroup { flex: 1; margin: 0 0 0 4px; }
h2 { margin: 0; font-size: 1.25rem; }
.tally { margin: 0; }

kbd { margin-left: 2px; }

@media (max-width: 1200px), (max-height: 740px), (hover: none) {
  kbd { display: none; }
}

@media (max-width: 640px) {
  .lock { grid-template-columns: 1fr 68px; gap: 8px; align-items: center; }
  .frame { padding: 5px; border-radius: 15px; }
  .tray { flex-direction: column; align-items: stretch; text-align: center; }
  .tray button { flex-direction: column; gap: 2px; height: auto; padding: 7px 0; }
  .hand { width: auto; }
  .tally { font-size: 0.85rem; }
  hgroup { margin: 0; }
  h2 { font-size: 0.95rem; }
}
