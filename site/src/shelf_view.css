.shelf {
  display: grid;
  grid-auto-flow: column;
  grid-auto-columns: minmax(86px, 1fr);
  gap: 8px;
  padding: 10px 10px 0;
  overflow-x: auto;
  border-bottom: 8px solid #cd8346;
  border-radius: 0 0 6px 6px;
  box-shadow: 0 3px 0 #a45f30;
  scrollbar-width: thin;
}

a, .vacant {
  height: 44px;
  border: 2px solid var(--panel-edge);
  border-bottom: 0;
  border-radius: 16px 16px 0 0;
}

a {
  position: relative;
  display: flex;
  align-items: center;
  justify-content: center;
  gap: 4px;
  background: var(--panel);
  color: var(--muted-foreground);
  font-size: 0.8rem;
  text-decoration: none;
}

a:hover { border-color: var(--primary); }
a[aria-current] { border-color: var(--primary); background: #3a2f78; color: #fff; }
.vacant { border-style: dashed; }
.key { width: 24px; }
.pin { position: absolute; top: -12px; right: -8px; z-index: 1; width: 22px; }
