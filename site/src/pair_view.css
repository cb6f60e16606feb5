.two-tiles { display: flex; align-items: center; gap: 6px; }
.key { flex: none; width: 1.75em; }
