h2 { outline: none; }
.example { --picture-height: 84px; }
h3 { display: flex; align-items: center; gap: 6px; margin-block: 14px 4px; }
