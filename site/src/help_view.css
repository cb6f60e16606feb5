h2 { outline: none; }
.example { --picture-height: 84px; }
