path { stroke-width: 22; stroke-linejoin: round; }
.edge { fill: var(--tile-dark); stroke: var(--tile-dark); translate: 0 3px; }
.face { fill: var(--tile); stroke: var(--tile); translate: 0 -3px; }
.stud { fill: var(--tile-light); translate: 0 -3px; }
.tile-icon { display: block; width: 100%; overflow: visible; }
