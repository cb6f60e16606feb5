.chest {
  --ink: #5a2f1c;
  --spring: cubic-bezier(0.3, 1.6, 0.5, 1);
  display: block;
  width: 100%;
  overflow: visible;
  stroke-width: 3;
  stroke-linejoin: round;
  stroke-linecap: round;
}

.shadow { fill: #2b163626; }
.wood { fill: #cd8346; stroke: var(--ink); }
.wood.dark { fill: #a45f30; }
.grain { stroke: #b06a35; }
.brass { fill: #f7c54b; stroke: var(--ink); }
.paint { fill: #fff1cf; stroke: #fff1cf; }
.lining { fill: #6a45c9; }
.inside { fill: #fff0ad; stroke: var(--ink); }
.shackle { fill: none; stroke: #e9e7f3; stroke-width: 8; filter: drop-shadow(0 0 1px #000); }
.case { fill: var(--tile); stroke: var(--ink); }
.keyhole { fill: var(--felt); stroke: var(--felt); stroke-width: 32; }
.spark { fill: var(--glow); stroke: #f2a81d; stroke-width: 2; scale: 0; }

.lid { transform-origin: 150px 112px; }
.raised-lid { transform-origin: 150px 104px; scale: 1 0; }

/* The locks spring first, then the lid swings up, and then the stars come out. */
.open .shackle { translate: 0 -14px; transition: 150ms; }
.open .padlock { translate: 0 22px; rotate: 12deg; transition: 400ms 100ms var(--spring); }
.open .side-right .padlock { rotate: -12deg; }
.open .lid { scale: 1 0; transition: 150ms 300ms ease-in; }
.open .raised-lid { scale: 1; transition: 400ms 450ms var(--spring); }
.open .inside { filter: drop-shadow(0 -8px 14px #ffe45c); transition: 300ms 450ms; }
.open .spark { scale: 1; rotate: 144deg; transition: 700ms 550ms var(--spring); }
