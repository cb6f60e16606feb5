.board {
  display: block;
  width: 100%;
  border-radius: 10px;
  background: radial-gradient(circle at 50% 40%, #322c5c, var(--felt) 75%);
  cursor: pointer;
  touch-action: none;
  user-select: none;
  outline: none;
  -webkit-tap-highlight-color: transparent;
}

/* A tile may vanish under a finger, so only the board itself takes events. */
.board :global(*) { pointer-events: none; }
.board:has(.liftable) { cursor: grab; }
.board:focus-visible { outline: 3px solid var(--foreground); outline-offset: 2px; }

.grid { stroke: #443e73; stroke-width: 3; }

.wanted, .unmatched, .placed { transform-box: fill-box; transform-origin: center; }
.placed { animation: settle 140ms ease-out; }

.wanted {
  scale: 0.8;
  fill: #ffd95a55;
  stroke: var(--glow);
  stroke-width: 8;
  filter: drop-shadow(0 0 16px #ffc21a);
}

.unmatched {
  translate: 0 -3px;
  fill: #fffbe0;
  stroke: var(--glow);
  stroke-width: 9;
  filter: drop-shadow(0 0 14px #ffe45c);
}

.outline, .hinted {
  stroke: #fff;
  stroke-width: 11;
  stroke-linecap: round;
  animation: appear 600ms;
}

.hinted { stroke: #c9adff; }
.preview { opacity: 0.55; }
.blocked { --tile: #8b879f; --tile-dark: #5c5873; --tile-light: #a5a1b8; }
.echo { stroke: #ffffffa0; stroke-width: 6; stroke-dasharray: 0 20; stroke-linecap: round; }

.liftable {
  translate: 0 -3px;
  fill: #fff;
  stroke: #fff;
  stroke-width: 22;
  stroke-linejoin: round;
  opacity: 0.25;
}

.cursor { fill: none; stroke-width: 7; }
.board:focus-visible .cursor { stroke: #fff; }

@keyframes settle { from { scale: 1.12; } }
@keyframes appear { from { opacity: 0; stroke-width: 50; } }
