@import "stet/look";

@palette { color: #6a45c9; gray: warm }

:root {
  --font-sans: ui-rounded, "Nunito", "Trebuchet MS", "Liberation Sans", sans-serif;
  --font-heading: ui-rounded, "Arial Rounded MT Bold", "Trebuchet MS", sans-serif;
  scroll-behavior: smooth;
  --font-size: 16px;
  --radius: 12px;
  --felt: #221d42;
  --glow: #ffd95a;
  --wall: light-dark(#fdf3e0, #171428);
  --wall-dot: light-dark(#f6e6c8, #201c36);
  --panel: light-dark(#fffcf5, #262142);
  --panel-edge: light-dark(#ead7b4, #3b3463);
}

body {
  min-height: 100dvh;
  background:
    radial-gradient(var(--wall-dot) 3px, transparent 4px) 0 0 / 44px 44px,
    radial-gradient(var(--wall-dot) 3px, transparent 4px) 22px 22px / 44px 44px,
    var(--wall);
}

button:not(.primary, .plain, .link, .ghost, :where(#notices *)), .button:not(.primary) {
  background: var(--panel);
  box-shadow: inset 0 0 0 2px var(--panel-edge);

  &:hover:not(:disabled) { background: var(--wall-dot); }
}

h1, h2, h3 { font-weight: 700; }

.side-left { --tile: #f4694f; --tile-dark: #b43f2f; --tile-light: #ff957d; }
.side-right { --tile: #22b2c2; --tile-dark: #127684; --tile-light: #6ad8e2; }

/* Here a chest is centered, so its buttons would shift if a match brought a scrollbar. */
@media (width > 1060px) {
  :root { scrollbar-gutter: stable; }
}

@media (prefers-reduced-motion: reduce) {
  :root { scroll-behavior: auto; }
  * { animation: none !important; transition: none !important; }
}
