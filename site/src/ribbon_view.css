.rosette { display: block; width: 100%; }
.tails { fill: var(--deep); }
.medal { fill: var(--pale); stroke: var(--deep); }

/* Twelve round dashes make the scalloped edge. */
.frill {
  fill: var(--bright);
  stroke: var(--bright);
  stroke-width: 10;
  stroke-dasharray: 0 1;
  stroke-linecap: round;
}

.ribbon-bronze { --deep: #7d4420; --bright: #c47a45; --pale: #efc19a; }
.ribbon-silver { --deep: #667088; --bright: #a9b2c6; --pale: #eef1f8; }
.ribbon-gold { --deep: #c47a00; --bright: #ffbf1f; --pale: #fff1b0; }
.ribbon-rainbow { --deep: #7a3fe0; --bright: #ff6fb1; --pale: #8ff0dc; }

.earned-ribbon { display: flex; align-items: center; gap: 4px; }
.earned-ribbon .rosette { flex: none; width: 1.25em; }
