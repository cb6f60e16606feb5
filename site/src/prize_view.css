.prizes {
  padding: 6px 6px 8px;
  border: 2px solid var(--panel-edge);
  border-radius: 18px;
  background: var(--panel);
  font-size: 0.82rem;
}

ul { display: flex; margin: 0 0 6px; padding: 0; list-style: none; }

li {
  flex: 1;
  padding: 4px 0;
  border-radius: 12px;
  font-size: 0.75rem;
  line-height: 1.2;
  text-align: center;
}

li :global(svg) { max-width: 28px; margin: 0 auto 2px; }
li b { display: block; }
.earned { background: light-dark(#ffedb8, #4a3f82); }

.line { display: flex; flex-wrap: wrap; justify-content: center; align-items: center; gap: 0 8px; }
.link { font-size: inherit; }
