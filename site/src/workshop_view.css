.workshop {
  display: grid;
  grid-template-columns: minmax(0, 440px) 310px minmax(0, 440px);
  gap: 14px 28px;
  justify-content: center;
  align-items: start;
}

.bench { grid-area: 2 / 2; display: grid; gap: 10px; }
hgroup { grid-column: 1 / -1; margin: 6px 0 0; text-align: center; }
h2 { margin: 0; font-size: 1.3rem; overflow-wrap: anywhere; }
.drawing { width: 200px; height: 160px; margin: auto; }
.drawing:empty { border: 3px dashed var(--panel-edge); border-radius: 50px 50px 12px 12px; }

.verdict {
  display: grid;
  align-content: center;
  min-height: 46px;
  margin: 0;
  font-size: 0.875rem;
  text-align: center;
}


/* It grows with its text, which mustn't push the warning out of sight. */
textarea { min-height: 84px; max-height: 240px; }
.excess { margin: 0; font-size: 0.875rem; font-weight: 600; }
.sharing { display: flex; flex-wrap: wrap; gap: 8px; }
.sharing > * { flex: 1; }
.sharing input, .sharing small { flex-basis: 100%; min-width: 0; color: var(--muted-foreground); }
.sharing small { font-size: 0.8rem; text-align: center; }

@media (max-width: 1060px) {
  .workshop { grid-template-columns: repeat(2, minmax(0, 440px)); }
  .bench { grid-area: auto / 1 / auto / -1; width: min(100%, 440px); margin: auto; }
}

@media (max-width: 640px) {
  .workshop { grid-template-columns: 100%; }
}
