.play {
  /* A board is as large as it can be with the whole game still in the window. */
  --board: minmax(0, max(340px, 100dvh - 350px));
  flex: 1;
  display: grid;
  grid-template:
    "left stage right" auto
    "left prize right" 1fr
    "bar bar bar" auto / var(--board) 304px var(--board);
  gap: 12px 22px;
  justify-content: center;
}

/* A friend's result goes above the rest. */
.is-reply {
  --board: minmax(0, max(400px, 100dvh - 418px));
  grid-template-areas: "reply reply reply" "left stage right" "left prize right" "bar bar bar";
  grid-template-rows: auto auto 1fr auto;
}

.left { grid-area: left; }
.right { grid-area: right; }
.prize { grid-area: prize; }

/* The stage's height is fixed, so that the boards stay put when the chest opens or shuts. */
.stage {
  grid-area: stage;
  display: grid;
  grid-template: 194px auto / 100%;
  justify-items: center;
  scroll-margin: 8px;
}

.drawing { position: relative; width: 100%; max-width: 250px; }
.pin { position: absolute; top: 54%; left: 38%; width: 24%; animation: pop 400ms 1s backwards; }

.tag { align-self: end; text-align: center; overflow-wrap: anywhere; }
.tag h2 { margin: 0 0 8px; font-size: 1.3rem; line-height: 1.2; text-wrap: balance; }
.tag p { margin: 0; color: var(--muted-foreground); }
.tag b { color: var(--foreground); }

.letter {
  --paper: #fffdf6;
  --strip: 18px;
  align-self: end;
  z-index: 1;
  width: 100%;
  max-height: 100%;
  margin: 0;
  padding: 10px 14px 0;
  overflow: auto;
  border: 6px solid;
  border-image: repeating-linear-gradient(
    -45deg, #f4694f 0 10px, #fffdf6 0 16px, #22b2c2 0 26px, #fffdf6 0 32px
  ) 6;
  background: var(--paper);
  color: #3b2a52;
  font: italic 1rem/1.3 Georgia, "Liberation Serif", serif;
  overflow-wrap: anywhere;
  rotate: -2deg;
  box-shadow: 0 8px 20px -6px #2b163666;
  animation: rise 600ms 550ms backwards ease-out;
}

.letter p { margin: 0; white-space: pre-line; }
.letter footer { margin-top: 4px; text-align: right; font-weight: 700; }

/* This sticks to the bottom while there's more below. The blank strip that ends the letter covers it. */
.more {
  position: sticky;
  bottom: 0;
  height: var(--strip);
  margin-inline: -14px;
  background: #3b2a52;
  color: var(--paper);
  font: 700 0.75rem / var(--strip) var(--font-sans);
  text-align: center;
}

.more::before { content: "Scroll for more ↓"; }

.letter::after {
  content: "";
  position: relative;
  display: block;
  height: var(--strip);
  margin: calc(-1 * var(--strip)) -14px 0;
  background: var(--paper);
  box-shadow: 0 0 0 1px var(--paper);
}

/* The bar ends the page, and sticks just where it would rest. So its bottom left corner, which has
   Undo, Redo and Clear, stays put however the page scrolls and whatever grows. */
.bar {
  grid-area: bar;
  position: sticky;
  bottom: var(--page-edge);
  z-index: 2;
  display: grid;
  grid-template-columns: auto 1fr auto;
  align-items: end;
  gap: 6px 16px;
  padding: 8px;
  border: 2px solid var(--panel-edge);
  border-radius: 18px;
  background: var(--panel);
}

.bar p { align-self: center; margin: 0; font-weight: 600; }
.tools { display: flex; gap: 6px; }
.next-steps { flex-wrap: wrap; justify-content: end; }

@keyframes pop { from { scale: 3; rotate: -40deg; opacity: 0; } }
@keyframes rise { from { translate: 0 150px; scale: 0.2; opacity: 0; } }

@media (max-width: 1060px) {
  .play {
    grid-template: "stage stage" "left right" "prize prize" 1fr "bar bar" / minmax(0, 1fr) minmax(0, 1fr);
    gap: 16px;
  }

  .is-reply {
    grid-template-areas: "reply reply" "stage stage" "left right" "prize prize" "bar bar";
    grid-template-rows: auto auto auto 1fr auto;
  }

  .stage { grid-template: 184px / 190px minmax(0, 400px); gap: 16px; justify-content: center; }
  .drawing { order: -1; align-self: center; }
  .tag, .letter { align-self: center; text-align: start; }
  .prize { width: min(100%, 440px); margin-inline: auto; }
}

@media (max-width: 800px) {
  .bar { grid-template-columns: auto 1fr; }
  .bar p { grid-area: 1 / 1 / auto / -1; text-align: center; }
}

@media (max-width: 640px) {
  .play { grid-template: "stage" "left" "right" "prize" 1fr "bar" / 100%; }
  .is-reply { grid-template: "reply" "stage" "left" "right" "prize" 1fr "bar" / 100%; }
  .stage { grid-template: 204px / 96px minmax(0, 1fr); gap: 12px; }
  .tag, .letter { font-size: 0.875rem; line-height: 1.3; }
  .tag h2 { margin-bottom: 4px; font-size: 1.05rem; }
  .bar { gap: 6px; padding: 6px; font-size: 0.8rem; }
  .tools > * { gap: 4px; padding-inline: 8px; font-size: 0.85rem; }
}

/* With both Hint and Write back, the tools fit on one line only without their icons. */
@media (max-width: 440px) {
  .tools :global(svg) { display: none; }
}
