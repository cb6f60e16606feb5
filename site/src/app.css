/* While a chest is being played its bar is at the foot of the window, where a notice would hide
   Undo. Stet puts its notices just after the page. */
.is-playing ~ :global(#notices) { inset-block: 12px auto; }

.page {
  --page-edge: 12px;
  display: flex;
  flex-direction: column;
  gap: 14px;
  max-width: 1560px;
  min-height: 100dvh;
  margin: auto;
  padding: var(--page-edge) min(2vw, 28px);
}

header { display: flex; flex-wrap: wrap; align-items: center; gap: 8px; }
h1 { flex: 1; margin: 0; font-size: 1.9rem; white-space: nowrap; }
h1 span { color: light-dark(var(--tile-dark), var(--tile-light)); }

.alert {
  display: flex;
  align-items: center;
  justify-content: space-between;
  padding-block: 6px;
  border: 2px solid #d99a1c;
  font-weight: 600;
}

.notice { max-width: 30rem; margin: 18vh auto; text-align: center; }
.notice h2 { margin-bottom: 8px; font-size: 1.5rem; }

@media (max-width: 640px) {
  .page { --page-edge: 10px; gap: 8px; padding-inline: 10px; }
  h1 { font-size: 1.2rem; }
}
