.game {
  display: grid;
  grid-template: "stage masthead" auto "stage panel" minmax(0, 1fr) / minmax(0, 1fr) 26rem;
  height: 100dvh;
}

.masthead {
  grid-area: masthead;
  display: flex;
  align-items: center;
  gap: 0.25rem;
  padding: 0.6rem 0.6rem 0.6rem 1rem;
  border-bottom: 1px solid var(--border);
}

/* If the font is too wide, the title wraps and the buttons keep their size. */
h1 { margin: 0 auto 0 0; font-size: 1.2rem; font-weight: 800; }
.masthead button { flex: none; }

.panel {
  grid-area: panel;
  display: grid;
  grid-template-columns: minmax(0, 1fr);
  grid-auto-rows: max-content;
  align-content: start;
  gap: 0.9rem;
  padding: 0.9rem 1rem;
  overflow-y: auto;
}

/* Play again is always at the window's right, so Discard keeps to the left, clear of another tap. */
.game :global(.confirm-buttons) { flex-direction: row-reverse; justify-content: space-between; }

@media (max-width: 56rem) and (orientation: landscape) {
  .game { grid-template-columns: minmax(0, 1fr) 21rem; }
  h1 { font-size: 0.95rem; }
}

/* On a narrow screen the deck stays at the top, and the panel scrolls under it. To go beside the
   panel, it needs 203 pixels for its squares to be 16 wide. stage.css has the same queries. */
@media (max-width: 56rem) and (orientation: portrait), (width < calc(21rem + 203px)) {
  .game { grid-template: "masthead" auto "stage" auto "panel" minmax(0, 1fr) / minmax(0, 1fr); }
  .masthead { padding-block: 0.3rem; }
  h1 { font-size: 1rem; }
  .panel { gap: 0.6rem; padding: 0.6rem 0.75rem 1rem; }
}

/* If it's short too, that would leave the panel a slit, so the whole page scrolls. */
@media (width < calc(21rem + 203px)) and (orientation: landscape) and (height < 25rem) {
  .game { grid-template-rows: auto auto auto; height: auto; }
}

/* In a window this small, full-sized toasts would bury the deck. They let presses through too. */
@media (width < calc(21rem + 203px)) and (height < 25rem) {
  .game :global(.toasts) { pointer-events: none; }
  .game :global(.toast) { padding: 0.1rem 0.25rem 0.1rem 0.5rem; font-size: 0.72rem; line-height: 1.2; pointer-events: none; }
  .game :global(.toast-dismiss) { min-height: 0; pointer-events: auto; }
}

@media (max-width: 22rem) {
  .masthead { gap: 0; padding-inline: 0.75rem 0.5rem; }
}
