/* The page has four layouts. All of its size queries are in this file, where a later layout
   overrides an earlier one. The pixels are for the usual rem, of 16.

     Layout      The window                                The panel
     wide        is over 896 wide                          is beside the deck, and 26rem wide
     sideways    is 539 to 896 wide, and wider than tall   is beside the deck, and 21rem wide
     stacked     is upright and up to 896 wide, or is      is under the deck, and scrolls by itself
                 under 539 wide
     scrolling   would be stacked, but is wider than       is under the deck, and the whole page
                 tall, and under 400 tall                  scrolls

   They keep a square at least 16 pixels wide. The deck's picture, `view_box` in scene/ship.stet, is
   1265 by 920 units, and a square is 100. So the picture needs this much room:

     across   1265 × 16 / 100 = 202.4, rounded up to 203px
     down      920 × 16 / 100 = 147.2, rounded up to 147.25px, which a browser won't round down

   The 539 pixels are the sideways panel's 21rem and those 203. */

/* Wide */

.game {
  display: grid;
  grid-template: "stage masthead" auto "stage panel" minmax(0, 1fr) / minmax(0, 1fr) 26rem;
  height: 100dvh;
}

.masthead {
  grid-area: masthead;
  display: flex;
  align-items: center;
  gap: 0.25rem;
  padding: 0.6rem 0.6rem 0.6rem 1rem;
  border-bottom: 1px solid var(--border);
}

/* If the font is too wide, the title wraps and the buttons keep their size. */
h1 { margin: 0 auto 0 0; font-size: 1.2rem; font-weight: 800; }
.masthead button { flex: none; }

.panel {
  grid-area: panel;
  display: grid;
  grid-template-columns: minmax(0, 1fr);
  grid-auto-rows: max-content;
  align-content: start;
  gap: 0.9rem;
  padding: 0.9rem 1rem;
  overflow-y: auto;
}

/* Play again is always at the window's right, so Discard keeps to the left, clear of another tap. */
.game :global(.confirm-buttons) { flex-direction: row-reverse; justify-content: space-between; }

/* Sideways */

@media (max-width: 56rem) and (orientation: landscape) {
  .game { grid-template-columns: minmax(0, 1fr) 21rem; }
  h1 { font-size: 0.95rem; }
}

/* Stacked */

@media (max-width: 56rem) and (orientation: portrait), (width < calc(21rem + 203px)) {
  .game { grid-template: "masthead" auto "stage" auto "panel" minmax(0, 1fr) / minmax(0, 1fr); }
  .masthead { padding-block: 0.3rem; }
  h1 { font-size: 1rem; }
  .panel { gap: 0.6rem; padding: 0.6rem 0.75rem 1rem; }

  /* The stage's height alone sets the picture's scale, and its ends are cropped, to leave the
     squares large enough for a finger. At the greatest height, 82vw, the picture is
     82 × 1265 / 920 = 113% as wide as the stage. Its box has to be no narrower, and 122% has some
     to spare. The picture is centered in that box, and the deck's middle is 17.5 units left of the
     picture's. So the box's middle goes a little to the right, at 52%, and 52% − 122% / 2 = −9%. */
  .game :global(.stage) { height: min(46dvh, 82vw); min-height: 147.25px; }
  .game :global(.stage > svg) { width: 122%; max-width: none; margin-left: -9%; }

  /* The signboard and the try's mark only fit on the pier's side. Screen readers still get the
     caption, which doesn't fit at all. */
  .game :global(.signboard) { inset: 0.4rem auto auto 0.4rem; }
  .game :global(.pier-below .signboard) { inset: auto auto 0.4rem 0.4rem; }
  .game :global(.try-mark) { inset: 0.4rem 0.4rem auto auto; }
  .game :global(.pier-below .try-mark) { inset: auto 0.4rem 0.4rem auto; }
  .game :global(.stage .caption) { clip-path: inset(50%); }

  /* On the narrowest phones, the header's buttons need its gaps. */
  @media (max-width: 22rem) {
    .masthead { gap: 0; padding-inline: 0.75rem 0.5rem; }
  }

  /* In a short window, full-sized toasts would bury the deck. They let presses through too. */
  @media (height < 25rem) {
    .game :global(.toasts) { pointer-events: none; }
    .game :global(.toast) { padding: 0.1rem 0.25rem 0.1rem 0.5rem; font-size: 0.72rem; line-height: 1.2; pointer-events: none; }
    .game :global(.toast-dismiss) { min-height: 0; pointer-events: auto; }
  }

  /* Scrolling. The panel would be a slit, so the page scrolls, and the deck needn't leave it room. */

  @media (orientation: landscape) and (height < 25rem) {
    .game { grid-template-rows: auto auto auto; height: auto; }
    .game :global(.stage) { height: max(12rem, 60dvh); }
  }
}
