.stage { grid-area: stage; position: relative; overflow: hidden; background: var(--sea); }

.signboard, .try-mark {
  position: absolute;
  top: 0.75rem;
  left: 0.75rem;
  display: flex;
  gap: 0.6em;
  margin: 0;
  padding: 0.35em 0.8em;
  border-radius: 0.5em;
  background: #10262f;
  box-shadow: 0 2px 8px rgb(0 0 0 / 0.25);
  color: #fff;
  font-size: clamp(0.75rem, 1.4vw, 1.1rem);
  pointer-events: none;
}

.signboard strong { color: var(--signal); }

.try-mark { right: 0.75rem; left: auto; background: var(--signal); color: #3d2b00; font-weight: 700; }

.caption {
  position: absolute;
  bottom: 0.75rem;
  left: 0.75rem;
  margin: 0;
  padding: 0.25em 0.8em;
  border-radius: 0.5em;
  background: rgb(16 38 47 / 0.85);
  color: #fff;
  font-size: clamp(0.72rem, 1.2vw, 0.95rem);
  pointer-events: none;
}

.caption:empty { padding: 0; }

@media (max-width: 56rem) and (orientation: portrait), (width < calc(21rem + 203px)) {
  /* The bow and most of the quay are cropped, to leave the squares large enough for a finger. At
     the least height, they're 16 pixels wide. */
  .stage { height: min(46dvh, 82vw); min-height: 147.25px; }
  .stage > :global(svg) { width: 122%; max-width: none; margin-left: -9%; }

  /* There's only room for one notice, on the pier's side. Screen readers still get the caption. */
  .signboard { inset: 0.4rem auto auto 0.4rem; }
  .pier-below .signboard { inset: auto auto 0.4rem 0.4rem; }
  .try-mark { inset: 0.4rem 0.4rem auto auto; }
  .pier-below .try-mark { inset: auto 0.4rem 0.4rem auto; }
  .caption { clip-path: inset(50%); }
}

/* Here the whole page scrolls, so the deck needn't leave room for the panel. */
@media (width < calc(21rem + 203px)) and (orientation: landscape) and (height < 25rem) {
  .stage { height: max(12rem, 60dvh); }
}
