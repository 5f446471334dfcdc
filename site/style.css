@import "stet/look";

@palette { color: #0f6b86 }

:root {
  --sea: light-dark(#2b93b0, #14485e);
  --signal: #ffc83d;
}

/* Anything that belongs to a player is painted from these. */
.red {
  --paint: #f0543c;
  --paint-light: #ffa48f;
  --paint-dark: #9c2414;
  --paint-ink: #5c1106;
  --player-text: light-dark(#c0321b, #ff9d88);
}

.blue {
  --paint: #3f8cff;
  --paint-light: #b3d4ff;
  --paint-dark: #17489c;
  --paint-ink: #0c2a60;
  --player-text: light-dark(#1a5fd0, #8fbdff);
}
