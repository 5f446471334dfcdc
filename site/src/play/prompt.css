.prompt { display: grid; gap: 0.4rem; align-content: start; min-height: 7.3rem; }
h2 { margin: 0; color: var(--player-text); font-size: 1.3rem; }
.forced { margin: 0; font-weight: 600; }

/* It keeps its height, so that the buttons under it stay still as the pointer moves. */
.advice { min-height: 2lh; margin: 0; }
.row { --gap: 0.4rem; min-height: 2.1rem; }
