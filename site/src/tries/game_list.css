.game-list { outline: none; scroll-margin: 1rem; }
h3 { margin: 0.4rem 0 0.35rem; font-size: 0.95rem; }
ul { margin: 0; padding: 0; list-style: none; }
li { display: flex; align-items: center; margin: 0; border-radius: 0.5rem; }
li:has([aria-current="true"]) { background: color-mix(in srgb, var(--signal) 28%, transparent); }
.entry { display: block; flex: 1; min-width: 0; padding: 0.3rem 0.6rem; line-height: 1.3; border-radius: inherit; font-size: 0.85rem; text-align: start; white-space: normal; }
.icon { flex: none; }
small { display: block; }
