.result, .awkward { display: flex; align-items: center; justify-content: space-between; gap: 0.5rem; }
.result button, .awkward :global(button) { flex: none; }
.result { outline: none; }
.awkward { font-size: 0.85rem; }
h2 { margin: 0; color: var(--player-text, inherit); font-size: 1.3rem; }
p { margin: 0; font-size: 0.85rem; }
.stack { --gap: 0.5rem; padding-block: 0.6rem 0; }
