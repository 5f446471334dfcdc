.comparison { display: grid; gap: 0.1rem; }
h3 { margin: 0; color: var(--player-text, inherit); font-size: 1rem; }
p { margin: 0; font-size: 0.85rem; }
p.muted { font-size: 0.75rem; }
.earnings :global(td), .earnings :global(th) { height: auto; padding: 0.12rem 0.5rem; font-size: 0.82rem; }
