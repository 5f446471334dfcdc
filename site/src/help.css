.help { width: min(36rem, 100vw - 1.5rem); max-width: none; }
h2 { outline: none; }
h3 { margin-block: 0.9rem 0.3rem; color: var(--primary-text); }
ul { margin-block: 0 0.6rem; padding-inline-start: 1.2rem; }
li { margin-block: 0.25rem; }
