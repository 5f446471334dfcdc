.findings {
  display: grid;
  gap: 0.4rem;
  padding: 0.6rem 0.75rem;
  border: 1px solid var(--border);
  border-radius: 0.75rem;
  outline: none;
  background: var(--card);
  font-size: 0.85rem;
}

h3, p { margin: 0; }
h3 { font-size: 0.92rem; }
h4 { margin: 0.2rem 0 0; font-size: inherit; }
ul { display: grid; gap: 0.25rem; margin: 0; padding: 0; list-style: none; }
li { display: flex; align-items: baseline; gap: 0.4rem; margin: 0; }
.round { padding-inline: 0.15em; }
.retry { justify-self: start; }
