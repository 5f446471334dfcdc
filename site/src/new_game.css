.ferries { display: grid; grid-template-columns: repeat(3, 1fr); gap: 0.5rem; }

.ferries button {
  display: grid;
  align-content: start;
  gap: 0.1rem;
  padding: 0.4rem;
  border: 2px solid var(--border);
  border-radius: 0.6rem;
  text-align: center;
}

.ferries button[aria-pressed="true"] { border-color: var(--primary); }
.ferries small { color: var(--muted-foreground); }
.ferries :global(svg) { width: 100%; height: auto; margin-bottom: 0.25rem; border-radius: 0.35rem; background: var(--sea); }

.segmented { flex-wrap: wrap; }
