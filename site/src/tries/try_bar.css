.try-bar {
  display: flex;
  align-items: center;
  gap: 0.35rem;
  padding: 0.25rem 0.3rem 0.25rem 0.6rem;
  border: 1px solid var(--border);
  border-radius: 0.6rem;
  outline: none;
  scroll-margin: 1rem;
}

.is-try { border-color: var(--signal); background: color-mix(in srgb, var(--signal) 28%, transparent); }
p { margin: 0 auto 0 0; }
button { flex: none; }
