.scoreboard { display: grid; gap: 0.5rem; }

.dispatcher {
  padding: 0.4rem 0.6rem 0.35rem;
  border: 2px solid var(--border);
  border-radius: 0.75rem;
  background: var(--card);
}

.dispatcher.to-move { border-color: var(--paint); }

header { display: flex; align-items: baseline; gap: 0.5rem; padding-inline: 0.25rem; }
h2 { margin: 0; color: var(--player-text); font-size: 1.05rem; }
.score { margin-inline-start: auto; font-size: 1.4rem; line-height: 1.2; font-variant-numeric: tabular-nums; }

.fleet { display: flex; gap: 2px; margin-top: 0.2rem; }

.fleet button {
  display: grid;
  flex-basis: 6px;
  gap: 1px;
  min-width: 0;
  padding: 0.3rem 3px 0.15rem;
  border-radius: 0.45rem;
  text-align: center;
  opacity: 1;
}

.fleet button:enabled:hover { background: color-mix(in srgb, var(--paint) 12%, transparent); }

.fleet button[aria-pressed="true"] {
  background: color-mix(in srgb, var(--paint) 18%, transparent);
  box-shadow: inset 0 0 0 2px var(--paint);
}

.fleet svg { width: 100%; height: auto; }
.fleet small { color: var(--muted-foreground); font-size: 0.68rem; white-space: nowrap; }
.gone svg { opacity: 0.3; }
.gone small { color: var(--player-text); font-weight: 700; }
.detours { color: var(--muted-foreground); }
