.timeline { display: grid; gap: 2px; padding: 2px; overflow-x: auto; }

.lane {
  display: grid;
  grid-template-columns: 1.6rem 2.5rem repeat(var(--rounds), minmax(0.6rem, 1fr));
  align-items: center;
  gap: 2px;
  line-height: 1;
}

.lane.red + .lane.blue { margin-top: 0.35rem; }
.rounds { color: var(--muted-foreground); font-size: 0.68rem; text-align: center; }
.rounds span:first-child { grid-column: span 2; padding-inline-end: 0.2rem; text-align: end; }

.cell {
  display: grid;
  place-items: center;
  min-width: 0;
  min-height: 0;
  height: 1.25rem;
  padding: 0;
  border-radius: 3px;
  font-size: 0.7rem;
  font-style: normal;
  font-weight: 700;
}

.idle { background: color-mix(in srgb, var(--muted-foreground) 18%, transparent); }
.moved { background: var(--paint-dark, #56616a); color: #fff; }
.delayed { background: var(--signal); color: #3d2b00; }
button.delayed:hover { background: #ffdf8a; }
button.delayed[aria-pressed="true"] { background: var(--foreground); color: var(--background); }

.earned {
  padding-inline-end: 0.2rem;
  color: var(--player-text);
  font-size: 0.78rem;
  font-weight: 700;
  text-align: end;
  white-space: nowrap;
}

.left-behind { grid-column: 3 / -1; font-size: 0.75rem; }

.legend { display: flex; flex-wrap: wrap; gap: 0.2rem 0.8rem; margin: 0; font-size: 0.75rem; }
.legend span { display: flex; align-items: center; gap: 0.3rem; }
.legend .cell { width: 1rem; height: 1rem; }
