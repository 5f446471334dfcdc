.stepper { display: flex; align-items: center; gap: 0.35rem; }
input { flex: 1; min-width: 0; }
button { flex: none; }
.count { min-width: 3.2em; color: var(--muted-foreground); font-size: 0.8rem; text-align: end; white-space: nowrap; }
