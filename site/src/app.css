.game {
  display: grid;
  grid-template: "stage masthead" auto "stage panel" minmax(0, 1fr) / minmax(0, 1fr) 26rem;
  height: 100dvh;
}

.masthead {
  grid-area: masthead;
  display: flex;
  align-items: center;
  gap: 0.25rem;
  padding: 0.6rem 0.6rem 0.6rem 1rem;
  border-bottom: 1px solid var(--border);
}

h1 { margin: 0 auto 0 0; font-size: 1.2rem; font-weight: 800; white-space: nowrap; }

.stage { grid-area: stage; position: relative; overflow: hidden; background: var(--sea); }

.signboard {
  position: absolute;
  top: 0.75rem;
  left: 0.75rem;
  display: flex;
  gap: 0.6em;
  margin: 0;
  padding: 0.35em 0.8em;
  border-radius: 0.5em;
  background: #10262f;
  box-shadow: 0 2px 8px rgb(0 0 0 / 0.25);
  color: #fff;
  font-size: clamp(0.75rem, 1.4vw, 1.1rem);
}

.signboard strong { color: var(--signal); }

.caption {
  position: absolute;
  bottom: 0.75rem;
  left: 0.75rem;
  margin: 0;
  padding: 0.25em 0.8em;
  border-radius: 0.5em;
  background: rgb(16 38 47 / 0.85);
  color: #fff;
  font-size: clamp(0.72rem, 1.2vw, 0.95rem);
  pointer-events: none;
}

.caption:empty { padding: 0; }

.panel {
  grid-area: panel;
  display: grid;
  grid-template-columns: minmax(0, 1fr);
  align-content: start;
  gap: 0.9rem;
  padding: 0.9rem 1rem;
  overflow-y: auto;
}

@media (max-width: 56rem) {
  .game { grid-template: "masthead" "stage" "panel" / minmax(0, 1fr); height: auto; }
}
