/* The stage's size, and where its notices go in a narrow window, are with the layouts in app.css. */
.stage { grid-area: stage; position: relative; overflow: hidden; background: var(--sea); }

.signboard, .try-mark {
  position: absolute;
  top: 0.75rem;
  left: 0.75rem;
  display: flex;
  gap: 0.6em;
  margin: 0;
  padding: 0.35em 0.8em;
  border-radius: 0.5em;
  background: #10262f;
  box-shadow: 0 2px 8px rgb(0 0 0 / 0.25);
  color: #fff;
  font-size: clamp(0.75rem, 1.4vw, 1.1rem);
  pointer-events: none;
}

.signboard strong { color: var(--signal); }

.try-mark { right: 0.75rem; left: auto; background: var(--signal); color: #3d2b00; font-weight: 700; }

.caption {
  position: absolute;
  bottom: 0.75rem;
  left: 0.75rem;
  margin: 0;
  padding: 0.25em 0.8em;
  border-radius: 0.5em;
  background: rgb(16 38 47 / 0.85);
  color: #fff;
  font-size: clamp(0.72rem, 1.2vw, 0.95rem);
  pointer-events: none;
}

.caption:empty { padding: 0; }
