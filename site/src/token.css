.token {
  display: inline-block;
  padding: 0 0.25em;
  border-radius: 0.3em;
  background: var(--paint-light);
  color: var(--paint-ink);
  font-size: 0.78rem;
  font-weight: 700;
  line-height: 1.5;
  text-decoration: none;
}
