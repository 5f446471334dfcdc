/* It lets the pointer through to the squares under it. */
.banner {
  position: absolute;
  top: 55%;
  left: 49%;
  display: grid;
  justify-items: center;
  gap: 0.5em;
  width: min(24em, 64%);
  padding: 1em 1.2em;
  translate: -50% -50%;
  border-radius: 0.8em;
  background: #10262f;
  color: #fff;
  font-size: clamp(0.75rem, 1.35vw, 1.15rem);
  text-align: center;
  text-wrap: balance;
  pointer-events: none;
}

:global(.pier-below) .banner { top: 42%; }
strong { color: var(--signal); font-size: 1.4em; line-height: 1.2; }
p { margin: 0; }
.banner :global(button) { margin-top: 0.3em; background: var(--signal); color: #3d2b00; pointer-events: auto; }
