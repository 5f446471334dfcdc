.forecast { display: grid; gap: 0.35rem; }
h3 { margin: 0.4rem 0 0; font-size: 0.95rem; }
p { margin: 0; }

.bar { height: 0.5rem; margin-top: 0.3rem; overflow: hidden; border-radius: 1rem; background: var(--paint); }
.bar div { height: 100%; border-right: 2px solid var(--background); background: var(--paint); transition: width 0.3s; }

.sides { display: grid; grid-template-columns: 1fr 1fr; gap: 0.4rem; margin-inline: -0.25rem; }
ul { margin: 0; padding: 0; list-style: none; }
li { margin: 0; border-radius: 0.4rem; }
li button { display: block; width: 100%; padding: 0.22rem 0.25rem; font-size: 0.82rem; text-align: start; }
li:hover, li.new { background: color-mix(in srgb, var(--signal) 28%, transparent); }
.added { box-shadow: 0 0 0 2px var(--signal); }
