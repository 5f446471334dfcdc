.parkings :global(td), .parkings :global(th) { height: auto; padding-block: 0.12rem; font-size: 0.82rem; }
.parkings :global(tr:has([aria-current="true"])) { --row-background: color-mix(in srgb, var(--signal) 28%, var(--background)); }
p { margin: 0; font-size: 0.75rem; }
