.parkings :global(td), .parkings :global(th) { height: auto; padding-block: 0.12rem; font-size: 0.82rem; }
/* The table's own gaps between columns leave a phone no room for the place. */
.parkings :global(td), .parkings :global(th) { padding-inline: 0.5rem; }
.parkings :global(tr:has([aria-current="true"])) { --row-background: color-mix(in srgb, var(--signal) 28%, var(--background)); }
p { margin: 0; font-size: 0.75rem; }
