.parkings :global(td), .parkings :global(th) { height: auto; padding-block: 0.12rem; font-size: 0.82rem; }
/* The table's own gaps between columns leave a phone no room for the place. */
.parkings :global(td), .parkings :global(th) { padding-inline: 0.5rem; }
/* Where that isn't enough, the headings wrap, so that the place is never cut short. */
.parkings :global(.table-sort span) { line-height: 1.15; white-space: normal; }
.link { white-space: nowrap; }
.parkings :global(tr:has([aria-current="true"])) { --row-background: color-mix(in srgb, var(--signal) 28%, var(--background)); }
p { margin: 0; font-size: 0.75rem; }
