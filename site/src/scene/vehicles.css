/* Each player's --paint colors are set in style.css. */
.body { fill: var(--paint); stroke: var(--paint-dark); stroke-width: 3; }
.roof { fill: var(--paint-light); }
.mirror { fill: var(--paint-dark); }
.chassis { fill: #141c22; }
.glass { fill: #17293a; }
.seam { stroke: var(--paint); stroke-width: 4; stroke-linecap: round; }
.headlamps { stroke: #fff8d6; stroke-width: 6; stroke-linecap: round; }
.tail-lamps { stroke: #7c1410; stroke-width: 5; stroke-linecap: round; }

.roof-number {
  fill: var(--paint-ink);
  font-size: 42px;
  font-weight: 800;
  text-anchor: middle;
  dominant-baseline: central;
}
