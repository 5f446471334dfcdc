.route {
  fill: none;
  stroke: var(--paint-light);
  stroke-width: 9;
  stroke-linecap: round;
  stroke-linejoin: round;
  stroke-dasharray: 1 19;
}

.outline { fill: none; stroke: #fff; stroke-width: 6; }
.dot { fill: var(--paint-light); opacity: 0.55; }

.ring { fill: var(--paint); stroke: #fff; stroke-width: 6; }
.detour .ring { fill: none; stroke: var(--paint-light); stroke-width: 5; stroke-dasharray: 8 7.7; }
.coin { fill: var(--signal); stroke: #fff; stroke-width: 6; }
.pay { fill: #3d2b00; font-size: 32px; font-weight: 800; text-anchor: middle; dominant-baseline: central; }

@media (prefers-reduced-motion: no-preference) {
  .route { animation: march 0.7s linear infinite; }
}

@keyframes march { to { stroke-dashoffset: -20; } }
