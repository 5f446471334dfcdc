.route {
  fill: none;
  stroke: var(--paint-light);
  stroke-width: 9;
  stroke-linecap: round;
  stroke-linejoin: round;
  stroke-dasharray: 1 19;
}

.outline { fill: none; stroke: #fff; stroke-width: 6; }
.dot { fill: var(--paint-light); opacity: 0.55; }

@media (prefers-reduced-motion: no-preference) {
  .route { animation: march 0.7s linear infinite; }
}

@keyframes march { to { stroke-dashoffset: -20; } }
