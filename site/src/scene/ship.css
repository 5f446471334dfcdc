.wave { fill: none; stroke: #fff; stroke-opacity: 0.22; stroke-width: 5; stroke-linecap: round; }
.shadow { fill: #06283a; opacity: 0.28; }
.wake { fill: none; stroke: #fff; stroke-opacity: 0.2; stroke-width: 44; stroke-linejoin: round; }

.quay { fill: light-dark(#dccfb4, #8d8672); }
.quay-edge { stroke: light-dark(#bfaf8e, #746d5b); stroke-width: 16; }
.tarmac { fill: #56616a; }
.lane-line { stroke: #fff; stroke-opacity: 0.55; stroke-width: 4; stroke-dasharray: 34 30; }
.bollard { fill: #39444d; stroke: #6d7982; stroke-width: 5; }

.crate { fill: #5f9486; stroke: #3f6a5f; stroke-width: 4; }
.crate.other { fill: #b98a58; stroke: #8a6238; }
.slats { fill: none; stroke: #000; stroke-opacity: 0.15; stroke-width: 4; }

.exit-sign rect { fill: var(--signal); }
.exit-sign text { fill: #3d2b00; font-size: 28px; font-weight: 700; text-anchor: middle; dominant-baseline: central; }
.crossed .exit-sign { opacity: 0; }

.hull { fill: #f7f4ec; stroke: #16384c; stroke-width: 7; }
.foredeck { fill: #d9c49a; }
.bridge { fill: #fffdf7; stroke: #b9b4a5; stroke-width: 3; }
.bridge-glass { fill: none; stroke: #1d4a63; stroke-width: 9; stroke-linecap: round; }
.life-ring { fill: none; stroke: #f2762e; stroke-width: 10; }
.funnel { fill: var(--signal); stroke: #16384c; stroke-width: 4; }
.flue { fill: #16222b; }
.floor { fill: #2b3f45; }
.tile { fill: #354c52; }

.ship-name, .grid-name { font-weight: 700; text-anchor: middle; dominant-baseline: central; }
.ship-name { fill: #16384c; font-size: 30px; letter-spacing: 9px; }
.grid-name { fill: #5f6e76; font-size: 24px; }

.plate { fill: #7d8b93; }
.rail { stroke: #16384c; stroke-width: 8; }
.chevron { fill: none; stroke: #fff; stroke-opacity: 0.7; stroke-width: 9; stroke-linecap: round; stroke-linejoin: round; }
.sill { stroke: #16384c; stroke-width: 12; }
.exit .sill { stroke: var(--signal); }
.exit .chevron { stroke: var(--signal); stroke-opacity: 1; }
.exit-arrow { fill: var(--signal); opacity: 0.45; }

/* The crossing: one ramp goes up, the quays slide past, and the other ramp comes down. */
.span { transform: scaleY(0.3); }
.down .span { transform: none; }
.arrival { transform: translateX(3600px); opacity: 0; }
.crossed .arrival { transform: none; opacity: 1; }
.crossed .departure, .crossed .sea { transform: translateX(-1040px); }

@media (prefers-reduced-motion: no-preference) {
  .span { transition: transform 0.35s; }
  .down .span { transition-delay: 1.3s; }
  .departure, .arrival, .sea { transition: transform 1.3s 0.2s ease-in-out, opacity 0.3s; }
}
