.needed { fill: var(--signal); opacity: 0.3; }
.way, .way-edge { fill: none; stroke-linecap: round; stroke-linejoin: round; }
.way-edge { stroke: #10262f; stroke-width: 14; opacity: 0.6; }
.way { stroke: var(--signal); stroke-width: 8; }
.swing { stroke: var(--signal); stroke-width: 5; stroke-dasharray: 10 9; }
g .blocker { stroke: var(--signal); }
.clash circle { fill: var(--signal); stroke: #10262f; stroke-width: 4; }
.clash path { stroke: #10262f; stroke-width: 5; stroke-linecap: round; }
