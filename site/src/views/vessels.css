#cellar { --floor: light-dark(#e4d8c4, #33282c); display: block; width: 100%; height: auto; border-radius: 8px; }
.wall { fill: light-dark(#e4d8c4, #2d2226); }
.vault { fill: light-dark(#f1e8d8, #1c1518); }
.floor { fill: var(--floor); }

.inside { fill: light-dark(#fcfaf5, #2e272b); }
.shell { fill: none; stroke: #8f979e; stroke-width: 2; stroke-linejoin: round; }
.shell.wooden { stroke: #9a6a3b; stroke-width: 3; }
.fittings { stroke: #ffffff40; stroke-width: 3; stroke-linecap: round; }
.fittings.wooden { stroke: #c79a63b0; stroke-width: 2.5; }
.vessel:hover .shell { stroke: var(--muted-foreground); stroke-width: 3; }
.vessel[aria-pressed=true] .shell { stroke: var(--foreground); stroke-width: 4; }

text { font-size: 11.5px; text-anchor: middle; fill: var(--foreground); stroke: var(--floor); stroke-width: 4; stroke-linejoin: round; paint-order: stroke; }
.amount { font-weight: 700; }

.hose { fill: none; stroke-width: 4.5; stroke-linecap: round; stroke-dasharray: 0 7; }
.flowing { animation: flow .15s linear infinite; }
@keyframes flow { to { stroke-dashoffset: -7; } }
