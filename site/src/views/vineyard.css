#map { display: block; width: 100%; height: auto; border-radius: 8px; }
.meadow { fill: light-dark(#e9ebcf, #262b1f); }
.river { fill: none; stroke: light-dark(#a9cfdc, #35586a); stroke-width: 15; }
.lane { fill: none; stroke: light-dark(#fbf5e4, #453d2e); stroke-width: 7; stroke-linejoin: round; }
.tree { fill: light-dark(#a4b87f, #46573a); }
.wall { fill: light-dark(#fffaf0, #b5a893); stroke: #b9a588; }
.roof { fill: #c4764e; }
.door { fill: #6b4a3a; }
.sails { stroke: #8c6a4d; stroke-width: 3.5; }

.ground { transition: opacity .3s; }
.faded { opacity: .25; }
.soil { fill-opacity: .25; stroke: transparent; stroke-width: 2.5; stroke-linejoin: round; }
.vines { stroke-width: 6; stroke-linecap: round; stroke-dasharray: 0 7.5; transition: stroke-width .2s; }
.harvested .vines { stroke-width: 9; }
.field:hover .soil { stroke: var(--muted-foreground); }
.field:is([aria-pressed=true], :focus-visible) .soil { stroke: var(--foreground); }

.sign { fill: var(--sheet); }
text { text-anchor: middle; fill: var(--foreground); }
.name { font-size: 12px; }
.figure { font-size: 13px; font-weight: 700; }
.gain { fill: var(--gain); }
.loss { fill: var(--alarm); }
