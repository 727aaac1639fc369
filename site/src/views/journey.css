.legend { display: flex; align-items: center; gap: .25rem; }
.legend svg { width: .7rem; height: 1.1rem; }
.legend svg + svg { margin-left: .6rem; }
.hint { margin: .3rem 0 0; font-size: .78rem; color: var(--muted-foreground); }
.scroller { overflow-x: auto; }
.chart { display: block; width: 100%; min-width: 44rem; height: auto; }

text { font-size: 11.5px; fill: var(--muted-foreground); }
.lane { fill: var(--foreground); }
.guide { stroke: var(--rule); }
.transfer { fill: none; stroke-opacity: .65; }
.pressing { fill: var(--sheet); stroke: var(--foreground); stroke-width: 1.3; }
.loss { fill: var(--lost); stroke: var(--sheet); stroke-width: .8; }
.bottling { fill: var(--foreground); stroke: var(--sheet); stroke-width: 1; }
.event { cursor: pointer; }
.event rect { fill: transparent; }
.event:hover rect { fill: #8883; }
.future { fill: var(--sheet); fill-opacity: .75; pointer-events: none; }
