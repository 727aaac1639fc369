.charts { display: grid; grid-template-columns: repeat(auto-fit, minmax(min(17rem, 100%), 1fr)); gap: .7rem 2rem; }

.mark { min-height: 0; padding: 0 .3rem; border-radius: 4px; font-size: .8rem; line-height: 1.3rem; white-space: nowrap; }
.mark:hover, .mark[aria-pressed=true] { background: var(--wash); }
.absent { color: var(--muted-foreground); }
.absent b { font-weight: 400; }
b, small { font-variant-numeric: tabular-nums; text-align: right; }
small { font-size: .75rem; color: var(--muted-foreground); }
i { display: block; transition: width .45s, height .45s; }

.bar { display: grid; grid-template-columns: 5.8rem 1fr 3.6rem 3.6rem; gap: .3rem; align-items: center; width: calc(100% + .6rem); margin-inline: -.3rem; }
.rail i { height: .75rem; border-radius: 0 3px 3px 0; }
.bar:not(.absent) i { min-width: 2px; }

.ring { display: grid; grid-template-columns: 7.4rem 1fr; gap: 1.4rem; align-items: center; }
circle { fill: none; stroke-width: 20; transition: stroke-dasharray .45s, stroke-dashoffset .45s; }
.empty-ring { stroke: var(--wash); }
text { font-size: 10.5px; font-weight: 700; text-anchor: middle; fill: currentColor; }
.key { display: flex; gap: .5rem; align-items: center; width: calc(100% + .3rem); }
.key i { order: -1; width: .7rem; height: .7rem; border-radius: 50%; }
.key.absent i { opacity: .3; }
.key b { margin-left: auto; }

.years { display: flex; overflow-x: auto; }
.column { display: flex; flex: 1 0 2.9rem; min-width: max-content; flex-direction: column-reverse; justify-content: flex-start; gap: 0; align-items: stretch; height: 5.7rem; }
.column .name { border-top: 1px solid var(--rule); }
.column .name, .column b { text-align: center; }
.column i { flex: none; border-radius: 3px 3px 0 0; background: var(--bottled); }
.column:not(.absent) i { min-height: 1px; }

@media (max-height: 50rem) {
  .charts { row-gap: .4rem; }
  .mark { line-height: 1.1rem; }
  .ring { grid-template-columns: 6.4rem 1fr; }
  .column { height: 5.3rem; }
}
@media (pointer: coarse) { .bar, .key { line-height: 1.75rem; } }
