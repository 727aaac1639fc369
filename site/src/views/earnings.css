#earnings { display: grid; grid-template-columns: repeat(3, auto); gap: 3px; margin: 0; }
#earnings > div { padding: .35rem .6rem; border-radius: 6px; background: var(--wash); }
dt { font-size: .75rem; font-weight: 400; color: var(--muted-foreground); }
dd { margin: 0; font-size: 1.05rem; font-weight: 700; font-variant-numeric: tabular-nums; overflow-wrap: anywhere; }
.gain dd { color: var(--gain); }
#earnings > .loss { color: var(--alarm); background: var(--alarm-wash); }

figure { --bar: var(--bottled); }
figure > .sum { margin-bottom: .5rem; font-size: .8rem; }
details { margin: 0; padding: 0; border: 0; background: none; }
.lost { --bar: var(--lost); }
.in-cellar { --bar: var(--in-cellar); }

.line { position: relative; display: grid; grid-template-columns: 5.6rem 1fr 3.6rem 4rem; gap: .3rem; align-items: center; width: 100%; min-height: 0; margin: 0; padding: 0 0 0 .9rem; border-radius: 4px; font-size: .8rem; font-weight: 400; line-height: 1.4rem; }
summary:hover, button:hover { background: var(--wash); }
summary::before { content: "›"; position: absolute; left: .1rem; transition: rotate .15s; }
summary::after { display: none; }
[open] > summary::before { rotate: 90deg; }
.part { grid-template-columns: 1fr 3.6rem 4rem; padding-left: 1.6rem; font-size: .75rem; color: var(--muted-foreground); }
.part .rail { display: none; }
.part b { font-weight: 400; }
.name { overflow: hidden; text-align: left; text-overflow: ellipsis; white-space: nowrap; }
i { display: block; min-width: 1px; height: .75rem; border-radius: 0 3px 3px 0; background: var(--bar); transition: width .45s; }
b, small { font-variant-numeric: tabular-nums; text-align: right; white-space: nowrap; }
small { font-size: .75rem; color: var(--muted-foreground); }

@media (pointer: coarse) { .line { line-height: 1.9rem; } }
