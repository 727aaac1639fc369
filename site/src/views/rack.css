.definitions { position: absolute; width: 0; height: 0; }
.alarm { display: flex; align-items: center; gap: .35rem; font-weight: 600; color: var(--alarm); }
.shelves { container-type: inline-size; display: flex; flex-wrap: wrap; gap: .5rem .7rem; }

/* The family's six wines fit in one row of shelves, or else in two or three even ones. */
.shelf { --bottle-width: calc((100cqw - 4rem) / 29); flex: 1 1 auto; min-width: 0; }
@container (width < 46rem) { .shelf { --bottle-width: 1.9rem; flex-basis: 30%; } }
@container (width < 31rem) { .shelf { --bottle-width: min(1.9rem, 9.4cqw); flex-basis: 45%; } }
.bottles { display: flex; flex-wrap: wrap; justify-content: center; border-bottom: 4px solid #b98d5c; }
h3 { margin: .2rem 0 0; font: 600 .82rem var(--font-sans); text-align: center; overflow-wrap: anywhere; }

.bottle { display: flex; flex-direction: column-reverse; align-items: center; gap: 0; width: var(--bottle-width); padding: .1rem 0 0; border-radius: 6px 6px 0 0; }
.bottle span { font-size: .7rem; color: var(--muted-foreground); }
.bottle svg { width: 100%; height: auto; overflow: visible; transition: translate .2s; }
.bottle:hover svg { translate: 0 -2px; }
.misses { background: var(--alarm-wash); }
.misses span { font-weight: 700; color: var(--alarm); }
.bottle[aria-pressed=true] { background: var(--foreground); }
.bottle[aria-pressed=true] span { font-weight: 700; color: var(--sheet); }
.unrelated svg { opacity: .45; }
.fresh .wine { animation: fill .5s; }
@keyframes fill { from { opacity: 0; } }

.wine { clip-path: url(#bottle); }
.glass { fill: var(--wash); stroke: light-dark(#8d7f72, #85737b); stroke-width: 1.4; }
.capsule { fill: light-dark(#5c3442, #a98793); }
.shine { stroke: #ffffff55; stroke-width: 2.2; stroke-linecap: round; }
circle { fill: var(--alarm); stroke: var(--sheet); stroke-width: 1.5; }
text { font-size: 13px; font-weight: 800; text-anchor: middle; fill: var(--sheet); }
