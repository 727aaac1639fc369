button { display: inline-flex; align-items: center; gap: .5rem; font-weight: 600; }
.swatch { width: .7rem; height: .7rem; border-radius: 50%; }
b, .per-hectare { color: var(--gain); }
.loss { color: var(--alarm); }
.per-hectare { display: inline-flex; vertical-align: middle; align-items: center; gap: .4rem; }
.amount { min-width: 4.8rem; }
.axis { position: relative; width: clamp(3rem, 8vw, 9rem); height: 1.2rem; background: linear-gradient(var(--muted-foreground) 0 0) center / 1px 100% no-repeat; }
.axis i { position: absolute; inset-block: .25rem; left: 50%; background: currentColor; transition: width .3s; }
.loss .axis i { left: auto; right: 50%; }
