.thresholds { display: flex; flex-wrap: wrap; align-items: center; gap: .2rem 1rem; margin-top: .5rem; padding-top: .4rem; border-top: 1px solid var(--rule); font-size: .8rem; }
#thresholds-title { color: var(--muted-foreground); }
label { display: flex; flex: 1 1 10rem; align-items: center; gap: .3rem; font-size: inherit; font-weight: 400; }
label span { flex: 0 0 5.2rem; text-align: right; white-space: nowrap; }
b { font-variant-numeric: tabular-nums; }
input { flex: 1; width: 4rem; min-width: 0; }
.alert { width: 100%; margin: 0; font-size: inherit; }
