#blend { display: grid; gap: .4rem; outline: none; scroll-margin-block: .8rem; }
small { font-size: .8rem; font-weight: 400; color: var(--muted-foreground); }
p { margin: 0; font-size: .82rem; }
dl { display: grid; grid-template-columns: 5rem 1fr; gap: .3rem .4rem; margin: 0; font-size: .8rem; }
dt { font-size: inherit; font-weight: 400; color: var(--muted-foreground); }
dd { display: flex; flex-wrap: wrap; gap: 0 .8rem; margin: 0; }
.share { white-space: nowrap; }
b { font-variant-numeric: tabular-nums; }
i { display: inline-block; width: .6rem; height: .6rem; margin-right: .3rem; border-radius: 50%; }
