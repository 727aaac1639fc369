.balance { display: flex; gap: 2em; margin: 0; }
.balance > div { position: relative; display: flex; flex-direction: column-reverse; white-space: nowrap; }
.balance > div + div::before { content: "+"; position: absolute; top: .1em; left: -1.35em; color: var(--muted-foreground); }
.balance > div:nth-child(2)::before { content: "="; }
dd { margin: 0; font-size: 1.15em; font-weight: 600; font-variant-numeric: tabular-nums; line-height: 1.25; }
dt { font-size: .75rem; font-weight: 400; color: var(--muted-foreground); }
div + div dt::before { content: ""; display: inline-block; width: .55rem; height: .55rem; margin-right: .3rem; border-radius: 2px; background: var(--swatch); }
div:nth-child(2) { --swatch: var(--bottled); }
div:nth-child(3) { --swatch: var(--lost); }
div:nth-child(4) { --swatch: var(--in-cellar); }
