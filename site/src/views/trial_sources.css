.compact :global(:is(th, td)) { height: auto; padding: .2rem .3rem; font-size: .82rem; line-height: 1.25; }
.compact :global(td.wrap) { min-width: 0; width: 100%; }
small { display: block; font-size: .72rem; font-weight: 400; color: var(--muted-foreground); }
.grapes { margin: 0; padding: 0; list-style: none; font-size: .72rem; font-weight: 400; }
b { font-variant-numeric: tabular-nums; }
.none { font-weight: 400; color: var(--muted-foreground); }
.buttons { display: inline-flex; gap: .2rem; }
button { padding-inline: .45rem; }
@media (max-width: 28rem) { .buttons { flex-direction: column; } }
@media (max-width: 22rem) { .grapes { white-space: normal; } }
