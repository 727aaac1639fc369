.inspector { display: flex; flex-direction: column; gap: .8rem; }
header { display: flex; align-items: start; justify-content: space-between; gap: .5rem; }
hgroup { min-width: 0; overflow-wrap: anywhere; }
h2 { font-size: 1.55rem; line-height: 1.2; }
hgroup p { margin: 0; font-size: .82rem; }
.inspector > p { margin: 0; font-size: .88rem; }
strong { color: var(--alarm); }
