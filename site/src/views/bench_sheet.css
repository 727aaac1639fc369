/* Dashes and hatching set a trial apart from the sheets that show the real cellar. */
#bench { --hatching: light-dark(#dba54e1c, #dba54e10); display: grid; grid-template-columns: minmax(0, 1fr); gap: .6rem; border: 2px dashed var(--in-cellar); background: repeating-linear-gradient(135deg, var(--hatching) 0 10px, transparent 0 20px), var(--sheet); scroll-margin-top: .8rem; outline: none; }
#bench > header { flex-wrap: nowrap; align-items: start; margin: 0; }
#bench :global(h3) { margin: 0; font-size: .95rem; }
#try-a-blend { align-self: start; flex: none; border: 1px dashed var(--in-cellar); background: var(--sheet); }

.ticks, .halves > * { display: grid; grid-template-columns: minmax(0, 1fr); gap: .4rem; padding: .6rem .7rem; border: 1px solid var(--rule); border-radius: 8px; background: var(--sheet); }
.halves { display: grid; grid-template-columns: repeat(auto-fit, minmax(min(21rem, 100%), 1fr)); gap: .6rem; align-items: start; }
.halves p { margin: 0; font-size: .82rem; }

.kind { display: grid; grid-template-columns: 5rem 1fr; gap: .1rem .4rem; align-items: baseline; font-size: .8rem; }
.kind > span { color: var(--muted-foreground); }
.kind > div { display: flex; flex-wrap: wrap; gap: .2rem; }
label { display: flex; align-items: center; gap: .25rem; padding: .1rem .35rem; border-radius: 6px; font-size: inherit; font-weight: 400; background: var(--wash); cursor: pointer; }
input { margin: 0; }

@media (max-width: 36rem) { .kind { grid-template-columns: 1fr; } }
@media (pointer: coarse) { label { padding: .4rem .5rem; } }
