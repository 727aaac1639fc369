ul { display: grid; gap: 3px; margin: 0; padding: 0; list-style: none; }
p { margin: 0; font-size: .82rem; }
li { --tone: var(--gain); display: grid; grid-template-columns: auto 1fr minmax(2rem, 22%); gap: 0 .45rem; align-items: center; margin: 0; padding: .2rem .5rem; border-radius: 6px; font-size: .82rem; color: var(--tone); background: var(--wash); }
.missed { --tone: var(--alarm); background: var(--alarm-wash); }
b { color: var(--foreground); }
small { grid-column: 2 / -1; font-size: .75rem; color: inherit; }
.meter { position: relative; height: .4rem; border-radius: 2px; background: var(--sheet); }
i { display: block; height: 100%; border-radius: 2px; background: var(--tone); transition: width .45s; }
u { position: absolute; inset-block: -.22rem; width: 2px; margin-left: -1px; background: var(--foreground); }
