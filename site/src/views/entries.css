#entries { display: grid; grid-template-columns: minmax(0, 1fr); gap: .4rem; }
#entries > header { align-items: center; row-gap: .4rem; }
button { white-space: nowrap; }
em { display: block; font-family: var(--font-heading); font-size: 1.05em; color: var(--primary-text); }
