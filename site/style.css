@import "stet/look";

@palette { color: #8a2444; gray: warm }

:root {
  --font-heading: "Iowan Old Style", "Palatino Linotype", Palatino, P052, Georgia, "Liberation Serif", serif;
  --paper: light-dark(#f6f0e6, #191215);
  --sheet: light-dark(#fffdf9, #231a1e);
  --rule: light-dark(#e6dccb, #3a2d33);
  --wash: light-dark(#f3ecdf, #31252b);
  --bottled: #b5486c;
  --lost: #b9b2ab;
  --in-cellar: #dba54e;
  --gain: light-dark(#2c6e45, #7fcf9c);
  --alarm: light-dark(#bb3a0a, #ff9a6b);
  --alarm-wash: light-dark(#fde9dc, #4a2415);
  --gutter: clamp(.75rem, 1.7vw, 1.5rem);
  --timeline-height: 4.6rem;
  scroll-padding-bottom: var(--timeline-height);
}

body { background: var(--paper); }
h2 { font-family: var(--font-heading); }
figure { margin: 0; min-width: 0; }
figcaption { margin: 0 0 .2rem; font-size: .7rem; font-weight: 700; letter-spacing: .07em; text-transform: uppercase; color: var(--muted-foreground); }
.page { display: flex; flex-direction: column; min-height: 100dvh; }

.masthead, .dashboard { width: 100%; max-width: 104rem; margin-inline: auto; padding-inline: var(--gutter); }
.masthead { display: flex; flex-wrap: wrap; align-items: center; gap: .6rem 2rem; padding-block: .8rem; }
.masthead hgroup { margin-right: auto; }
.masthead h1 { font-size: 1.75rem; line-height: 1.15; color: var(--primary-text); }
.masthead p { margin: 0; font-size: .9rem; }
.masthead > button { border: 1px solid var(--rule); background: var(--sheet); }
.masthead .alert { width: 100%; }
.dashboard { flex: 1; display: grid; grid-template-columns: minmax(0, 1fr) clamp(21rem, 28vw, 27rem); gap: .8rem; align-items: start; align-content: start; padding-bottom: 1rem; }
.dashboard > * { grid-column: 1; }
.grounds { display: grid; grid-template-columns: repeat(auto-fit, minmax(min(19rem, 100%), 1fr)); gap: .8rem; }
.hotspot { cursor: pointer; outline: none; }
.hotspot:focus-visible { outline: 2px solid var(--ring); }

/* The details stay in sight beside whatever is clicked, however far down the page that is. */
#inspector { grid-area: 1 / 2 / span 5; position: sticky; top: .8rem; max-height: calc(100dvh - var(--timeline-height) - 1.6rem); overflow-y: auto; }
@media (width > 62rem) { #inspector:has(+ #bench) { grid-row-end: span 6; } }

.sheet { min-width: 0; padding: .8rem 1rem; border: 1px solid var(--rule); border-radius: 12px; background: var(--sheet); }
section.sheet > header { display: flex; flex-wrap: wrap; align-items: baseline; justify-content: space-between; gap: 0 1rem; margin-bottom: .4rem; }
section.sheet h2 { font-size: 1.25rem; }
:where(section.sheet > header p) { margin: 0; font-size: .8rem; color: var(--muted-foreground); }

@media (max-width: 62rem) {
  :root { --timeline-height: 7rem; }
  .dashboard { grid-template-columns: minmax(0, 1fr); }
  #inspector { grid-area: auto; position: static; max-height: none; }
}
@media (max-width: 36rem) {
  #estate-balance { font-size: .8rem; }
  .sheet { padding-inline: .7rem; }
}
@media (max-width: 22rem) { #estate-balance { font-size: .7rem; } }
@media (prefers-reduced-motion: reduce) {
  *, ::before { transition: none !important; animation: none !important; }
}
