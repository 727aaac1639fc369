.timeline {
  position: sticky; bottom: 0; z-index: 5;
  display: grid; grid-template-columns: auto minmax(0, 25rem) minmax(0, 1fr); gap: .4rem 1rem; align-items: center;
  height: var(--timeline-height); padding: .5rem var(--gutter);
  background: #2a1520; color: #f6ece6;
}
.controls { display: flex; align-items: center; }
.play { width: 6.4rem; margin-right: .4rem; background: #f3d9a4; color: #2a1520; border-color: transparent; }
.play:hover { background: #ffe9bd; }

.entry { display: grid; grid-template-rows: repeat(3, 1.15rem); margin: 0; font-size: .85rem; line-height: 1.15rem; }
.entry > * { overflow: hidden; white-space: nowrap; text-overflow: ellipsis; }
time { font-weight: 700; color: #f3d9a4; }
em { font-family: var(--font-heading); color: #d3bcc4; }

.track { position: relative; height: 100%; border-radius: 6px; background: #ffffff0f; }
.track:has(:focus-visible) { outline: 2px solid #f3d9a4; outline-offset: 3px; }
svg { position: absolute; inset: 0; width: 100%; height: 100%; border-radius: 6px; }
.bottled { fill: var(--bottled); }
.lost { fill: var(--lost); }
.in-cellar { fill: var(--in-cellar); }
.year-marks { position: absolute; inset: 0; overflow: hidden; }
.year { position: absolute; inset-block: 0; padding: 1px 4px; border-left: 1px solid #ffffff40; font-size: .68rem; text-shadow: 0 0 3px #2a1520, 0 0 2px #2a1520; }
.future { position: absolute; inset-block: 0; right: 0; background: #2a1520a8; }
.future::before { content: ""; position: absolute; inset-block: -3px; left: -3px; width: 6px; border-radius: 3px; background: #fff; box-shadow: 0 0 0 2px #2a1520; }
input { position: absolute; inset: 0 -8px; width: calc(100% + 16px); max-width: none; height: 100%; margin: 0; opacity: 0; cursor: ew-resize; }

@media (max-width: 62rem) {
  .timeline { grid-template: auto 1fr / auto minmax(0, 1fr); column-gap: .5rem; }
  .track { grid-column: 1 / -1; }
}
@media (max-width: 36rem) {
  .play { width: auto; margin: 0; }
  .controls > :last-child, em { display: none; }
  .controls > .icon { width: 2rem; min-width: 0; }
  .entry { grid-template-rows: 1rem 2rem; font-size: .75rem; line-height: 1rem; }
  .sentence { white-space: normal; }
}
/* A measurement's sentence needs a third line here. */
@media (max-width: 24rem) { .entry { grid-template-rows: 1rem 3rem; } }
