.editor { --code-min-height: 8rem; --code-max-height: 48dvh; width: min(70rem, 96vw); max-width: none; }
h2 { font-size: 1.4rem; }
.editor > p, details, details p { margin-block: .5rem; font-size: .88rem; }
ul { margin: .3rem 0; padding: 0; list-style: none; }
footer { display: flex; flex-wrap: wrap; justify-content: end; gap: .5rem; margin-top: .6rem; }
footer .ghost { margin-right: auto; }
@media (pointer: coarse) { #draft-keys { display: none; } }
