form { display: grid; grid-template-columns: minmax(0, 1fr) minmax(0, 1fr) auto; gap: .4rem; align-items: end; margin: 0; }
label { gap: 0; font-size: .8rem; font-weight: 400; color: var(--muted-foreground); }
form button { align-self: end; }
input, select { width: 100%; font-size: 1rem; color: var(--foreground); }
.alert { margin: 0; font-size: .82rem; }
.pours { display: flex; flex-wrap: wrap; gap: .2rem; align-items: center; justify-content: space-between; outline: none; }
ol { width: 100%; margin: 0; font-size: .85rem; font-variant-numeric: tabular-nums; }
li { margin: 0; }
.write { margin-top: .3rem; display: grid; gap: .2rem; justify-items: start; }
#why-not { margin: 0; font-size: .8rem; color: var(--muted-foreground); }
