.odds { display: grid; gap: 0.6rem; }
.worth { margin: 0; display: flex; align-items: center; gap: 0.6rem; line-height: 1.2; color: var(--muted-foreground); }
.worth strong { min-width: 2.5em; font-size: 2rem; color: var(--gold); font-variant-numeric: tabular-nums; }
.bar { display: flex; height: 0.7rem; overflow: hidden; border-radius: 1rem; background: #0b1620; }
.bar span { background: var(--color); }

/* There's room for three rows, so that what's below doesn't jump about as the aim moves. */
ul { display: grid; grid-template-columns: 1fr 1fr; align-content: start; gap: 0.3rem 0.5rem; min-height: 5.4em; margin: 0; padding: 0; list-style: none; }
li { display: flex; align-items: center; gap: 0.4rem; white-space: nowrap; font-variant-numeric: tabular-nums; }
.miss { color: var(--muted-foreground); }
