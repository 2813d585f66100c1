.set-up { width: min(56rem, 100vw - 1rem); max-width: none; padding: 0.9rem; }
form { display: grid; gap: 0.6rem; }
h2 { margin: 0; font: 800 1.7rem var(--font-heading); color: var(--cream); outline: none; }
p { margin: 0; }

.places { display: grid; grid-template-columns: repeat(4, minmax(0, 1fr)); gap: 0.5rem; }
.place { display: grid; align-content: start; gap: 0.4rem; padding: 0.5rem; border: 2px solid var(--color); border-radius: 12px; }
.place strong { color: var(--color); }
label { gap: 0.15rem; }
input, select { width: 100%; min-width: 0; }

footer { display: flex; flex-flow: row wrap; align-items: center; justify-content: end; }
.problem { flex: 1 1 20rem; font-weight: 700; color: #ffb3b3; }

@media (width < 50rem) {
  .places { grid-template-columns: minmax(0, 1fr); }
  .place { grid-template-columns: minmax(0, 3fr) minmax(0, 2fr); }
  .occupant { grid-column: 1 / -1; grid-template-columns: auto 1fr; gap: 1rem; align-items: center; }
  .occupant > * { grid-column: auto; }
}
