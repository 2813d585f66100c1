.controls { display: grid; gap: 0.5rem; }
.turn { margin: 0; font-weight: 700; color: var(--color); }
