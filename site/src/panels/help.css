.help { width: min(36rem, 100vw - 1rem); }
h2 { font: 800 1.7rem var(--font-heading); color: var(--cream); outline: none; }
.rules { display: grid; grid-template-columns: 1fr; gap: 0.7rem; }
dt { font-weight: 800; color: var(--gold); }
dd { margin: 0; line-height: 1.4; }
