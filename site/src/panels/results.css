.results { width: min(30rem, 100vw - 1rem); }
h2 { font: 800 2.4rem/1.1 var(--font-heading); text-align: center; color: var(--gold); text-shadow: 0 3px 0 #a3282c; outline: none; }

.album { display: grid; grid-template-columns: repeat(9, 1fr); padding: 0.7rem 0.4rem 0.4rem; border-radius: 10px; color: var(--ink); background: var(--cream); rotate: -1deg; }
.album div { display: grid; justify-items: center; font-size: min(1.5rem, 4.6vw); }
.album div:nth-child(odd) { rotate: -7deg; }
.album div:nth-child(even) { rotate: 5deg; }
.album small { font-size: 0.85rem; font-weight: 800; color: inherit; }

.haul { display: grid; gap: 1rem; }
.summary { margin: 0; text-align: center; color: var(--foreground); }
.summary strong { color: var(--color); }

/* With several people, each one's name comes before their balls. */
.shared { padding-inline: min(1.5rem, 3.5vw); }
.shared :global(:is(th, td)) { font-size: min(0.875rem, 3.2vw); }
.shared h2 { font-size: min(2rem, 6.5vw); }
.shared .haul { gap: 0.4rem; }
.shared .summary { order: -1; text-align: start; font-size: 0.9rem; line-height: 1.3; }
.shared .album { padding-block: 0.4rem 0.1rem; }

.results :global(:is(th, td)) { min-width: 0; padding-inline: 0.3rem; }
.child { color: var(--color); }

/* The buttons stay in view, and the rest scrolls under them. They take over the dialog's padding. */
.results { padding-block-end: 0; }
footer { position: sticky; bottom: 0; z-index: 10; padding-block: 0.6rem 1rem; background: var(--popover); }
.shared footer { border-top: 1px solid var(--border); }
