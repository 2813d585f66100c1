ol { display: grid; gap: 0.6rem; margin: 0; padding: 0; list-style: none; container-type: inline-size; }

/* A name wraps before the hand beside it loses any room. */
li { display: grid; grid-template-columns: auto minmax(min-content, 1fr) auto; align-items: baseline; gap: 0.15rem 0.5rem; }
.who, .total { color: var(--color); }
.who { line-height: 1.1; }
.total { font-size: 1.15rem; font-variant-numeric: tabular-nums; }
.hand { color: var(--muted-foreground); white-space: nowrap; }

/* The button takes no more of a row's height than the words do. */
.picker { justify-self: start; margin-block: -0.2rem; outline: none; }
.picker .hand { width: auto; height: 1.55rem; min-height: 0; padding: 0 1.7rem 0 0.4rem; border-radius: 8px; font-size: 0.8125rem; }

@container (width < 17rem) {
  .who { font-size: 0.8125rem; }
  .picker .word { display: none; }
}

/* The list keeps to its column, so that a choice doesn't leave the pointer on the board, aiming. */
.picker :global([role=listbox]) { min-width: 7.5rem; }

.balls { grid-column: 1 / -1; display: grid; grid-template-columns: repeat(9, minmax(0, 1.9rem)); justify-content: space-between; gap: 2px; }
.balls span { display: grid; place-items: center; aspect-ratio: 1; border: 1px dashed #ffffff30; border-radius: 50%; font-size: 0.75rem; font-weight: 700; line-height: 1; }
.balls .rolled { border: none; color: var(--ink); background: var(--color); animation: stick 300ms ease-out; }
.balls .of-none { color: var(--muted-foreground); background: #0b1620; }
@keyframes stick { from { scale: 1.6; } }
