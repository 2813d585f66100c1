.chart { display: block; width: 100%; height: 7rem; border-radius: 6px; }
polygon { fill: var(--color); stroke: var(--background); stroke-width: 0.75; vector-effect: non-scaling-stroke; }
.axis { display: flex; justify-content: space-between; margin-top: -0.5rem; color: var(--muted-foreground); }

/* The key runs down each column, as the bands do. */
.key { columns: 4 4rem; column-gap: 0.3rem; margin: 0; padding: 0; list-style: none; font-size: 0.75rem; }
.key li { display: flex; align-items: center; gap: 0.2rem; padding-block: 1px; break-inside: avoid; }
