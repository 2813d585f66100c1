.chart { display: block; width: 100%; height: 7rem; border-radius: 6px; }
polygon { fill: var(--color); stroke: var(--background); stroke-width: 0.75; vector-effect: non-scaling-stroke; }
.axis { display: flex; justify-content: space-between; margin-top: -0.5rem; color: var(--muted-foreground); }
