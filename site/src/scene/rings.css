.edge, .rival { transition: translate 400ms ease-in-out; }

/* A ring has a dark edge, to stand out on a basket's rim. It's tinted once its ball is rolled. */
.edge { fill: none; stroke: #0b1620; stroke-width: 9; }
.filled ellipse { fill: var(--color); fill-opacity: 0.3; }
.ring, .stalk { fill: none; stroke: var(--color); stroke-width: 4; }
.dashed { stroke-dasharray: 1.8 1.2; }
.dotted { stroke-dasharray: 0 1; stroke-width: 5.5; stroke-linecap: round; }

.badge circle { fill: var(--color); stroke: #0b1620; stroke-width: 2.5; }
.badge text { fill: var(--ink); font-size: 18px; font-weight: 800; text-anchor: middle; }
.countdown { fill: none; stroke: var(--ink); stroke-width: 5; }
