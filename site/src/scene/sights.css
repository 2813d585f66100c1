.sight { position: absolute; top: 0; left: 0; width: 100%; overflow: visible; pointer-events: none; transition: opacity 250ms; }
.resting { opacity: 0.3; }

/* A dot has a dark surround, and shades what's near it, to stand out on a basket of its own color. */
.surrounds { stroke: #0b1620; stroke-width: 10; stroke-linecap: round; filter: drop-shadow(0 0 3px #0b1620); }
.dot { fill: var(--color); stroke: #0b1620; stroke-width: 1; }
.dot.of-none { fill: #0b1620; stroke: white; }

.cross { stroke: white; stroke-width: 2.5; stroke-linecap: round; filter: drop-shadow(0 0 2px black); animation: drift 1.3s ease-in-out infinite; }
.arrow { fill: var(--color); stroke: var(--ink); stroke-width: 2; stroke-linejoin: round; animation: tremble 1.3s ease-in-out infinite; }
@keyframes drift { 0%, 100% { translate: -4px 1px; } 30% { translate: 3px -3px; } 55% { translate: -1px 3px; } 75% { translate: 4px 1px; } }
@keyframes tremble { 0%, 100% { rotate: -4deg; } 30% { rotate: 3deg; } 55% { rotate: -1deg; } 75% { rotate: 4deg; } }
