.cane { stroke: #d9a560; stroke-width: 4; stroke-linecap: round; }
.shadow { fill: #0004; }
.lining { fill: color-mix(in oklab, var(--color) 28%, #120d1c); }
.bottom { fill: color-mix(in oklab, var(--color) 42%, #120d1c); }
.emblem { color: var(--color); }
.rim { fill: none; stroke: var(--color); stroke-width: 7; }

.cord { stroke: var(--color); stroke-width: 4; stroke-linecap: round; }
.card { animation: flip 350ms ease-out; }
.card rect { fill: var(--cream); stroke: var(--ink); stroke-width: 1.5; }
.aside rect { stroke: var(--color); stroke-width: 3.5; }
.card text { fill: var(--ink); font-size: 25px; font-weight: 800; text-anchor: middle; }
@keyframes flip { from { scale: 1.45; } }

.rising circle { fill: #12874b; stroke: var(--cream); stroke-width: 1.5; }
.rising path { fill: none; stroke: white; stroke-width: 2.4; stroke-linecap: round; stroke-linejoin: round; }
