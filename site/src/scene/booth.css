.tent { fill: #1a1630; }
.peg { fill: #0003; }
.gutter { fill: #0b1620; }

.seam { stroke: #7a4a1f40; stroke-width: 1.5; }
.chevron { fill: none; stroke: #fff6; stroke-width: 6; stroke-linecap: round; stroke-linejoin: round; }
.rail { fill: none; stroke: var(--fair-red); stroke-width: 9; stroke-linejoin: round; }
.counter { fill: #8c2a2c; }
.grass { fill: #24452f; }

.red { fill: var(--fair-red); }
.cream { fill: var(--cream); }
.shade { fill: #0004; }

.wire { fill: none; stroke: #0b1620; stroke-width: 2; }
.bulb { fill: #ffeaa6; }
.glow { fill: #ffd76a2e; }
