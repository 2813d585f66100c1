.spotlight { fill: #fff4dc99; stroke: var(--color); stroke-width: 7; }
.arms { fill: none; stroke-width: 14; stroke-linecap: round; }
.shirt, .cap, .banner { fill: var(--color); }
.cap, .banner { stroke: #0003; }
text { fill: var(--ink); font-weight: 800; text-anchor: middle; }
.name { font-size: 19px; white-space: pre; }
.score { font-size: 32px; }

.cheering { animation: jump 300ms ease-out 3; }
@keyframes jump { 50% { translate: 0 -10px; } }
