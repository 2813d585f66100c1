text { font-weight: 800; stroke: var(--ink); stroke-linejoin: round; paint-order: stroke; }
.winnings { fill: var(--color); font-size: 44px; stroke-width: 8; text-anchor: middle; animation: float 1.4s ease-out forwards; }
.missed { font-size: 22px; stroke-width: 5; }
.gain { fill: #8ff5b1; font-size: 21px; stroke-width: 5; text-anchor: end; animation: linger 1.4s forwards; }
.burst { fill: none; stroke: var(--color); stroke-width: 8; opacity: 0; animation: burst 500ms ease-out; }
.moving { fill: var(--color); stroke: white; stroke-width: 1.5; }

@keyframes float { 0% { scale: 0.4; } 12% { scale: 1.1; } 70% { opacity: 1; } 100% { translate: 0 -10px; opacity: 0; } }
@keyframes linger { 80% { opacity: 1; } 100% { opacity: 0; } }
@keyframes burst { from { opacity: 1; } to { scale: 1.8; } }
