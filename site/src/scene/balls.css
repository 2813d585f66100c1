.shadow { fill: #0005; }
.wood { fill: var(--color); stroke: var(--ink); stroke-width: 1.2; }
.shade { fill: #0003; }
.shine { fill: #fffc; }
