svg { user-select: none; touch-action: none; }
.loaded { cursor: crosshair; }

/* A browser sends no click if what was pressed has gone, as a tag does when its price changes. */
svg > :global(*) { pointer-events: none; }

label { grid-template-columns: 3rem 1fr 3.8rem; align-items: center; }
label > * { grid-column: auto; }
input { width: 100%; min-width: 0; }
.setting { text-align: end; font-variant-numeric: tabular-nums; color: var(--muted-foreground); white-space: nowrap; }
button { height: 3rem; font-size: 1.2rem; font-weight: 800; }
[aria-disabled="true"] { opacity: 0.4; }
