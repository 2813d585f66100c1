#alley { display: block; width: 100%; border-radius: 14px; box-shadow: 0 18px 50px #0008; user-select: none; touch-action: none; }
.loaded { cursor: crosshair; }

/* A browser sends no click if what was pressed has gone, as a tag does when its price changes. */
#alley > :global(*) { pointer-events: none; }
