.plot { height: var(--plot-height, 17rem); padding: 1.5rem 1rem 1.9rem 2.5rem }
.plot > svg { display: block; width: 100%; height: 100%; overflow: visible }
text { font-size: 0.75rem; fill: var(--muted-foreground) }
g text { stroke: var(--background); stroke-width: 4; stroke-dasharray: none; paint-order: stroke }
.grid { stroke: var(--border) }
.upright { stroke: var(--muted-foreground) }
.trace { overflow: hidden; pointer-events: none }
polyline { fill: none; stroke-linejoin: round; vector-effect: non-scaling-stroke }
