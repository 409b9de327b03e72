svg { display: block; width: 100%; height: 5.5rem; border-bottom: 1px solid var(--border) }
polyline, line { fill: none; stroke: var(--tone); stroke-width: 2; vector-effect: non-scaling-stroke }
polygon { fill: var(--tone); opacity: 0.16 }
.ahead { stroke-dasharray: 2 4; stroke-width: 1.5 }
.limit { stroke: var(--destructive); stroke-width: 1; stroke-dasharray: 5 4; opacity: 0.6 }
.change { stroke-width: 7; opacity: 0.25 }
