.electricity { stroke: var(--electricity); stroke-width: 1.5 }
.changes { stroke: var(--changes); stroke-width: 1.5 }
.total { stroke: var(--foreground); stroke-width: 2.5 }
circle { fill: var(--foreground); stroke: var(--background); stroke-width: 2 }
.key-total { --key: var(--foreground) }
input { width: 100% }
