.limit { stroke: var(--destructive); stroke-dasharray: 6 4 }
text { font-size: 0.75rem; fill: var(--destructive) }
.week { fill: var(--tone); opacity: 0.25 }
.max-age { stroke-dasharray: 6 4 }
.curve { stroke: var(--chart-1); stroke-width: 2 }
.ahead { stroke-dasharray: 3 4 }
.stem { stroke: var(--input); opacity: 0.35 }
.as-read { fill: var(--background); stroke: var(--input) }
.converted { fill: var(--chart-1); stroke: var(--background) }
.left-out { fill: var(--background); stroke: var(--warning-mark); stroke-width: 2 }

.key-as-read::before { border: 1px solid var(--input) }
.key-converted { --key: var(--chart-1) }
.key-left-out::before { border: 2px solid var(--warning-mark) }
.legend .key-week::before { border-radius: 0; background: var(--tone); opacity: 0.35 }
