figure { display: grid; grid-template-columns: minmax(0, 1fr); gap: 0.75rem; align-content: start; margin: 0 }
.chart { width: 100%; height: auto; overflow: visible }
figcaption { display: flex; flex-wrap: wrap; gap: 0.25rem 1rem; margin: 0; font-size: 0.8125rem; color: var(--muted-foreground) }
figcaption span { display: inline-flex; align-items: center; gap: 0.25rem }
.key { width: 1rem; height: 1rem }

text { font-size: 12px; fill: var(--muted-foreground); text-anchor: middle; dominant-baseline: central; font-variant-numeric: tabular-nums }
.acceleration-tick, .on-left { text-anchor: end }
.limit-title, .on-right { text-anchor: start }
.axis-title { fill: var(--foreground); font-weight: 500 }
.grid-line { stroke: var(--border) }

.beaten-zone { fill: var(--chart-1); opacity: 0.08 }
.staircase { fill: none; stroke: var(--chart-1); stroke-width: 1.5; opacity: 0.6 }
.over-zone { fill: var(--destructive); opacity: 0.07 }
.limit { stroke: var(--destructive); stroke-width: 1.5; stroke-dasharray: 6 4 }
.limit-title { fill: var(--destructive) }

.mark a { text-decoration: none }
.mark text { paint-order: stroke; stroke: var(--background); stroke-width: 3px; stroke-opacity: 0.75; stroke-linejoin: round }
.mark:hover text { text-decoration: underline }
circle { stroke: var(--background); stroke-width: 2 }
.worth_considering circle { fill: var(--chart-1) }
.worth_considering text { fill: var(--primary-text); font-weight: 600 }
.awaiting_check circle { fill: var(--background); stroke: var(--warning-mark); stroke-width: 2.5 }
.awaiting_check text { fill: var(--warning) }
.beaten circle { fill: var(--input) }
.not_smooth circle { fill: transparent; stroke: none }
.cross { stroke: var(--destructive); stroke-width: 2; stroke-linecap: round }
.over_limit circle { fill: var(--background); stroke: var(--destructive); stroke-dasharray: 2 2 }
circle.ring { fill: var(--background); stroke: var(--foreground) }
