svg { width: 100%; max-width: 26rem; margin-inline: auto; overflow: visible }

path { fill: none; stroke-width: 4 }
.to_do { stroke: var(--input); stroke-width: 2; stroke-dasharray: 3 6 }
.next { stroke: var(--spine); stroke-width: 6 }
.measured { stroke: var(--primary-text) }
.within { stroke: var(--success-mark) }
.outside { stroke: var(--destructive); stroke-width: 7 }

circle { fill: var(--background); stroke: var(--foreground); stroke-width: 2 }
circle.start { fill: var(--foreground) }

text { text-anchor: middle; dominant-baseline: central; fill: var(--foreground) }
.point-name { font-weight: 600 }
.leg-number { fill: var(--muted-foreground); font-size: 13px }
.progress { font: 600 26px var(--font-heading) }
