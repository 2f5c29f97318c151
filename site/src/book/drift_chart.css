figure { margin: 0 }
svg { width: 100%; overflow: visible }
figcaption { color: var(--muted-foreground); font-size: .85rem; margin-top: .25rem }

.zero { stroke: var(--input); stroke-dasharray: 3 4 }
.target { fill: var(--success-soft); stroke: var(--success-mark) }
.step { stroke: var(--primary-text); stroke-width: 2.5 }
.step.outside { stroke: var(--destructive); stroke-width: 4 }
circle { fill: var(--foreground) }

text { text-anchor: middle; dominant-baseline: central; fill: var(--foreground) }
.drift { font-weight: 600; paint-order: stroke; stroke: var(--background); stroke-width: 3px }
.name { fill: var(--muted-foreground) }
.allowance { text-anchor: start; fill: var(--success) }

@media (max-width: 40rem) { .for-desks text { display: none } }
@media not all and (max-width: 40rem) { .for-phones text { display: none } }
