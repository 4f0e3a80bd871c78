.chart { margin: 0; overflow-x: auto; contain: inline-size }
svg { display: block; width: 100%; max-height: 17.5rem; margin-bottom: .5rem }
text { font-size: 11px; fill: var(--muted-foreground) }
.reach { text-anchor: middle }
.weight { text-anchor: end }
.zone, .key { --tint: color-mix(in oklab, var(--condition) var(--strength, 75%), var(--background)) }
.is-normal { --strength: 35% }
.is-barred { --strength: 14% }
.zone { fill: var(--tint); stroke: var(--background) }
path { stroke: var(--foreground); opacity: .12 }
circle { fill: var(--foreground); stroke: var(--background) }
figcaption { justify-content: center; gap: .25rem 1rem; font-size: .8125rem }
.key::before { content: ""; display: inline-block; width: .75rem; height: .75rem; margin-inline-end: .375rem; border-radius: 2px; background: var(--tint); vertical-align: -1px }
