.truck { overflow-x: auto; contain: inline-size }
svg { display: block; width: 100%; margin-inline: auto }
text { text-anchor: middle; font-size: 12px; font-variant-numeric: tabular-nums; fill: var(--foreground) }
.road { stroke: var(--border); stroke-width: 2 }
.cab { fill: var(--primary) }
.window { fill: var(--background); opacity: .85 }
.frame { fill: light-dark(#64748b, #55627a) }
.cargo { fill: color-mix(in oklab, var(--primary) 22%, transparent); stroke: color-mix(in oklab, var(--primary) 55%, transparent) }
.axle circle { fill: light-dark(#273244, #414d63); stroke: var(--card); stroke-width: 2 }
.axle-number { fill: white; font-weight: 700; font-size: 12px }
.marked circle { fill: var(--condition); stroke: var(--foreground) }
.marked .axle-number { fill: var(--on-condition) }
.marked .axle-weight { font-weight: 700 }
.band { fill: var(--condition); fill-opacity: .2; stroke: var(--condition) }
.band-label { font-weight: 700 }
.dimension { stroke: var(--muted-foreground); stroke-width: .75; fill: none }
.spacing { fill: var(--muted-foreground); font-size: 11px }

@media print { svg { min-width: 0 !important } }
