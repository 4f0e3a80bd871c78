.truck { overflow-x: auto; contain: inline-size }
svg { display: block; width: 100%; margin-inline: auto }
text { text-anchor: middle; font-size: 12px; font-variant-numeric: tabular-nums; fill: var(--foreground) }
.road { stroke: var(--border); stroke-width: 2 }
.cab { fill: var(--primary) }
.window { fill: var(--background); opacity: .85 }
.frame { fill: light-dark(#64748b, #55627a) }
.cargo { fill: color-mix(in oklab, var(--primary) 22%, transparent); stroke: color-mix(in oklab, var(--primary) 55%, transparent) }
.axle circle { fill: light-dark(#273244, #414d63); stroke: var(--card); stroke-width: 2 }
.axle-number { fill: white; font-weight: 700; font-size: 12px }
.marked circle { fill: var(--condition); stroke: var(--foreground) }
.marked .axle-number { fill: var(--on-condition) }
.marked .axle-weight { font-weight: 700 }
.band { fill: var(--condition); fill-opacity: .2; stroke: var(--condition) }
.band-label { font-weight: 700 }
.dimension { stroke: var(--muted-foreground); stroke-width: .75; fill: none }
.spacing { fill: var(--muted-foreground); font-size: 11px }

.wrapped-axles { display: none; grid-template-columns: repeat(auto-fit, 4.375rem); justify-content: center; gap: .625rem 0; list-style: none; margin: 0; padding: 0 2.25rem 0 0; font-size: .8125rem; font-variant-numeric: tabular-nums; direction: ltr }
.wrapped-axles li { display: grid; justify-items: center; align-content: start; margin: 0; white-space: nowrap }
.gap { width: 100%; translate: 50%; border-top: 1px solid var(--muted-foreground); border-inline: 1px solid var(--muted-foreground); color: var(--muted-foreground); font-size: .75rem; text-align: center }
.is-responsible .wheel { background: var(--condition); color: var(--on-condition) }
.is-responsible .load { font-weight: 700 }

/* That's wide enough to take in a phone on its side. */
@media screen and (max-width: 60rem) {
  svg { min-width: 0 !important; max-height: 7rem }
  text, .dimension { display: none }
  .wrapped-axles { display: grid }
}

@media print { svg { min-width: 0 !important } }
