@import "stet/look";

/* The build works out the page's colors from this one. `stet doc PAGE-PARTS.look` has the other settings, and the classes. */
@palette { color: #1d4f91 }

:root { --navy: #12294d }
.shell > header { background: var(--navy); border-bottom: 3px solid #fbcb2e }
.shell > header :is(nav a[aria-current], nav a:hover, .badge, .ghost:hover, .ghost[aria-expanded=true]) { background: #ffffff22 }
.shell > header nav { background: var(--navy) }
.side-by-side { display: grid; gap: 2rem; align-items: center; grid-template-columns: repeat(auto-fit, minmax(min(26rem, 100%), 1fr)) }
.alert { max-width: none }
.alert.danger { font-weight: 600 }
.stats { margin-bottom: 1.75rem }
@media print { .screen-only, .shell > header { display: none } }
@media screen { .print-only { display: none } }

/* On a tablet, the list of bridges wraps to make room for its counts. */
@media (max-width: 60rem) { .bridge-list :is(th, th *, .wrap) { min-width: 0; white-space: normal } }

/* Signing in */
.sign-in { width: 100%; max-width: 24rem; margin-inline: auto }
.signed-out { visibility: hidden }
.sign-in-again { width: 26rem; border: 0; background: none; box-shadow: none }
.sign-in-again[open] { display: grid; gap: 1rem }
.sign-in-again > .row { order: -1 }
.sign-in-again::backdrop { background: var(--background) }
fieldset[name=code] { display: contents }

/* Forms */
.short-form { max-width: 28rem }
.short-field { max-width: 14.6rem }
.long-form { max-width: 46rem }
.field-row { display: grid; gap: 1rem; grid-template-columns: repeat(auto-fit, minmax(9.5rem, 1fr)) }
.entry-rows { display: grid; gap: .375rem }
.entry-rows > div { display: grid; gap: .5rem; align-items: start; grid-template-columns: var(--entry-columns) }
.entry-rows input { width: 100%; min-width: 0; text-align: end; font-variant-numeric: tabular-nums }
.entry-headings { color: var(--muted-foreground); font-size: .8125rem; font-weight: 500; text-align: end }
.limit-rows { --entry-columns: repeat(4, minmax(0, 1fr)) 2.25rem }

/* Histories, with the newest entry first */
.timeline { list-style: none; padding: 0; display: grid; gap: 0 }
.timeline > li { position: relative; display: grid; gap: .125rem; margin: 0 0 0 .375rem; padding: 0 0 1.25rem 1.25rem; border-inline-start: 2px solid var(--border); overflow-wrap: anywhere }
.timeline p { margin: 0; max-width: none }
.timeline > li:last-child { border-color: transparent; padding-bottom: 0 }
.timeline > li::before { content: ""; position: absolute; inset: .3rem auto auto calc(-.375rem - 1px); width: .75rem; height: .75rem; border-radius: 50%; background: var(--condition, var(--muted-foreground)); box-shadow: 0 0 0 .3rem var(--background) }

/* Conditions take the colors of road signs, in light and dark alike. */
.is-normal { --condition: #1a7544; --on-condition: white }
.is-slow { --condition: #fbcb2e; --on-condition: #241c00 }
.is-alone { --condition: #f98a34; --on-condition: #2a1200 }
.is-barred { --condition: #c5262c; --on-condition: white }
.sign { display: inline-flex; align-items: center; gap: .375rem; padding: .25rem .625rem; border-radius: .3rem; background: var(--condition); color: var(--on-condition); font-size: .8125rem; font-weight: 700; white-space: nowrap; print-color-adjust: exact }

/* A permit */
h1 { overflow-wrap: anywhere }
h1 .badge { vertical-align: middle; letter-spacing: 0 }
.trip, .evidence { display: flex; flex-wrap: wrap; gap: 1rem 2rem; align-items: center }
.trip > *, .evidence > * { flex: 1 1 17rem }
.trip > .truck, .evidence > .truck { flex: 3 1 30rem }
.trip dl { display: grid; grid-template-columns: 1fr 1fr; gap: 1.25rem 1rem; margin: 0 }
.trip dl > div { display: block }
.trip dt { color: var(--muted-foreground); font-size: .8125rem }
.trip dd { margin: 0; font-size: 1.2rem; font-weight: 650 }
.legs, .legs ul { list-style: none; margin: 0; padding: 0 }
.legs > li { display: flex; flex-wrap: wrap; align-items: baseline; gap: .25rem .75rem; margin: 0 0 .75rem; overflow-wrap: anywhere }
.legs h3 { margin: 0; break-after: avoid }
.legs ul { flex-basis: 100% }
.legs ul li { display: grid; grid-template-columns: minmax(4.5rem, 8.5rem) minmax(5rem, 1fr) auto; align-items: center; gap: .5rem; max-width: 40rem; margin: 0; padding: .25rem 0; border-bottom: 1px solid var(--border); break-inside: avoid }
.milepost { font-variant-numeric: tabular-nums }
.crossings { list-style: none; padding: 0; display: grid; gap: .625rem; counter-reset: crossing }
.crossing { display: grid; gap: .75rem; margin: 0; padding: .75rem 1rem; border: 1px solid var(--border); border-inline-start: .3rem solid var(--condition); border-radius: var(--radius); background: var(--card); break-inside: avoid }
.crossing > header { display: flex; flex-wrap: wrap; align-items: center; gap: .5rem .875rem }
.crossing > header::before { counter-increment: crossing; content: counter(crossing); color: var(--muted-foreground); font-size: 1.125rem; font-weight: 650 }
.crossing > header > div { flex: 1 1 14rem }
.crossing h3, .crossing p { margin: 0 }
.crossing h3 a { color: inherit; text-decoration: none }
.crossing h3 a:hover { text-decoration: underline }
.crossing h4 { margin-bottom: .375rem; color: var(--muted-foreground); font-size: .8125rem; font-weight: 500 }
dialog.runs { width: 46rem }
@media (max-width: 40rem) {
  .crossing > header > div { flex-basis: calc(100% - 8rem) }
  .crossing > header > .sign { order: 1 }
  .crossing > header > .was { order: 2 }
}
.instruction { font-weight: 600 }
.overloads { list-style: none; margin: 0; padding: 0; display: grid; gap: .5rem }
.overloads li { display: grid; margin: 0 }
.overloads small { color: var(--muted-foreground) }

/* A form, with what it would do beside it */
.workbench { display: grid; gap: 2rem 2.5rem; grid-template-columns: minmax(0, 1fr); align-items: start }
.workbench > aside > .empty { border: 1px dashed var(--border); border-radius: var(--radius) }
.workbench figure { margin: 0 }
.workbench figcaption { margin-top: .5rem; color: var(--foreground); font-weight: 600; text-align: center }
@media (min-width: 60rem) {
  .workbench { grid-template-columns: var(--form-width, 24rem) minmax(0, 1fr) }
  .workbench > aside { position: sticky; top: 5rem }
}
.axle-rows { --entry-columns: 2rem minmax(0, 1fr) minmax(0, 1.2fr) 2.25rem }
.wheel { display: grid; place-items: center; width: 1.75rem; height: 1.75rem; margin-top: .25rem; border-radius: 50%; background: light-dark(#273244, #414d63); color: white; font-size: .8125rem; font-weight: 700 }
.front { padding: .5rem .75rem; font-size: .8125rem; text-align: end }
.route:not(:has(li)) { display: none }
.stop { flex: 1 }
.more-matches { display: block; padding: .375rem .5rem }
.stretch { display: grid; grid-template-columns: 1fr 1fr; gap: .5rem; min-width: 0; padding-block: .25rem }
.stretch > :first-child { grid-column: 1 / -1 }
.leg-number { display: block; margin-bottom: .25rem; font-weight: 600 }
.stretch input { width: 100%; min-width: 0 }
.limits-bench { --form-width: 34rem }
.tally { display: grid; grid-template-columns: repeat(4, auto); gap: .5rem; margin: 0 }
.tally > div { display: block }
.tally dt { color: var(--muted-foreground); font-size: .8125rem }
.tally dd { margin: 0; font-size: 1.5rem; font-weight: 650 }
.effects > li { display: grid; gap: .5rem; justify-content: stretch }
.effects h3, .effects p { margin: 0 }
.effects h3 small { font-weight: 400 }
