@import "stet/look";

/* The build works out the page's colors from this one. `stet doc PAGE-PARTS.look` has the other settings, and the classes. */
@palette { color: #1d4f91 }

.sign-in { width: 100%; max-width: 24rem; margin-inline: auto }
.short-form { max-width: 28rem }
.signed-out { visibility: hidden }
.sign-in-again { width: 26rem; border: 0; background: none; box-shadow: none }
.sign-in-again[open] { display: grid; gap: 1rem }
.sign-in-again > .row { order: -1 }
.sign-in-again::backdrop { background: var(--background) }
fieldset[name=code] { display: contents }

/* Forms */
.long-form { max-width: 46rem }
.field-row { display: grid; gap: 1rem; grid-template-columns: repeat(auto-fit, minmax(9.5rem, 1fr)) }
.entry-rows { display: grid; gap: .375rem }
.entry-rows > div { display: grid; gap: .5rem; align-items: start; grid-template-columns: var(--entry-columns) }
.entry-rows input { width: 100%; min-width: 0; text-align: end; font-variant-numeric: tabular-nums }
.entry-headings { color: var(--muted-foreground); font-size: .8125rem; font-weight: 500; text-align: end }
.limit-rows { --entry-columns: repeat(4, minmax(0, 1fr)) 2.25rem }

/* Histories, with the newest entry first */
.timeline { list-style: none; padding: 0; display: grid; gap: 0 }
.timeline > li { position: relative; display: grid; gap: .125rem; margin: 0 0 0 .375rem; padding: 0 0 1.25rem 1.25rem; border-inline-start: 2px solid var(--border); overflow-wrap: anywhere }
.timeline > li:last-child { border-color: transparent; padding-bottom: 0 }
.timeline > li::before { content: ""; position: absolute; inset: .3rem auto auto calc(-.375rem - 1px); width: .75rem; height: .75rem; border-radius: 50%; background: var(--condition, var(--muted-foreground)); box-shadow: 0 0 0 .3rem var(--background) }
