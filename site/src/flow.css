.stages { container-type: inline-size; margin: 0; padding: 0; list-style: none }
.stages > li { margin: 0 }
.stage { overflow: hidden; border: 1px solid var(--border); border-radius: var(--radius); background: var(--card) }
.stage-head { display: grid; grid-template-columns: 1fr repeat(2, minmax(8rem, max-content)) 3.75rem; align-items: center; gap: .25rem .75rem; padding: .625rem .875rem }
.stage-name { min-width: 0; overflow-wrap: anywhere }
.stage-name h3 { margin: 0; font-size: 1rem }
.stage-action { justify-self: end }
small { color: var(--muted-foreground) }
.count { display: grid; justify-items: end; font-weight: 550; font-variant-numeric: tabular-nums }
.count small { font-weight: 400 }
.missing { color: var(--warning); font-style: italic; font-weight: 400 }

.gap {
  display: grid;
  grid-template-columns: 6rem minmax(8.5rem, max-content) 1fr minmax(11rem, max-content) 1rem;
  align-items: center;
  gap: .125rem .75rem;
  padding: .4375rem .875rem;
  color: inherit;
  font-size: .875rem;
  font-variant-numeric: tabular-nums;
  text-decoration: none;
}
.stage .gap { border-top: 1px solid var(--border); background: var(--muted) }
.gap:hover, .stage .gap:hover { background: var(--selected) }
.gap:focus-visible { outline-offset: -2px }
.handover { padding: .25rem 1px }
.handover .gap { border-radius: var(--radius) }
.where { display: flex; align-items: center; gap: .375rem; color: var(--muted-foreground) }
.open { display: flex; grid-area: 1 / -2; color: var(--muted-foreground) }
.size, .left { text-align: end; white-space: nowrap }
.judgment { grid-column: -3 / -2; font-size: .8125rem; text-align: end }
.blind-spot { margin: 0; padding: .4375rem .875rem; background: var(--warning-soft); color: var(--warning); font-size: .875rem }
.handover .blind-spot { border-radius: var(--radius) }

.sum { color: var(--muted-foreground); font-size: .875rem }
.terms { display: block; color: var(--foreground); font-variant-numeric: tabular-nums }

@container (width < 32rem) {
  .stage-head { grid-template-columns: 1fr 1fr }
  .stage-action { grid-area: 1 / 2 }
  .stage-name + .count { justify-items: start }
  .gap { grid-template-columns: 1fr auto 1rem }
  /* Each meter has a line to itself, so that no text decides its length. */
  .progress { grid-column: 1 / -2 }
  .left, .judgment { grid-column: 1 / -2 }
}
