.chart { container-type: inline-size; margin: 0; font-size: .875rem }
ol { display: grid; grid-template-columns: fit-content(35%) 1fr fit-content(9rem); margin: 0; padding: 0; list-style: none }
li { display: grid; grid-column: 1 / -1; grid-template-columns: subgrid; align-items: center; column-gap: .875rem; min-height: 2.125rem; margin: 0 }
.step { overflow-wrap: anywhere }
.reading { display: grid; padding-block: .25rem; text-align: end; line-height: 1.25; font-variant-numeric: tabular-nums }

.track { position: relative; align-self: stretch; min-height: 1.5rem }
.axis { position: absolute; inset-block: 0; border-inline-start: 1px solid var(--input) }

/* Any remainder at all has to show, however small it is beside the largest. */
.bar { position: absolute; top: calc(50% - .5625rem); display: flex; overflow: hidden; min-width: 2px; height: 1.125rem; transition: width .3s }
.bar.lost { justify-content: end; border-start-end-radius: 3px; border-end-end-radius: 3px }
.bar.extra { flex-direction: row-reverse; justify-content: flex-end; border-start-start-radius: 3px; border-end-start-radius: 3px }
.lost { background: var(--lost) }
.extra { background: var(--extra) }
.in-review { background: var(--in-review) }
.within { background: var(--within) }
/* Nor may grey crowd out the least that's over. */
.over { flex: 0 0 2px }
.unplaced .step { font-style: italic }
.unplaced .bar { opacity: .55 }

figcaption { display: flex; flex-wrap: wrap; justify-content: end; gap: 0 1rem; margin-top: .75rem; color: var(--muted-foreground); font-size: .8125rem }
.swatch { display: inline-block; width: .625rem; height: .625rem; margin-inline-end: .375rem; border-radius: 2px }

@container (width < 24rem) {
  ol { grid-template-columns: 1fr auto }
  .track { grid-area: 2 / 1 / 3 / 3 }
  li { margin-bottom: .375rem }
}
