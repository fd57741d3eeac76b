@import "stet/look";

@palette { color: #3552c9; gray: cool }

/* The frame */
.me { display: flex; align-items: center; gap: .5rem; color: inherit; text-decoration: none }
.halves { display: grid; grid-template-columns: minmax(0, 6fr) minmax(0, 5fr); align-items: start; gap: 2.5rem; margin-top: 2.5rem }
@media (width < 66rem) { .halves { grid-template-columns: minmax(0, 1fr) } }
@media (width < 80rem) { .me .wide-only { display: none } }
@media (48rem < width < 70rem) { .shell > header nav svg { display: none } }
.shell nav .badge { background: var(--primary); color: var(--primary-foreground) }
/* On a phone, the nav is along the bottom. */
@media (width < 48rem) { .toasts { --toasts-inset: auto 1rem 4.5rem auto } }
.short-form { max-width: 28rem }

/* Signing in */
.welcome {
  display: grid;
  grid-template-columns: repeat(auto-fit, minmax(min(20rem, 100%), 1fr));
  align-content: center;
  align-items: center;
  gap: 3rem;
  max-width: 58rem;
  min-height: 100dvh;
  margin-inline: auto;
  padding: 1.5rem;
}
.welcome h1 { font-size: 2.25rem; line-height: 1.1 }
.welcome h1 + p { font-size: 1.125rem; color: var(--muted-foreground) }
.welcome .logo { width: 3rem; height: 3rem; color: var(--primary-text) }
.sign-in { width: 100%; max-width: 24rem; margin-inline: auto }
.signed-out { visibility: hidden }
.sign-in-again { width: 26rem; border: 0; background: none; box-shadow: none }
.sign-in-again[open] { display: grid; gap: 1rem }
.sign-in-again > .row { order: -1 }
.sign-in-again::backdrop { background: var(--background) }
fieldset[name=code] { display: contents }

/* The pipeline */
.field { --gap: .375rem }
.stage-summary { display: grid; flex: 1; min-width: 0 }
.stage-summary small { color: var(--muted-foreground) }

/* Figures */
:root {
  --explained: var(--success-mark);
  --lost: light-dark(#d9442e, #f0715c);
  --in-review: light-dark(#f0b23c, #e3ab45);
  --within: light-dark(#a9b0bd, #6c7484);
  --extra: light-dark(#7a4fd6, #ab8cf5);
}
.stats dd:first-of-type { font-size: 1.5rem; font-variant-numeric: tabular-nums }
@media (width < 66rem) { .stats dd:first-of-type { font-size: 1.1875rem } }
.stats dd small { display: inline; color: inherit; font-size: .875rem; font-weight: 400 }
.meter { display: flex; overflow: hidden; height: .375rem; border-radius: 1rem; background: var(--lost) }
.meter.extra { background: var(--extra) }
.meter.within { background: var(--within) }
.meter .explained { background: var(--explained) }
.meter .in-review { background: var(--in-review) }

/* A day */
.day-picker { --gap: .375rem; flex-wrap: nowrap }
.day-picker input { width: auto }
/* The form grows as it previews a change, so it hangs from the top and its fields stay put. */
dialog.counts { margin-top: 14vh }
.pair { display: grid; grid-template-columns: 1fr 1fr; gap: 1rem }
.gap-changes { margin: 0; padding: .5rem .75rem; border-radius: var(--radius); background: var(--muted); font-size: .875rem }
.gap-changes li { display: flex; flex-wrap: wrap; justify-content: space-between; gap: 0 1rem; margin: 0; padding-block: .125rem }

/* A gap */
dialog.gap-sheet { width: min(34rem, 100vw); max-width: none }
.gap-sheet header.row { flex-wrap: nowrap; align-items: start }
.workings, .against-limit { display: grid; gap: .25rem; margin: 0; font-variant-numeric: tabular-nums }
:is(.workings, .against-limit) > div { display: flex; justify-content: space-between; gap: 1rem }
:is(.workings, .against-limit) :is(dt, dd) { margin: 0; color: inherit; font: inherit }
.workings .total { margin-bottom: .25rem; padding-top: .25rem; border-top: 1px solid var(--border); font-weight: 600 }
.new-explanation { padding-top: 1rem; border-top: 1px solid var(--border) }

/* The overview */
.first-steps { padding: 0; list-style: none }
.first-steps li { margin: 0 }
.period-picker label { display: flex; align-items: center; gap: .5rem; font-weight: 400; white-space: nowrap }
.period-picker input { width: auto }
.reasons { display: grid; gap: .875rem; margin: 0; padding: .375rem 0 0; list-style: none; font-size: .875rem }
.reasons li { display: grid; grid-template-columns: 1fr auto; gap: .25rem 1rem; margin: 0; font-variant-numeric: tabular-nums }
.reasons .share { grid-column: 1 / -1; min-width: 2px; height: .5rem; border-radius: 2px; background: var(--explained) }
.day-grid th { padding-block: .375rem; white-space: normal; vertical-align: bottom }
.day-grid th:nth-child(n + 3) { padding-inline: .25rem; text-align: center }
.day-grid td.step-cell { min-width: 4.75rem; padding: 2px; text-align: center }
.closed-mark { margin-inline-start: .375rem; color: var(--muted-foreground) }
.heat { display: grid; place-items: center; height: 2rem; border-radius: 4px; color: var(--muted-foreground); font-size: .8125rem; text-decoration: none }
.heat:hover { outline: 2px solid var(--ring); outline-offset: -2px }
.heat.lost { background: color-mix(in oklab, var(--lost) var(--heat), transparent); color: var(--foreground) }
.heat.extra { background: color-mix(in oklab, var(--extra) var(--heat), transparent); color: var(--foreground) }
.heat.within { background: color-mix(in oklab, var(--within) 30%, transparent) }
.heat.unknown { background: repeating-linear-gradient(135deg, var(--warning-soft) 0 4px, transparent 4px 8px); color: var(--warning); font-weight: 600 }

/* Explanations */
.batch { --gap: .5rem }
.queue input[type=checkbox] { align-self: start; margin-block: .1875rem 0 }
.queue { display: grid; gap: 1rem; margin: 0; padding: 0; list-style: none }
.queue > li { display: grid; grid-template-columns: 19rem minmax(0, 1fr); align-items: start; gap: .5rem 2rem; margin: 0 }
@media (width < 48rem) { .queue > li { grid-template-columns: minmax(0, 1fr) } }
.gap-context { display: grid; gap: .25rem; padding-top: .75rem; font-variant-numeric: tabular-nums }
.gap-context a { font-weight: 600 }
.gap-context .meter { margin-top: .25rem }
.excerpt { display: -webkit-box; overflow: hidden; -webkit-box-orient: vertical; -webkit-line-clamp: 1; color: var(--muted-foreground); overflow-wrap: anywhere }

/* A team's counts */
.team-count { font-weight: 550 }
.team-count.warning { font-style: italic; font-weight: 400 }

/* People */
.people { align-items: start }
