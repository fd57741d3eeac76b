// What remains unexplained at every step, over one day or several.
import ../share/remainder { Remainder }
import ./figures { ShownStep }

// `in_review` is part of `unexplained`, and `within` is the rest of it on the days when the gap is
// within its limit. A day on which the gap is unknown adds to none of them.
pub data Bar {
  key id: Text,
  title: Text,
  unexplained: Remainder = Remainder {},
  in_review: Remainder = Remainder {},
  within: Remainder = Remainder {},
  known_days: Int = 0,
  unknown_days: Int = 0,
}

// `unplaced` is what changed across missing counts, and so belongs to no one step.
pub data Chart { bars: List<Bar>, unplaced: Remainder }

// Whether a chart has a bar for each of these steps, and shows just what's unexplained in them.
pub spec fn is_chart_of(chart: Chart, steps: [ShownStep]) -> Bool {
  (every step in steps {
    any bar in chart.bars { bar.id == step.id }
  })
    and (every bar in chart.bars { is_bar_of(bar, steps) })
    and chart.unplaced.lost == steps.sum(step => max(step.blind_spot?.size else 0, 0))
    and chart.unplaced.extra == steps.sum(step => max(-(step.blind_spot?.size else 0), 0))
}

spec fn is_bar_of(bar: Bar, steps: [ShownStep]) -> Bool {
  bar.unexplained.lost == steps.sum(step => max(unexplained_at(bar.id, step), 0))
    and bar.unexplained.extra == steps.sum(step => max(-unexplained_at(bar.id, step), 0))
    and bar.within.lost == steps.sum(step => max(within_at(bar.id, step), 0))
    and bar.within.extra == steps.sum(step => max(-within_at(bar.id, step), 0))
    and bar.known_days == steps.count(step => step.id == bar.id and step.gap is not none)
    and bar.unknown_days == steps.count(step => step.id == bar.id and step.gap is none)
}

spec fn unexplained_at(id: Str, step: ShownStep) -> Int {
  if step.id == id { step.gap?.unexplained else 0 } else { 0 }
}

// How much of a gap is grey, with its sign.
spec fn within_at(id: Str, step: ShownStep) -> Int {
  gap = step.gap else return 0
  if step.id != id or step.judgment?.verdict is not some(:within) { return 0 }
  if gap.size < 0 { gap.unexplained + gap.in_review } else { gap.unexplained - gap.in_review }
}

// `steps` may be of several days. The bars are in the order that their steps first come.
pub fn chart_of(steps: [ShownStep]) -> Chart {
  claim is_chart_of(result, steps)

  var bars = Map<Text, Bar>(), unplaced = Remainder {}
  for done, step in steps {
    invariant every earlier in steps[..done] { bars.has(earlier.id) }
    invariant every id, bar in bars { bar.id == id and is_bar_of(bar, steps[..done]) }
    invariant unplaced.lost == steps[..done].sum(it => max(it.blind_spot?.size else 0, 0))
    invariant unplaced.extra == steps[..done].sum(it => max(-(it.blind_spot?.size else 0), 0))

    prove bars.has(step.id) or is_bar_of(Bar { id: step.id, title: step.title }, steps[..done])
    bars.get_or_insert(step.id, Bar { id: step.id, title: step.title }).add(step)
    if step.blind_spot is some(spot) { unplaced.add(spot.size) }
  }

  Chart { bars: bars.values(), unplaced }
}

fn Bar.add(edit self, step: ShownStep) {
  if step.gap is some(gap) {
    in_review = if gap.size < 0 { -gap.in_review } else { gap.in_review }
    @known_days += 1
    @unexplained.add(gap.unexplained)
    @in_review.add(in_review)
    if step.judgment?.verdict is some(:within) { @within.add(gap.unexplained - in_review) }
  } else {
    @unknown_days += 1
  }
}
