// What remains unexplained at every step, over one day or several.
import ../share/remainder { Remainder }
import ./figures { ShownStep }

// `in_review` is part of `unexplained`. A day on which the gap is unknown adds to neither.
pub data Bar {
  key id: Text,
  title: Text,
  unexplained: Remainder = Remainder {},
  in_review: Remainder = Remainder {},
  known_days: Int = 0,
  unknown_days: Int = 0,
}

// `unplaced` is what changed across missing counts, and so belongs to no one step.
pub data Chart { bars: List<Bar>, unplaced: Remainder }

// Each item of `days` is one day's steps. The bars are in the order that their steps first come.
pub fn chart_of(days: [List<ShownStep>]) -> Chart {
  var bars = Map<Text, Bar>(), unplaced = Remainder {}
  for steps in days {
    for step in steps {
      bars.get_or_insert(step.id, Bar { id: step.id, title: step.title }).add(step)
      if step.blind_spot is some(spot) { unplaced.add(spot.size) }
    }
  }

  Chart { bars: bars.values(), unplaced }
}

fn Bar.add(edit self, step: ShownStep) {
  if step.gap is some(gap) {
    @known_days += 1
    @unexplained.add(gap.unexplained)
    @in_review.add(if gap.size < 0 { -gap.in_review } else { gap.in_review })
  } else {
    @unknown_days += 1
  }
}
