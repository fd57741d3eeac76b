// How much of each gap has been explained. Every screen gets its figures from here.
import ../share/directions { direction_of }
import ../share/remainder { Remainder }
import ./access
import ./explanation { Explanation }
import ./gap_limits { DayTolerances, Judgment, Tolerance, judge }
import ./ledger { Ledger }
import ./stage { StageId }
import ./state { State }
import ./tally { Place, Point, Step }

// `size` and `unexplained` are signed, and the other two are parts of the size without its sign.
// `in_review` is how much of what's unexplained the explanations in review would cover.
pub data GapFigures { size: Int, explained: Int, in_review: Int, unexplained: Int }

// `since` names the last count before the missing ones.
pub data ShownBlindSpot { since: Text, size: Int }

pub data ShownStep {
  key id: Text,
  title: Text,
  is_inside: Bool,
  gap: GapFigures?,
  blind_spot: ShownBlindSpot?,
  tolerance: Tolerance,
  judgment: Judgment?,
}

// This is given no tolerance, so none can change a gap or what's unexplained.
pub fn gap_figures(ledger: Ledger, place: Place) -> GapFigures? {
  claim result?.size == ledger.tally.gap(place)
  claim if result is some(gap) {
    gap.explained == ledger.explained(place)
      and gap.explained + gap.unexplained.abs() == gap.size.abs()
      and (gap.unexplained == 0 or (gap.unexplained > 0) == (gap.size > 0))
  }

  claim if result is some(gap) {
    gap.in_review == min(
      gap.unexplained.abs(),
      ledger.explanations.sum(one => claimed_in_review(one, place, gap.size)),
    )
  }

  size = try ledger.tally.gap(place)
  explained = ledger.explained(place)
  left = size.abs() - explained

  // Those in review may compete for the same events, so together they can claim more than is left.
  var in_review = 0
  for done, one in ledger.explanations {
    invariant in_review == min(
      left,
      ledger.explanations[..done].sum(earlier => claimed_in_review(earlier, place, size)),
    )

    if one.place == place and one.status.is_in_review() and one.direction == direction_of(size) {
      in_review = min(left, in_review + one.details.amount)
    }
  }

  GapFigures { size, explained, in_review, unexplained: if size < 0 { -left } else { left } }
}

// How much of a gap an explanation asks for, if a lead has yet to decide on it.
spec fn claimed_in_review(one: Explanation, place: Place, gap: Int) -> Int {
  is_of_gap = one.place == place and (one.direction is :extra) == (gap < 0)
  if is_of_gap and one.status is :waiting | :reopened { one.details.amount } else { 0 }
}

// Whether these are the day's steps in order, each with its own figures.
pub spec fn are_steps_of(shown: [ShownStep], ledger: Ledger, tolerances: DayTolerances) -> Bool {
  steps = ledger.tally.steps()
  shown.size == steps.size
    and every at, step in steps { shows(shown[at], ledger, tolerances, step) }
}

pub spec fn shows(shown: ShownStep, ledger: Ledger, tolerances: DayTolerances, step: Step) -> Bool {
  shown.id == step.place.id()
    and shown.gap == gap_figures(ledger, step.place)
    and shown.blind_spot?.size == step.blind_spot?.size
    and shown.tolerance == tolerances.at(step.place)
    and shown.judgment == ledger.judgment(step.place, tolerances)
    and if shown.gap is some(gap) and ledger.tally.count(step.place.from) is some(earlier) {
      shown.judgment == some(judge(gap.unexplained, earlier, shown.tolerance))
    } else {
      shown.judgment is none
    }
}

// The term that a step adds to a day's sum.
pub spec fn signed_change(step: ShownStep) -> Int {
  (step.gap?.size else 0) + (step.blind_spot?.size else 0)
}

pub fn shown_steps(db: State, ledger: Ledger, tolerances: DayTolerances) -> List<ShownStep> {
  claim if succeeds { are_steps_of(result, ledger, tolerances) }
  claim if succeeds and ledger.tally.difference() is some(difference) {
    result.sum(signed_change) == difference
  }

  steps = ledger.tally.steps()
  shown = steps.map(step => shown_step(db, ledger, tolerances, step))
  prove every at, step in steps { signed_change(shown[at]) == step.known_change() }
  prove every n in 0..=steps.size {
    shown[..n].sum(signed_change) == steps[..n].sum(step => step.known_change())
  }

  shown
}

pub fn shown_step(db: State, ledger: Ledger, tolerances: DayTolerances, step: Step) -> ShownStep {
  claim if succeeds { shows(result, ledger, tolerances, step) }

  ShownStep {
    id: step.place.id(),
    title: title_of(db, step.place),
    is_inside: step.place.from.stage == step.place.to.stage,
    gap: gap_figures(ledger, step.place),
    blind_spot: step.blind_spot.map(it => ShownBlindSpot {
      since: point_name(db, it.since),
      size: it.size,
    }),
    tolerance: tolerances.at(step.place),
    judgment: ledger.judgment(step.place, tolerances),
  }
}

pub spec fn still_lost(step: ShownStep) -> Int {
  max(step.gap?.unexplained else 0, 0) + max(step.blind_spot?.size else 0, 0)
}

pub spec fn still_extra(step: ShownStep) -> Int {
  max(-(step.gap?.unexplained else 0), 0) + max(-(step.blind_spot?.size else 0), 0)
}

pub spec fn is_remainder_of(remainder: Remainder, steps: [ShownStep]) -> Bool {
  remainder.lost == steps.sum(still_lost) and remainder.extra == steps.sum(still_extra)
}

// Nobody can explain a blind spot, so all of it remains.
pub fn remainder_of(steps: [ShownStep]) -> Remainder {
  claim is_remainder_of(result, steps)

  // A surplus never hides a loss: nothing remains in all only if nothing does at any step.
  claim (result.lost + result.extra == 0) == every step in steps {
    (step.gap?.unexplained else 0) == 0 and (step.blind_spot?.size else 0) == 0
  }

  var remainder = Remainder {}
  for step in steps {
    if step.gap is some(gap) { remainder.add(gap.unexplained) }
    if step.blind_spot is some(spot) { remainder.add(spot.size) }
  }

  remainder
}

pub fn title_of(db: State, place: Place) -> Text {
  (from, to) = (db.stage(place.from.stage), db.stage(place.to.stage))
  if place.from.stage == place.to.stage { "Inside {from.name}" } else { "{from.name} → {to.name}" }
}

pub fn route_text(db: State, stages: [StageId]) -> Text {
  stages.map(id => Text(db.stage(id).name)).join(" → ")
}

pub fn point_name(db: State, point: Point) -> Text {
  "{db.stage(point.stage).name} {point.side.name}"
}
