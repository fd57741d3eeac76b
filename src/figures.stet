// How much of each gap has been explained. Every screen gets its figures from here.
import ../share/remainder { Remainder }
import ./access
import ./explanation { direction_of }
import ./ledger { Ledger }
import ./stage { StageId }
import ./state { State }
import ./tally { Place, Point, Step }

// `size` and `unexplained` are signed, and the other two are parts of the size without its sign.
// `in_review` is how much of what's unexplained the open explanations would cover.
pub data GapFigures { size: Int, explained: Int, in_review: Int, unexplained: Int }

// `since` names the last count before the missing ones.
pub data ShownBlindSpot { since: Text, size: Int }

pub data ShownStep {
  key id: Text,
  title: Text,
  is_inside: Bool,
  gap: GapFigures?,
  blind_spot: ShownBlindSpot?,
}

pub fn gap_figures(ledger: Ledger, place: Place) -> GapFigures? {
  claim result?.size == ledger.tally.gap(place)
  claim if result is some(gap) {
    gap.explained == ledger.explained(place)
      and gap.explained + gap.unexplained.abs() == gap.size.abs()
      and (gap.unexplained == 0 or (gap.unexplained > 0) == (gap.size > 0))
  }

  size = try ledger.tally.gap(place)
  explained = ledger.explained(place)
  left = size.abs() - explained

  // Open explanations may compete for the same events, so together they can claim more than is
  // left.
  var in_review = 0
  for one in ledger.explanations {
    if one.place == place and one.status.is_open() and one.direction == direction_of(size) {
      in_review = min(left, in_review + one.details.amount)
    }
  }

  GapFigures { size, explained, in_review, unexplained: if size < 0 { -left } else { left } }
}

pub fn shown_steps(db: State, ledger: Ledger) -> List<ShownStep> {
  ledger.tally.steps().map(step => shown_step(db, ledger, step))
}

pub fn shown_step(db: State, ledger: Ledger, step: Step) -> ShownStep {
  ShownStep {
    id: step.place.id(),
    title: title_of(db, step.place),
    is_inside: step.place.from.stage == step.place.to.stage,
    gap: gap_figures(ledger, step.place),
    blind_spot: step.blind_spot.map(it => ShownBlindSpot {
      since: point_name(db, it.since),
      size: it.size,
    }),
  }
}

// Nobody can explain a blind spot, so all of it remains.
pub fn remainder_of(steps: [ShownStep]) -> Remainder {
  var remainder = Remainder {}
  for step in steps {
    if step.gap is some(gap) { remainder.add(gap.unexplained) }
    if step.blind_spot is some(spot) { remainder.add(spot.size) }
  }

  remainder
}

pub fn title_of(db: State, place: Place) -> Text {
  (from, to) = (access.stage(db, place.from.stage), access.stage(db, place.to.stage))
  if place.from.stage == place.to.stage { "Inside {from.name}" } else { "{from.name} → {to.name}" }
}

pub fn route_text(db: State, stages: [StageId]) -> Text {
  stages.map(id => Text(access.stage(db, id).name)).join(" → ")
}

pub fn point_name(db: State, point: Point) -> Text {
  "{access.stage(db, point.stage).name} {point.side.name}"
}
