// One day's counts along the pipeline, and the gaps between them.
//
// A gap is the earlier count minus the later one. So it's positive where events were lost, and
// negative where more turned up than were handed over.
import ./stage { StageId }

pub type Count = Int
  where 0 <= it <= 999_999_999_999_999, "Enter a whole number of up to 15 digits, with no sign."

// None is a count that hasn't been entered, which is not the same as 0.
pub data Counts { received: Count? = none, sent: Count? = none }

pub type Side = received | sent

// Somewhere that events are counted.
pub data Point { stage: StageId, side: Side }

// Where a gap can be: inside one stage, or in the handover from one to the next.
pub data Place { from: Point, to: Point }

// This is how a step is named in an address.
pub fn Place.id(self) -> Text { "{@from.stage}-{@to.stage}" }

// Explanations and the chart's bars are matched to steps by id, so no two steps may share one.
pub proof fn ids_name_their_stages(place: Place) {
  claim if place.from.stage >= 0 and place.to.stage >= 0 {
    (from, to) = place.id().cut('-')
    from.to_int() == some(place.from.stage) and to?.to_int() == some(place.to.stage)
  }
}

pub fn inside(stage: StageId) -> Place {
  Place { from: Point { stage, side: :received }, to: Point { stage, side: :sent } }
}

pub fn between(sender: StageId, receiver: StageId) -> Place {
  Place {
    from: Point { stage: sender, side: :sent },
    to: Point { stage: receiver, side: :received },
  }
}

// The rules ask this, so it's written apart from `Tally.places`.
pub fn is_step(stages: [StageId], place: Place) -> Bool {
  any i, stage in stages {
    place == inside(stage) or (i > 0 and place == between(stages[i - 1], stage))
  }
}

// The change across a run of missing counts, from the known one at `since` to the next that's
// known. Its size is certain, though nobody can tell which of those steps it happened in.
pub data BlindSpot { since: Point, size: Int }

// `gap` is none if a count at either end is missing. A blind spot goes with its last step.
pub data Step { place: Place, gap: Int?, blind_spot: BlindSpot? }

pub fn Step.known_change(self) -> Int { (@gap else 0) + (@blind_spot?.size else 0) }

pub data Tally { stages: List<StageId>, counts: Map<StageId, Counts> = Map() }

pub fn Tally.counts_of(self, stage: StageId) -> Counts { @counts.get(stage) else Counts {} }

pub fn Tally.has_count(self) -> Bool { @counts.any((_, counts) => counts != Counts {}) }

pub fn Tally.count(self, point: Point) -> Count? {
  claim match @counts.get(point.stage) {
    some(entered) => result == if point.side is :received { entered.received } else { entered.sent }
    none => result is none
  }

  match point.side {
    :received => @counts_of(point.stage).received
    :sent => @counts_of(point.stage).sent
  }
}

pub fn Tally.gap(self, place: Place) -> Int? {
  // A missing count is never treated as zero.
  claim (result is none) == (@count(place.from) is none or @count(place.to) is none)
  claim if @count(place.from) is some(earlier) and @count(place.to) is some(later) {
    result == some(earlier - later)
  }

  Int(try @count(place.from)) - (try @count(place.to))
}

pub fn Tally.first_count(self) -> Count? { @counts_of(try @stages.first()).received }
pub fn Tally.last_count(self) -> Count? { @counts_of(try @stages.last()).sent }

pub fn Tally.difference(self) -> Int? {
  claim if @stages.first() is some(start) and @stages.last() is some(end) {
    result == @gap(Place { from: inside(start).from, to: inside(end).to })
  } else {
    result is none
  }

  Int(try @first_count()) - (try @last_count())
}

pub fn Tally.missing_counts(self) -> Int {
  claim result == range_list(0, 2 * @stages.size).count(at => @count(@point_at(at)) is none)
  claim (result == 0) == every stage in @stages { @gap(inside(stage)) is not none }

  points = @points()
  prove every i, stage in @stages {
    inside(stage) == Place { from: points[2 * i], to: points[2 * i + 1] }
  }

  points.count(point => @count(point) is none)
}

// Point 2n is what stage n received, and the next is what it sent. Step n starts at point n.
spec fn Tally.point_at(self, at: Int) -> Point {
  if at % 2 == 0 { inside(@stages[at / 2]).from } else { inside(@stages[at / 2]).to }
}

// Whether two points have counts, and there are some between them, which are all missing.
spec fn Tally.spans_missing(self, start: Int, end: Int) -> Bool {
  start + 1 < end
    and @count(@point_at(start)) is not none
    and @count(@point_at(end)) is not none
    and every at in start + 1..end { @count(@point_at(at)) is none }
}

fn Tally.points(self) -> List<Point> {
  claim result.size == 2 * @stages.size and every at, point in result { point == @point_at(at) }

  List.filled_by(@stages.size * 2, i => Point {
    stage: @stages[i / 2],
    side: if i % 2 == 0 { :received } else { :sent },
  })
}

pub fn Tally.places(self) -> List<Place> {
  claim result == @steps().map(step => step.place)
  claim every place: Place { result.has(place) == is_step(@stages, place) }
  claim if every i, stage in @stages {
    every j in 0..i { @stages[j] != stage }
  } {
    every i, place in result {
      every j in 0..i { result[j] != place }
    }
  }

  @steps().map(step => step.place)
}

// Every step from the first count to the last, in order.
pub fn Tally.steps(self) -> List<Step> {
  // The signed gaps add up to the difference between the first count and the last.
  claim if @stages.first() is some(start)
      and @stages.last() is some(end)
      and @count(inside(start).from) is some(first)
      and @count(inside(end).to) is some(last) {
    result.sum(step => step.known_change()) == first - last
  }

  // There's a step inside each stage, and one between each two neighbors.
  claim result.size == max(0, 2 * @stages.size - 1)
  claim every i, stage in @stages { result[2 * i].place == inside(stage) }
  claim every i in 1..@stages.size {
    result[2 * i - 1].place == between(@stages[i - 1], @stages[i])
  }

  claim every step in result { step.gap == @gap(step.place) }
  claim every step in result { step.gap is none or step.blind_spot is none }

  // Each run of missing counts between two known ones has a blind spot, which is the earlier of
  // those minus the later. There are no others.
  claim every at, step in result {
    every start in 0..at {
      if @spans_missing(start, at + 1) {
        step.blind_spot?.since == @point_at(start)
          and step.blind_spot?.size == @gap(Place { from: @point_at(start), to: step.place.to })
      }
    }
  }

  claim every at, step in result {
    step.blind_spot is none or any start in 0..at { @spans_missing(start, at + 1) }
  }

  points = @points()
  var steps = List<Step>()
  var last_known = points.first() else return steps
  spec var known_at = 0
  for i in 1..points.size {
    invariant 0 <= known_at < i and last_known == @point_at(known_at)
    invariant known_at == 0 or @count(last_known) is not none
    invariant every at in known_at + 1..i { @count(@point_at(at)) is none }
    invariant steps.size == i - 1
    invariant every at, step in steps {
      step.place == Place { from: points[at], to: points[at + 1] }
    }

    invariant if @count(points[i - 1]) is not none { last_known == points[i - 1] }
    invariant if @first_count() is some(first) {
      @count(last_known) is some(latest)
        and steps.sum(step => step.known_change()) == first - latest
    }

    place = Place { from: points[i - 1], to: points[i] }
    gap = @gap(place)
    blind_spot = if gap is none { @blind_spot(last_known, place.to) } else { none }
    steps.push(Step { place, gap, blind_spot })
    if @count(place.to) is not none {
      last_known = place.to
      spec known_at = i
    }
  }

  steps
}

fn Tally.blind_spot(self, since: Point, end: Point) -> BlindSpot? {
  BlindSpot { since, size: try @gap(Place { from: since, to: end }) }
}
