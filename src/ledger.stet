// One day's counts and the explanations of its gaps. They're one value, which only these methods
// can change, so the two can't disagree. access.stet says who may call each.
import calls
import time { Date }
import server/store
import ../share/directions { Direction, direction_of }
import ../share/wording { gap_text }
import ./explanation { Details, Explanation, Note, Stamp }
import ./gap_limits { DayTolerances, Judgment, judge }
import ./stage { StageId }
import ./tally { Counts, Place, Step, Tally, between, inside, is_step }

// Who closed a day and when, with the tolerances that it keeps from then on.
pub data Closing { stamp: Stamp, tolerances: DayTolerances }

// A day that was reopened holds the reason, and is as open as any other.
pub type Closure = never_closed | closed(Closing) | reopened(Note)

// Explanations are never removed, so each is known by its position, which is its `number`.
pub type Ledger {
  pub readonly tally: Tally,
  pub readonly explanations: List<Explanation> = [],
  pub readonly closure: Closure = :never_closed,
}
  // An accepted explanation is of a gap that's known, and points the same way as it does.
  claim every one in @explanations {
    if one.status is :accepted {
      @tally.gap(one.place) is some(gap) and (one.direction is :extra) == (gap < 0)
    }
  }
  // No gap is explained by more than its size.
  // allow(slow-guard): a day usually has tens of these, and a server starts on 2,000 in a second.
  claim every one in @explanations {
    if one.status is :accepted {
      @explanations.sum(other => other.accepted_at(one.place))
        <= (@tally.gap(one.place) else 0).abs()
    }
  }
  // A closed day has stages, and nothing in review.
  claim if @closure is :closed(_) {
    not @tally.stages.is_empty()
      and every one in @explanations { one.status is not :waiting | :reopened }
  }
  // It's reconciled inside each stage, and at each handover.
  // allow(slow-guard): this is one pass over the explanations for each step, as a screen makes.
  claim if @closure is :closed(closing) {
    every stage in @tally.stages {
      place = inside(stage)
      closing.tolerates(@tally, place, @explanations.sum(one => one.accepted_at(place)))
    }
  }
  // allow(slow-guard): so is this.
  claim if @closure is :closed(closing) {
    every i in 1..@tally.stages.size {
      place = between(@tally.stages[i - 1], @tally.stages[i])
      closing.tolerates(@tally, place, @explanations.sum(one => one.accepted_at(place)))
    }
  }

pub Ledger is store.Row

// Whether a gap is known, and no more of it is unexplained than its tolerance allows. Only the
// claims above ask this, so it's written apart from `judge`.
spec fn Closing.tolerates(self, tally: Tally, place: Place, explained: Int) -> Bool {
  tally.gap(place) is some(gap)
    and tally.count(place.from) is some(earlier)
    and (gap.abs() - explained) * 100_000 <= earlier * @tolerances.at(place).units
}

pub fn Ledger.new(stages: [StageId]) -> Ledger { Ledger { tally: Tally { stages: copy stages } } }

pub fn Ledger.step(self, id: Str) -> Step {
  found = @tally.steps().first_where(it => it.place.id() == id)
  found else fail calls.not_found("That day has no such gap.")
}

pub fn Ledger.explanation(self, number: Int) -> Explanation {
  copy (@explanations.get(number) else fail calls.not_found("There's no such explanation."))
}

pub fn Ledger.explained(self, place: Place) -> Int {
  @explanations.sum(one => one.accepted_at(place))
}

// An unknown gap has no limit and no verdict, whatever its tolerance.
pub fn Ledger.judgment(self, place: Place, tolerances: DayTolerances) -> Judgment? {
  claim (result is none) == (@tally.gap(place) is none)
  claim if @closure is :closed(closing)
      and identical(tolerances, closing.tolerances)
      and is_step(@tally.stages, place) {
    result?.verdict is some(:clear | :within)
  }

  prove if @closure is :closed(closing) and is_step(@tally.stages, place) {
    closing.tolerates(@tally, place, @explanations.sum(one => one.accepted_at(place)))
  }

  unexplained = (try @tally.gap(place)).abs() - @explained(place)
  judge(unexplained, try @tally.count(place.from), tolerances.at(place))
}

pub fn Ledger.gaps_over(self, tolerances: DayTolerances) -> Int {
  claim (result == 0) == every step in @tally.steps() {
    @judgment(step.place, tolerances)?.verdict is not some(:over)
  }

  claim (result == 0) == every place: Place {
    if is_step(@tally.stages, place) { @judgment(place, tolerances)?.verdict is not some(:over) }
  }

  places = @tally.places()
  spec steps = @tally.steps()
  prove places.size == steps.size and every at, step in steps { places[at] == step.place }
  places.count(place => @judgment(place, tolerances)?.verdict is some(:over))
}

pub fn Ledger.is_reconciled(self, tolerances: DayTolerances) -> Bool {
  claim result == every place: Place {
    if is_step(@tally.stages, place) {
      @judgment(place, tolerances)?.verdict is some(:clear | :within)
    }
  }

  claim result
    == (@tally.missing_counts() == 0 and every step in @tally.steps() {
      @judgment(step.place, tolerances)?.verdict is not some(:over)
    })

  claim if @closure is :closed(closing) and identical(tolerances, closing.tolerances) { result }

  @tally.missing_counts() == 0 and @gaps_over(tolerances) == 0
}

// ## Closing

pub fn Ledger.is_closed(self) -> Bool { @closure is :closed(_) }

fn Ledger.check_not_closed(self) {
  if @is_closed() {
    fail calls.invalid("That day is closed. A lead has to reopen it before it can change.")
  }
}

// Everything that keeps this from being ready to close, if it's the ledger of `day`.
pub fn Ledger.obstacles(self, day: Date, tolerances: DayTolerances, now: Moment) -> List<Text> {
  (missing, over) = (@tally.missing_counts(), @gaps_over(tolerances))
  in_review = @explanations.count(one => one.status.is_in_review())
  var found = List<Text>()
  if day >= time.date(now) { found.push("It hasn't ended in UTC.") }
  if @tally.stages.is_empty() { found.push("It has no stages.") }
  if missing > 0 {
    found.push("{missing.with_noun("count is", "counts are")} missing.")
  }

  if over > 0 {
    found.push("{over.with_noun("gap is over its limit", "gaps are over their limits")}.")
  }

  if in_review > 0 {
    found.push("{in_review.with_noun("explanation is", "explanations are")} in review.")
  }

  found
}

pub fn Ledger.close(edit self, day: Date, tolerances: DayTolerances, stamp: Stamp) {
  // The claim on Ledger would hold if no day were ever closed, so this says just when one is.
  claim succeeds
    == (not (old self).is_closed()
      and day < time.date(stamp.at)
      and not (old @tally).stages.is_empty()
      and (old self).is_reconciled(tolerances)
      and every one in old @explanations { one.status is not :waiting | :reopened })
  claim if succeeds { identical(@closure, :closed(Closing { stamp, tolerances })) }
  claim identical(@tally, old @tally) and @explanations == old @explanations

  if @is_closed() { fail calls.invalid("{day} is already closed.") }
  obstacles = @obstacles(day, tolerances, stamp.at)
  if not obstacles.is_empty() {
    fail calls.invalid("{day} can't be closed. {obstacles.join(" ")}")
  }

  @closure = :closed(Closing { stamp, tolerances })
}

pub fn Ledger.reopen(edit self, reason: Note) {
  claim succeeds == (old self).is_closed()
  claim if succeeds { identical(@closure, :reopened(reason)) }
  claim identical(@tally, old @tally) and @explanations == old @explanations

  if not @is_closed() { fail calls.invalid("That day isn't closed.") }
  @closure = :reopened(reason)
}

// ## Counts

pub fn Ledger.set_counts(edit self, stage: StageId, counts: Counts, stamp: Stamp) {
  claim fails == (old self).is_closed()
  claim if succeeds { @tally.counts_of(stage) == counts }
  claim @tally.stages == old @tally.stages and identical(@closure, old @closure)
  claim every other: StageId {
    other == stage or @tally.counts.get(other) == (old @tally).counts.get(other)
  }

  claim every number, was in old @explanations { @explanations[number].place == was.place }

  // Accepted explanations are reopened if their gap has changed, and the rest are left alone.
  claim @explanations.size == old @explanations.size
  claim every number, was in old @explanations {
    if was.status is :accepted and @tally.gap(was.place) != (old @tally).gap(was.place) {
      @explanations[number] == was.moved_to(:reopened, stamp, @explanations[number].comment)
        and @explanations[number].status is :reopened
    } else {
      @explanations[number] == was
    }
  }

  claim @explanations.count(one => one.status is :reopened)
    == (old @explanations).count(one => one.status is :reopened) + (old @explanations).count(
      was => was.status is :accepted and @tally.gap(was.place) != (old @tally).gap(was.place)
    )

  @check_not_closed()
  before = copy @tally
  @tally.counts[stage] = counts
  @explanations = @explanations.map(one => after_recount(one, before, @tally, stamp))
}

fn after_recount(one: Explanation, before: Tally, after: Tally, stamp: Stamp) -> Explanation {
  (old_gap, new_gap) = (before.gap(one.place), after.gap(one.place))
  if one.status is not :accepted or old_gap == new_gap { return one }
  one.moved_to(:reopened, stamp, "The gap went from {gap_text(old_gap)} to {gap_text(new_gap)}.")
}

// ## Stages

// Gives the day other stages, unless that would leave a count or an explanation with no place. A
// withdrawn one counts in no figure, so it stays on without its gap.
pub fn Ledger.set_stages(edit self, stages: [StageId]) {
  claim succeeds
    == (not (old self).is_closed()
      and (every stage, counts in old @tally.counts { counts == Counts {} or stages.has(stage) })
      and every one in old @explanations { one.status is :withdrawn or is_step(stages, one.place) })
  claim identical(@tally.counts, old @tally.counts) and @explanations == old @explanations

  @check_not_closed()
  if @tally.counts.any((stage, counts) => counts != Counts {} and not stages.has(stage)) {
    fail calls.invalid("A retired stage has counts for this day. Its team has to clear them first.")
  }

  places = Tally { stages: copy stages }.places()
  if not @explanations.all(one => one.status is :withdrawn or places.has(one.place)) {
    fail calls.invalid("That would take away a gap that has an explanation.")
  }

  @tally.stages = copy stages
}

// ## What an author does

pub fn Ledger.propose(edit self, place: Place, details: Details, stamp: Stamp) {
  // Any part of what's left of a known gap can be claimed, and nothing else.
  claim succeeds
    == (not (old self).is_closed()
      and is_step((old @tally).stages, place)
      and (old @tally).gap(place) is some(gap)
      and (old self).explained(place) + details.amount <= gap.abs())
  claim identical(@tally, old @tally)
  claim if succeeds {
    direction = direction_of(@tally.gap(place) else 0)
    @explanations
      == old @explanations
        + [Explanation { place, author_id: stamp.user_id, details, direction, changed: stamp }]
  }

  @check_not_closed()
  if not @tally.places().has(place) { fail calls.not_found("That day has no such gap.") }
  direction = @direction_for(place, details)
  @explanations.push(Explanation {
    place,
    author_id: stamp.user_id,
    details,
    direction,
    changed: stamp,
  })
}

// Rewords an explanation, and sends it for review again.
pub fn Ledger.revise(edit self, number: Int, details: Details, stamp: Stamp) {
  was = @rewordable(number)
  direction = @direction_for(was.place, details)
  @explanations[number] = Explanation { ..was.moved_to(:waiting, stamp), details, direction }
}

pub fn Ledger.withdraw(edit self, number: Int, stamp: Stamp) {
  was = @rewordable(number)
  @explanations[number] = was.moved_to(:withdrawn, stamp)
}

fn Ledger.rewordable(self, number: Int) -> Explanation {
  @check_not_closed()
  found = @explanation(number)
  if not found.status.is_unsettled() {
    fail calls.invalid("That explanation has been {found.status.name}, so it can't be changed.")
  }

  found
}

// Returns the way that a gap points, if it has room for this claim.
fn Ledger.direction_for(self, place: Place, details: Details) -> Direction {
  direction = direction_of(@tally.gap(place) else 0)
  if @misfit(place, direction, details.amount) is some(why) {
    fail calls.invalid(why, field: "amount")
  }

  direction
}

// Returns why that many events can't be explained at this place, or none if they can.
pub fn Ledger.misfit(self, place: Place, direction: Direction, amount: Int) -> Text? {
  gap = @tally.gap(place) else return "A count is missing, so this gap's size isn't known."
  left = gap.abs() - @explained(place)
  if gap == 0 { return "The counts agree, so there's nothing to explain." }
  if direction != direction_of(gap) { return "The gap now points the other way: {gap_text(gap)}." }
  if left == 0 { return "This gap is already fully explained." }
  if amount > left {
    return "Only {left.with_commas()} of this gap is left to explain."
  }

  none
}

// ## What a lead does

pub fn Ledger.accept(edit self, number: Int, stamp: Stamp) {
  // The claims on Ledger would hold if nothing were ever accepted, so this says just when one is.
  claim succeeds
    == ((old @explanations).get(number) is some(one)
      and one.status is :waiting | :reopened
      and (old @tally).gap(one.place) is some(gap)
      and (gap < 0) == (one.direction is :extra)
      and (old self).explained(one.place) + one.details.amount <= gap.abs())
  claim if succeeds { @explanations[number].status is :accepted }

  was = @undecided(number)
  if @misfit(was.place, was.direction, was.details.amount) is some(why) { fail calls.invalid(why) }
  @explanations[number] = was.moved_to(:accepted, stamp)
}

pub fn Ledger.reject(edit self, number: Int, comment: Note, stamp: Stamp) {
  was = @undecided(number)
  @explanations[number] = was.moved_to(:rejected, stamp, comment)
}

// Takes back an acceptance, which puts the explanation in review again.
pub fn Ledger.reopen_explanation(edit self, number: Int, stamp: Stamp) {
  @check_not_closed()
  was = @explanation(number)
  if was.status is not :accepted { fail calls.invalid("That explanation isn't accepted.") }
  @explanations[number] = was.moved_to(:reopened, stamp)
}

// A closed day has none.
fn Ledger.undecided(self, number: Int) -> Explanation {
  found = @explanation(number)
  if not found.status.is_in_review() {
    fail calls.invalid("That explanation has already been {found.status.name}.")
  }

  found
}
