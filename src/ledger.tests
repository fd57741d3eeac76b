import ./explanation { Amount, Status }
import ./helpers/values { duplicates, everywhere, tally_of }

const stamp = Stamp { user_id: "ann", at: Moment.epoch() }

// This lets a test of the rules make a change that no method would. It still has to make a valid
// Ledger, since no other can be saved.
pub fn forged(tally: Tally, explanations: List<Explanation>) -> Ledger {
  require every one in explanations {
    one.status is not :accepted
      or (tally.gap(one.place) is some(gap)
        and (one.direction is :extra) == (gap < 0)
        and explanations.sum(other => other.accepted_at(one.place)) <= gap.abs())
  }

  Ledger { tally, explanations }
}

// The gaps are 100, -20, 220, 10 and 40, and each has an accepted explanation of 5.
fn explained_day() -> Ledger {
  var ledger = Ledger { tally: tally_of([(1000, 900), (920, 700), (690, 650)]) }
  for number, place in ledger.tally.places() {
    ledger.propose(place, duplicates(5), stamp)
    ledger.accept(number, stamp)
  }

  ledger
}

fn reopened_by(received: Int?, sent: Int?) -> List<Place> {
  var ledger = explained_day()
  ledger.set_counts(2, Counts { received, sent }, stamp)
  ledger.explanations.filter(it => it.status is :reopened).map(it => it.place)
}

test "a new count reopens the explanations of just the gaps that it changes" {
  expect reopened_by(920, 700).is_empty()
  expect reopened_by(921, 700) == [between(1, 2), inside(2)]
  expect reopened_by(920, 699) == [inside(2), between(2, 3)]
  expect reopened_by(930, 710) == [between(1, 2), between(2, 3)]
  expect reopened_by(none, 700) == [between(1, 2), inside(2)]
}

test "changing a count back doesn't accept its explanations again" {
  var ledger = explained_day()
  ledger.set_counts(1, Counts { received: 1001, sent: 900 }, stamp)
  expect ledger.explanations[0].comment == "The gap went from 100 lost to 101 lost."
  ledger.set_counts(1, Counts { received: 1000, sent: 900 }, stamp)
  expect ledger.explanations[0].status is :reopened and ledger.explained(inside(1)) == 0
}

test "claims may compete for what's left of a gap, but can't both be accepted" {
  var ledger = explained_day()
  expect ledger.propose(inside(1), duplicates(96), stamp) fails e
    and e.message == "Only 95 of this gap is left to explain."
  ledger.propose(inside(1), duplicates(95), stamp)
  ledger.propose(inside(1), duplicates(1), stamp)
  ledger.accept(5, stamp)
  expect ledger.accept(6, stamp) fails e and e.message == "This gap is already fully explained."
}

test "an explanation of a loss isn't accepted for a surplus until its author revises it" {
  var ledger = explained_day()
  ledger.set_counts(1, Counts { received: 800, sent: 900 }, stamp)
  expect ledger.accept(0, stamp) fails e
    and e.message == "The gap now points the other way: 100 extra."
  ledger.revise(0, duplicates(5), stamp)
  ledger.accept(0, stamp)
  expect ledger.explanations[0].direction is :extra
}

test "there's nothing to explain in a gap that's unknown, is zero or isn't a step" {
  var ledger = Ledger { tally: tally_of([(1000, 1000), (none, 700), (690, 650)]) }
  expect ledger.propose(inside(1), duplicates(1), stamp) fails e and e.message.contains("agree")
  expect ledger.propose(inside(2), duplicates(1), stamp) fails e and e.message.contains("missing")
  expect ledger.propose(between(1, 3), duplicates(1), stamp) fails e and e.kind is :not_found
}

type Move = accept | reject | reopen | revise | withdraw

fn make_move(move: Move, from: Status) {
  start = explained_day()
  var ledger = Ledger {
    tally: start.tally,
    explanations: [start.explanations[0].moved_to(from, stamp)],
  }

  match move {
    :accept => ledger.accept(0, stamp)
    :reject => ledger.reject(0, "No.", stamp)
    :reopen => ledger.reopen_explanation(0, stamp)
    :revise => ledger.revise(0, duplicates(6), stamp)
    :withdraw => ledger.withdraw(0, stamp)
  }
}

fn moves_from(status: Status) -> List<Move> {
  Move.all.filter(move => make_move(move, status) succeeds)
}

test "each status allows just these moves" {
  expect moves_from(each(Status.waiting, Status.reopened)) == [:accept, :reject, :revise, :withdraw]
  expect moves_from(:accepted) == [:reopen]
  expect moves_from(:rejected) == [:revise, :withdraw]
  expect moves_from(:withdrawn).is_empty()
}

const day_before = Date { year: 1969, month: 12, day: 31 }

test "everything that stands in the way of closing is named" {
  var ledger = explained_day()
  ledger.set_counts(3, Counts { received: 690 }, stamp)
  expect ledger.obstacles(time.date(stamp.at), everywhere(ledger, 10), stamp.at) == [
    "It hasn't ended in UTC.",
    "1 count is missing.",
    "1 gap is over its limit.",
    "1 explanation is in review.",
  ]
  expect Ledger([]).obstacles(day_before, everywhere(ledger, 10), stamp.at) == ["It has no stages."]
}

test "a closed day refuses every change, and takes each again once it's reopened" {
  var ledger = explained_day()
  ledger.propose(inside(2), duplicates(200), stamp)
  ledger.accept(5, stamp)
  ledger.propose(inside(1), duplicates(1), stamp)
  ledger.reject(6, "No.", stamp)
  expect ledger.close(day_before, everywhere(ledger, 9.499), stamp) fails _
  ledger.close(day_before, everywhere(ledger, 9.5), stamp)

  move = each(0..7)
  expect change(edit ledger, move) fails e and e.message.contains("closed")
  ledger.reopen("Billing has new logs.")
  change(edit ledger, move)
}

fn change(edit ledger: Ledger, move: Int) {
  match move {
    0 => ledger.set_counts(1, Counts {}, stamp)
    1 => ledger.set_stages([1, 2, 3, 4])
    2 => ledger.propose(inside(1), duplicates(1), stamp)
    3 => ledger.revise(6, duplicates(2), stamp)
    4 => ledger.withdraw(6, stamp)
    5 => ledger.reopen_explanation(0, stamp)
    else => ledger.close(day_before, everywhere(ledger, 10), stamp)
  }
}
