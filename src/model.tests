// Plays random calls on the server and on a plain model of NOTES.md, and compares the two. The
// proofs would pass a server that refused everything, and stop short of the review queue, a team's
// log and the CSV. The model calls none of the server's code, so that one slip can't change both.
import calls { Edit, Seen }
import random
import time { Date }
import server/scenarios { TestClient }
import ../share/reasons { Reason }
import ./counts
import ./exchange { enter, gap_at, set_up, sunday, today }
import ./explain
import ./explanation { Details, Status }
import ./history
import ./inbox
import ./main { play }
import ./overview
import ./period { Period }
import ./review
import ./spreadsheet

// People are numbered. 0 to 2 are engineers, who each run the stage with their number, and 3 and 4
// may review.
const dates = [sunday, today]
const step_ids: List<Text> = ["1-1", "1-2", "2-2", "2-3", "3-3"]
const both_days = Period { length: 2 }

data Claim { step: Int, author: Int, amount: Int, reason: Reason, is_extra: Bool, status: Status }

// Step n lies between counts n and n + 1.
data Day {
  counts: List<Int?>,
  percents: List<Int> = [0, 0, 0, 0, 0],
  claims: List<Claim> = [],
  history_size: Int = 0,
}

type Move = count | propose | revise | withdraw | accept | reject | reopen

// A call has whichever of these its move needs.
data Call {
  move: Move,
  person: Int,
  stage: Int,
  received: Int?,
  sent: Int?,
  step: Int,
  number: Int,
  details: Details,
}

// ## The model

fn Day.gap(self, step: Int) -> Int? { (try @counts[step]) - (try @counts[step + 1]) }

fn Day.left(self, step: Int) -> Int {
  (@gap(step) else 0).abs()
    - @claims.filter(it => it.step == step and it.status is :accepted).sum(it => it.amount)
}

// Counts up to the most events that are no more than the tolerance's share of the earlier count.
fn Day.limit(self, step: Int) -> Int? {
  _ = try @gap(step)
  var events = 0
  while (events + 1) * 100 <= (try @counts[step]) * @percents[step] { events += 1 }
  events
}

fn Day.verdict(self, step: Int) -> Str {
  limit = @limit(step) else return ""
  if @left(step) == 0 { "clear" } else if @left(step) <= limit { "within" } else { "over" }
}

fn Day.fits(self, one: Claim) -> Bool {
  one.amount <= @left(one.step) and one.is_extra == ((@gap(one.step) else 0) < 0)
}

fn is_in_review(one: Claim) -> Bool { one.status is :waiting | :reopened }

fn may_decide(person: Int, one: Claim) -> Bool {
  person >= 3 and person != one.author and is_in_review(one)
}

// Returns none if the call is refused.
fn Day.after(self, call: Call) -> Day? {
  if call.move is :count {
    return if call.person == call.stage { @recounted(call) } else { none }
  }

  var day = Day { ..self, history_size: @history_size + 1 }
  if call.move is :propose {
    day.claims.push(try @new_claim(call, call.step))
    return day
  }

  one = @claims[call.number]
  may_reword = call.person == one.author and (is_in_review(one) or one.status is :rejected)
  day.claims[call.number] = match call.move {
    :revise if may_reword => try @new_claim(call, one.step)
    :withdraw if may_reword => Claim { ..one, status: :withdrawn }
    :accept if may_decide(call.person, one) and @fits(one) => Claim { ..one, status: :accepted }
    :reject if may_decide(call.person, one) => Claim { ..one, status: :rejected }
    :reopen if call.person >= 3 and one.status is :accepted => Claim { ..one, status: :reopened }
    else => return none
  }

  day
}

fn Day.new_claim(self, call: Call, step: Int) -> Claim? {
  Details { amount, reason, .. } = call.details
  is_extra = (@gap(step) else 0) < 0
  one = Claim { step, author: call.person, amount, reason, is_extra, status: :waiting }
  if @fits(one) { one } else { none }
}

fn Day.recounted(self, call: Call) -> Day {
  var day = copy self
  day.counts[2 * call.stage] = call.received
  day.counts[2 * call.stage + 1] = call.sent
  if day.counts != @counts { day.history_size += 1 }
  for number, one in @claims {
    if one.status is :accepted and day.gap(one.step) != @gap(one.step) {
      day.claims[number].status = :reopened
      day.history_size += 1
    }
  }

  day
}

// The CSV's columns after the step's name. The change across missing counts follows the last step
// that it spans.
fn Day.sheet_rows(self) -> List<Text> {
  var rows = List<Text>(), last_known = @counts[0]
  for step in 0..5 {
    (earlier, later) = (@counts[step], @counts[step + 1])
    left = @gap(step).map(gap => if gap < 0 { -@left(step) } else { @left(step) })
    rows.push("{cells([earlier, later, @gap(step), left, @limit(step)])},{@verdict(step)}")
    if earlier is none and last_known is some(start) and later is some(end) {
      rows.push("{cells([start, end, start - end, start - end])},,")
    }

    if later is not none { last_known = later }
  }

  rows.map(row => "{row},no")
}

fn cells(numbers: [Int?]) -> Text { numbers.map(it => it.map(n => "{n}") else "").join(",") }

// ## The server

fn send(caller: TestClient, date: Date, day: Day, call: Call) {
  if call.move is :count {
    return enter(caller, call.stage + 1, call.received, call.sent, day: date)
  }

  step = if call.move is :propose { call.step } else { day.claims[call.number].step }
  gap = gap_at(caller, step_ids[step], day: date)
  if call.move is :propose {
    return caller.send(Server.explain.propose(Seen.of(gap.version), call.details))
  }

  shown = gap.explanations.first_where(it => it.version.number == call.number) else never
  match call.move {
    :revise => {
      change = Edit.of(shown.details, call.details)
      _ = caller.send(Server.explain.revise(Seen.of(shown.version), change))
    }
    :withdraw => caller.send(Server.explain.withdraw(Seen.of(shown.version)))
    :accept => caller.send(Server.review.accept(Seen.of(shown.version)))
    :reject => caller.send(Server.review.reject(Seen.of(shown.version), "No."))
    :reopen => caller.send(Server.review.reopen(Seen.of(shown.version)))
    :count | :propose => never
  }
}

fn expect_same_figures(viewer: TestClient, days: [Day]) {
  for i, day in days {
    expect viewer.send(Server.history.of_day(dates[i])).size == day.history_size
  }

  // A row with a minus sign has its cells in quotes, which CSV allows anywhere.
  sheet = viewer.send(Server.spreadsheet.of_period(both_days)).replace("\"", "")
  expect sheet.lines()[1..].map(line => line.split(',').list()[2..].join(","))
    == days.flat_map(day => day.sheet_rows())

  // The page's "Explained" is the reasons' total, which has to be that of the gaps too.
  shown = viewer.send(Server.overview.of_period(both_days))
  accepted = days.flat_map(day => day.claims).filter(it => it.status is :accepted)
  for reason in Reason.all {
    expect shown.reasons.filter(it => it.reason == reason).sum(it => it.events)
      == accepted.filter(it => it.reason == reason).sum(it => it.amount)
  }

  expect shown.days.flat_map(it => it.steps).sum(it => it.gap?.explained else 0)
    == accepted.sum(it => it.amount)
  expect shown.chart.bars.map(bar => bar.id) == step_ids
}

fn expect_same_lists(viewer: TestClient, person: Int, days: [Day]) {
  var in_review = List<Text>(), sent_back = List<Text>(), to_decide = 0
  for i, day in days {
    for number, one in day.claims {
      needs_rewording = one.status is :rejected or (is_in_review(one) and not day.fits(one))
      if is_in_review(one) { in_review.push("{dates[i]}/{number}") }
      if one.author == person and needs_rewording { sent_back.push("{dates[i]}/{number}") }
      if may_decide(person, one) { to_decide += 1 }
    }
  }

  queue = viewer.send(Server.inbox.current())
  expect queue.in_review.map(it => it.id) == in_review
  expect queue.sent_back.map(it => it.id) == sent_back
  expect viewer.send(Server.inbox.waiting_for_me()) == to_decide + sent_back.size
  expect viewer.send(Server.inbox.of_period(both_days))
      .map(it => (it.status, Int(it.details.amount)))
    == days.reversed().flat_map(day => day.claims).map(it => (it.status, it.amount))

  logged = viewer.send(Server.counts.of_my_teams(both_days)).flat_map(log => log.days)
  expect logged.size == if person < 3 { 2 } else { 0 }
  for age, row in logged {
    (day, step) = (days[1 - age], 2 * person)
    expect row.gap_before == if person == 0 { none } else { day.gap(step - 1) }
    expect row.gap_inside == day.gap(step)
    expect row.gap_after == if person == 2 { none } else { day.gap(step + 1) }
  }
}

// ## The test

// Few values, so that gaps often stay the same, change sides or run out.
const some_counts: List<Int?> = [none, 0, 6, 10, 10, 16]

const some_moves: List<Move> = [
  :count, :propose, :propose, :accept, :accept, :accept, :revise, :withdraw, :reject, :reopen,
]

// Most calls come from someone who may make them, or little would ever be accepted.
fn random_call(edit rng: random.Rng, day: Day) -> Call {
  move = if day.claims.is_empty() { some_moves[rng.below(3)] } else { some_moves[rng.below(10)] }
  (stage, number) = (rng.below(3), max(0, day.claims.size - 1 - rng.below(4)))
  person = match move {
    _ if rng.below(4) == 0 => rng.below(5)
    :count => stage
    :propose => rng.below(5)
    :revise | :withdraw => day.claims[number].author
    :accept | :reject | :reopen => 3 + rng.below(2)
  }

  Call {
    move,
    person,
    stage,
    received: some_counts[rng.below(6)],
    sent: some_counts[rng.below(6)],
    step: rng.below(5),
    number,
    details: Details { amount: 1 + rng.below(6), reason: Reason.all[rng.below(3)], note: "Why." },
  }
}

test "the server allows, refuses and shows what a plain model does" with scenarios {
  set_time_limit(2m)
  var rng = random.new(each(1..=12))
  play(() => {
    us = set_up()
    clients = [copy us.ann, copy us.bo, copy us.cy, copy us.lena, copy us.admin]
    var days = List.filled(2, Day { counts: [16, 10, 16, 6, 6, 0], history_size: 3 })
    for date in dates {
      for stage in 0..3 {
        enter(
          clients[stage],
          stage + 1,
          days[0].counts[2 * stage],
          days[0].counts[2 * stage + 1],
          day: date,
        )
      }
    }

    for _ in 0..100 {
      i = rng.below(2)
      call = random_call(edit rng, days[i])
      if days[i].after(call) is some(changed) {
        send(clients[call.person], dates[i], days[i], call)
        days[i] = changed
      } else {
        expect send(clients[call.person], dates[i], days[i], call) fails e
          and e.kind is :forbidden | :invalid
      }

      viewer = rng.below(5)
      expect_same_figures(clients[viewer], days)
      expect_same_lists(clients[viewer], viewer, days)
    }
  })
}
