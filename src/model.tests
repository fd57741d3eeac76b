// Plays random calls on the server and on a plain model of its rules, and compares the two. The
// proofs would pass a server that refused everything, and stop short of the review queue, a team's
// log and the CSV. The model calls none of the server's code, so that one slip can't change both.
import calls { Edit, Seen }
import random
import time { Date }
import server/scenarios { TestClient }
import ../share/reasons { Reason }
import ./counts
import ./explain
import ./explanation { Details, Status }
import ./gap_limits { Tolerance }
import ./helpers/actions { accept_together, close_days, enter, gap_at, reopen_day }
import ./helpers/exchange { set_up }
import ./helpers/values { sunday, today }
import ./history
import ./inbox
import ./main { play }
import ./overview
import ./period { Period }
import ./review
import ./spreadsheet
import ./tolerances

// People are numbered. 0 to 2 are engineers, who each run the stage with their number, and 3 and 4
// may review. 4 is the admin.
const dates = [sunday, today]
const step_ids: List<Text> = ["1-1", "1-2", "2-2", "2-3", "3-3"]
const both_days = Period { length: 2 }

data Claim { step: Int, author: Int, amount: Int, reason: Reason, is_extra: Bool, status: Status }

// Step n lies between counts n and n + 1. `percents` are the tolerances that the settings give it,
// and `kept` are those that it was closed with.
data Day {
  counts: List<Int?>,
  percents: List<Int>,
  kept: List<Int>? = none,
  has_ended: Bool,
  claims: List<Claim> = [],
  history_size: Int = 0,
}

type Move =
  | count
  | propose
  | revise
  | withdraw
  | accept
  | accept_batch
  | reject
  | reopen
  | tolerate
  | close
  | reopen_day

// A call has whichever of these its move needs.
data Call {
  move: Move,
  person: Int,
  stage: Int,
  received: Int?,
  sent: Int?,
  step: Int,
  number: Int,
  details: Details,
  percent: Int,
  batch: List<(Int, Int)> = [],  // each has a day's position and an explanation's number
}

// ## The model

fn Day.gap(self, step: Int) -> Int? { (try @counts[step]) - (try @counts[step + 1]) }

fn Day.left(self, step: Int) -> Int {
  (@gap(step) else 0).abs()
    - @claims.filter(it => it.step == step and it.status is :accepted).sum(it => it.amount)
}

// Counts up to the most events that are no more than the tolerance's share of the earlier count.
fn Day.limit(self, step: Int) -> Int? {
  _ = try @gap(step)
  var events = 0
  while (events + 1) * 100 <= (try @counts[step]) * (@kept else @percents)[step] { events += 1 }
  events
}

fn Day.verdict(self, step: Int) -> Str {
  limit = @limit(step) else return ""
  if @left(step) == 0 { "clear" } else if @left(step) <= limit { "within" } else { "over" }
}

fn Day.grey(self, step: Int) -> Int {
  if @verdict(step) != "within" { return 0 }
  is_extra = (@gap(step) else 0) < 0
  waiting = @claims.filter(it => it.step == step and is_in_review(it) and it.is_extra == is_extra)
  max(0, @left(step) - waiting.sum(it => it.amount))
}

fn Day.fits(self, one: Claim) -> Bool {
  one.amount <= @left(one.step) and one.is_extra == ((@gap(one.step) else 0) < 0)
}

fn Day.is_reconciled(self) -> Bool {
  not @counts.has(none) and every step in 0..5 { @verdict(step) != "over" }
}

fn Day.is_ready(self) -> Bool {
  @has_ended and @is_reconciled() and not @claims.any(is_in_review)
}

fn is_in_review(one: Claim) -> Bool { one.status is :waiting | :reopened }

fn may_decide(person: Int, one: Claim) -> Bool {
  person >= 3 and person != one.author and is_in_review(one)
}

// A call is about the day at `at`, which is where a tolerance starts. Returns none if it's refused.
fn after_call(days: [Day], at: Int, call: Call) -> List<Day>? {
  var changed: List<Day> = copy days
  if call.move is :tolerate {
    if call.person != 4 { return none }
    for later in at..days.size { changed[later].percents[call.step] = call.percent }
  } else if call.move is :accept_batch {
    if not (1 <= call.batch.size <= 200) { return none }
    for (i, number) in call.batch {
      changed[i] = try changed[i].after(Call { ..call, move: :accept, number })
    }
  } else {
    changed[at] = try days[at].after(call)
  }

  changed
}

fn Day.after(self, call: Call) -> Day? {
  // Saving the counts that a day already has is no change, so even a closed one takes it.
  if call.move is :count and call.person == call.stage and @recounted(call) == self { return self }
  if (call.move is :reopen_day) != (@kept is not none) { return none }
  if call.move is :close | :reopen_day {
    if call.person < 3 or (call.move is :close and not @is_ready()) { return none }
    kept: List<Int>? = if call.move is :close { @percents } else { none }
    return Day { ..self, kept, history_size: @history_size + 1 }
  }

  if call.move is :count {
    return if call.person == call.stage { @recounted(call) } else { none }
  }

  var day = Day { ..self, history_size: @history_size + 1 }
  if call.move is :propose {
    day.claims.push(try @new_claim(call, call.step))
    return day
  }

  one = @claims[call.number]
  may_reword = call.person == one.author and (is_in_review(one) or one.status is :rejected)
  day.claims[call.number] = match call.move {
    :revise if may_reword => try @new_claim(call, one.step)
    :withdraw if may_reword => Claim { ..one, status: :withdrawn }
    :accept if may_decide(call.person, one) and @fits(one) => Claim { ..one, status: :accepted }
    :reject if may_decide(call.person, one) => Claim { ..one, status: :rejected }
    :reopen if call.person >= 3 and one.status is :accepted => Claim { ..one, status: :reopened }
    else => return none
  }

  day
}

fn Day.new_claim(self, call: Call, step: Int) -> Claim? {
  Details { amount, reason, .. } = call.details
  is_extra = (@gap(step) else 0) < 0
  one = Claim { step, author: call.person, amount, reason, is_extra, status: :waiting }
  if @fits(one) { one } else { none }
}

fn Day.recounted(self, call: Call) -> Day {
  var day = copy self
  day.counts[2 * call.stage] = call.received
  day.counts[2 * call.stage + 1] = call.sent
  if day.counts != @counts { day.history_size += 1 }
  for number, one in @claims {
    if one.status is :accepted and day.gap(one.step) != @gap(one.step) {
      day.claims[number].status = :reopened
      day.history_size += 1
    }
  }

  day
}

// The CSV's columns after the step's name. The change across missing counts follows the last step
// that it spans.
fn Day.sheet_rows(self) -> List<Text> {
  var rows = List<Text>(), last_known = @counts[0]
  for step in 0..5 {
    (earlier, later) = (@counts[step], @counts[step + 1])
    left = @gap(step).map(gap => if gap < 0 { -@left(step) } else { @left(step) })
    rows.push("{cells([earlier, later, @gap(step), left, @limit(step)])},{@verdict(step)}")
    if earlier is none and last_known is some(start) and later is some(end) {
      rows.push("{cells([start, end, start - end, start - end])},,")
    }

    if later is not none { last_known = later }
  }

  rows.map(row => "{row},{if @kept is none { "no" } else { "yes" }}")
}

fn cells(numbers: [Int?]) -> Text { numbers.map(it => it.map(n => "{n}") else "").join(",") }

// ## The server

fn send(caller: TestClient, date: Date, day: Day, call: Call) {
  match call.move {
    :count => return enter(caller, call.stage + 1, call.received, call.sent, day: date)
    :tolerate =>
      return caller.send(Server.tolerances.set(step_ids[call.step], Tolerance(call.percent), date))
    :accept_batch => {
      shown = caller.send(Server.inbox.of_period(both_days))
      return accept_together(caller, call.batch.map(((i, number)) => {
        shown.first_where(it => it.id == "{dates[i]}/{number}")?.version else never
      }))
    }
    :close => return close_days(caller, [date])
    :reopen_day => return reopen_day(caller, day: date)
    else => {}
  }

  step = if call.move is :propose { call.step } else { day.claims[call.number].step }
  gap = gap_at(caller, step_ids[step], day: date)
  if call.move is :propose {
    return caller.send(Server.explain.propose(Seen.of(gap.version), call.details))
  }

  shown = gap.explanations.first_where(it => it.version.number == call.number) else never
  match call.move {
    :revise => {
      change = Edit.of(shown.details, call.details)
      _ = caller.send(Server.explain.revise(Seen.of(shown.version), change))
    }
    :withdraw => caller.send(Server.explain.withdraw(Seen.of(shown.version)))
    :accept => caller.send(Server.review.accept(Seen.of(shown.version)))
    :reject => caller.send(Server.review.reject(Seen.of(shown.version), "No."))
    :reopen => caller.send(Server.review.reopen(Seen.of(shown.version)))
    :count | :propose | :accept_batch | :tolerate | :close | :reopen_day => never
  }
}

fn expect_same_figures(viewer: TestClient, days: [Day]) {
  for i, day in days {
    expect viewer.send(Server.history.of_day(dates[i])).size == day.history_size
  }

  // A row with a minus sign has its cells in quotes, which CSV allows anywhere.
  sheet = viewer.send(Server.spreadsheet.of_days(dates)).replace("\"", "")
  expect sheet.lines()[1..].map(line => line.split(',').list()[2..].join(","))
    == days.flat_map(day => day.sheet_rows())

  // The page's "Explained" is the reasons' total, which has to be that of the gaps too.
  shown = viewer.send(Server.overview.of_period(both_days))
  accepted = days.flat_map(day => day.claims).filter(it => it.status is :accepted)
  for reason in Reason.all {
    expect shown.reasons.filter(it => it.reason == reason).sum(it => it.events)
      == accepted.filter(it => it.reason == reason).sum(it => it.amount)
  }

  expect shown.days.flat_map(it => it.steps).sum(it => it.gap?.explained else 0)
    == accepted.sum(it => it.amount)
  expect shown.chart.bars.map(bar => bar.id) == step_ids

  for age, summary in shown.days {
    day = days[1 - age]
    expect summary.is_reconciled == day.is_reconciled()
    expect summary.standing.obstacles.is_empty() == day.is_ready()
    expect (summary.standing.closing is none) == (day.kept is none)
  }

  for step, bar in shown.chart.bars { expect bar.within.total() == days.sum(day => day.grey(step)) }
}

fn expect_same_lists(viewer: TestClient, person: Int, days: [Day]) {
  var in_review = List<Text>(), sent_back = List<Text>(), to_decide = 0
  for i, day in days {
    for number, one in day.claims {
      needs_rewording = one.status is :rejected or (is_in_review(one) and not day.fits(one))
      if is_in_review(one) { in_review.push("{dates[i]}/{number}") }
      if one.author == person and needs_rewording and day.kept is none {
        sent_back.push("{dates[i]}/{number}")
      }

      if may_decide(person, one) { to_decide += 1 }
    }
  }

  queue = viewer.send(Server.inbox.current())
  expect queue.in_review.map(it => it.id) == in_review
  expect queue.sent_back.map(it => it.id) == sent_back
  expect viewer.send(Server.inbox.waiting_for_me()) == to_decide + sent_back.size
  expect viewer.send(Server.inbox.of_period(both_days))
      .map(it => (it.status, Int(it.details.amount)))
    == days.reversed().flat_map(day => day.claims).map(it => (it.status, it.amount))

  logged = viewer.send(Server.counts.of_my_teams(both_days)).flat_map(log => log.days)
  expect logged.size == if person < 3 { 2 } else { 0 }
  for age, row in logged {
    (day, step) = (days[1 - age], 2 * person)
    expect row.gap_before == if person == 0 { none } else { day.gap(step - 1) }
    expect row.gap_inside == day.gap(step) and row.is_closed == (day.kept is not none)
    expect row.gap_after == if person == 2 { none } else { day.gap(step + 1) }
  }
}

// ## The tests

// What a run starts from and draws on. The first three moves need no explanation to act on.
data Mix {
  first_counts: List<Int?>,
  first_percent: Int,
  counts: List<Int?>,
  moves: List<Move>,
  largest_amount: Int,
  clears_queue: Bool = false,  // whether it acts first on what's in review
}

// Few values, so that gaps often stay the same, change sides or run out.
const wide_gaps = Mix {
  first_counts: [16, 10, 16, 6, 6, 0],
  first_percent: 0,
  counts: [none, 0, 6, 10, 10, 16],
  moves: [
    :count, :propose, :propose, :accept, :accept, :accept, :revise, :withdraw, :reject, :reopen,
  ],
  largest_amount: 6,
}

// Gaps near their limits, so that a day is often ready to close.
const narrow_gaps = Mix {
  first_counts: [20, 19, 20, 18, 19, 20],
  first_percent: 10,
  counts: [none, 18, 19, 19, 19, 19, 19, 19, 20, 20, 20, 20, 20, 20, 20, 20, 20, 20, 20, 21],
  moves: [
    :close, :propose, :propose, :accept, :accept, :revise, :withdraw, :reject, :reject, :reopen,
    :count, :count, :tolerate, :close, :close, :close, :reopen_day, :reopen_day,
  ],
  largest_amount: 1,
  clears_queue: true,
}

// More is proposed than decided, so that a queue builds up.
const backlog = Mix {
  ..wide_gaps,
  moves: [
    :propose, :propose, :propose, :propose, :propose, :accept_batch, :accept_batch, :count, :revise,
    :reject, :reopen,
  ],
  largest_amount: 2,
}

const some_percents = [0, 5, 9, 10, 10, 10]

// Most calls come from someone who may make them, or little would ever be accepted.
fn random_call(edit rng: random.Rng, mix: Mix, day: Day) -> Call {
  move = mix.moves[rng.below(if day.claims.is_empty() { 3 } else { mix.moves.size })]
  (stage, recent) = (rng.below(3), max(0, day.claims.size - 1 - rng.below(4)))
  number: Int = if mix.clears_queue {
    day.claims.find_where(is_in_review) else recent
  } else {
    recent
  }

  person = match move {
    _ if rng.below(4) == 0 => rng.below(5)
    :count => stage
    :propose => rng.below(5)
    :revise | :withdraw => day.claims[number].author
    :accept | :accept_batch | :reject | :reopen | :close | :reopen_day => 3 + rng.below(2)
    :tolerate => 4
  }

  Call {
    move,
    person,
    stage,
    received: mix.counts[rng.below(mix.counts.size)],
    sent: mix.counts[rng.below(mix.counts.size)],
    step: rng.below(5),
    number,
    details: Details {
      amount: 1 + rng.below(mix.largest_amount),
      reason: Reason.all[rng.below(3)],
      note: "Why.",
    },
    percent: if move is :tolerate { some_percents[rng.below(6)] } else { 0 },
  }
}

// Most of it is in review and fits, though perhaps not all together.
fn random_batch(edit rng: random.Rng, days: [Day]) -> List<(Int, Int)> {
  var batch = List<(Int, Int)>()
  for i, day in days {
    for number, one in day.claims {
      odds = if is_in_review(one) and day.fits(one) { 2 } else { 60 }
      if rng.below(odds) == 0 { batch.push((i, number)) }
    }
  }

  rng.shuffle(edit batch)
  batch
}

// Returns the calls that were allowed.
fn compare_with_model(mix: Mix, edit rng: random.Rng) -> List<Call> {
  us = set_up()
  clients = [copy us.ann, copy us.bo, copy us.cy, copy us.lena, copy us.admin]
  var days = dates.map(date => Day {
    counts: mix.first_counts,
    percents: List.filled(5, mix.first_percent),
    has_ended: date < today,
    history_size: 3,
  })

  for date in dates {
    for stage in 0..3 {
      (received, sent) = (mix.first_counts[2 * stage], mix.first_counts[2 * stage + 1])
      enter(clients[stage], stage + 1, received, sent, day: date)
    }
  }

  for id in step_ids {
    us.admin.send(Server.tolerances.set(id, Tolerance(mix.first_percent), sunday))
  }

  var allowed = List<Call>()
  for _ in 0..100 {
    i = rng.below(2)
    var call = random_call(edit rng, mix, days[i])
    if call.move is :accept_batch { call.batch = random_batch(edit rng, days) }
    if after_call(days, i, call) is some(changed) {
      send(clients[call.person], dates[i], days[i], call)
      days = changed
      allowed.push(call)
    } else {
      expect send(clients[call.person], dates[i], days[i], call) fails e
        and e.kind is :forbidden | :invalid
    }

    viewer = rng.below(5)
    expect_same_figures(clients[viewer], days)
    expect_same_lists(clients[viewer], viewer, days)
  }

  allowed
}

test "the server allows, refuses and shows what a plain model does" with scenarios {
  set_time_limit(2m)
  var rng = random.new(each(1..=12))
  play(() => { _ = compare_with_model(wide_gaps, edit rng) })
}

test "it follows the model too as tolerances are set, and days are closed and reopened"
    with scenarios {
  set_time_limit(2m)
  var closings = 0
  for seed in 1..=12 {
    var rng = random.new(seed)
    play(() => {
      closings += compare_with_model(narrow_gaps, edit rng).count(it => it.move is :close)
    })
  }

  // Otherwise the runs would say little about closed days.
  expect closings >= 12
}

test "and as explanations are accepted in batches" with scenarios {
  set_time_limit(2m)
  var allowed = List<Call>()
  for seed in 1..=8 {
    var rng = random.new(seed)
    play(() => { allowed += compare_with_model(backlog, edit rng) })
  }

  // Otherwise the runs would say little about batches that span both days.
  expect allowed.count(call => Set.of(call.batch.map(it => it.0)).size == 2) >= 8
}
