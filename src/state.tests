// These tests break each rule in `State.rules` on purpose. The mutations never do, so nothing else
// would notice if a rule were weakened or removed.
import ./explanation { Explanation, Stamp }
import ./history_entry { Recount }
import ./ledger { duplicates, forged }
import ./tally { Counts, Tally, inside }

// The rules are run on this day.
const first_day = Date { year: 1970, month: 1, day: 1 }

// Ann's team runs Arrival, and Bo's runs Billing. Bo has explained Arrival's gap twice, and the
// second was accepted.
fn sample_state() -> State {
  var sample = State { pipeline: [1, 2] }
  sample.stages.insert(1, Stage { name: "Arrival", team: "Edge", member_ids: ["ann"] })
  sample.stages.insert(2, Stage { name: "Billing", team: "Finance", member_ids: ["bo"] })
  var ledger = Ledger([1, 2])
  ledger.set_counts(1, Counts { received: 100, sent: 90 }, by("ann"))
  ledger.propose(inside(1), duplicates(4), by("bo"))
  ledger.propose(inside(1), duplicates(3), by("bo"))
  ledger.accept(1, by("lena"))
  sample.days.insert(first_day, ledger)
  sample.history.insert((first_day, "1"), entry_by("ann"))
  sample
}

fn by(user_id: Str) -> Stamp { Stamp { user_id, at: Moment.epoch() } }

fn entry_by(user_id: Str) -> Entry {
  Entry {
    stamp: by(user_id),
    change: :counted(Recount { stage: 1, was: Counts {}, now: Counts {} }),
  }
}

// Changes a day, and adds to its history so that only the rule under test can object.
fn change_day(edit current: State, user_id: Str, day: Date = first_day, change: fn(edit Ledger)) {
  current.history.put((day, "2"), entry_by(user_id))
  var ledger = current.ledger_for(day)
  change(edit ledger)
  current.days.put(day, ledger)
}

// Returns whether the rules let this person make the edit.
fn is_allowed(user_id: Str, role: Role, make_edit: fn(edit State)) -> Bool {
  before = sample_state()
  var after = copy before, tx = saved_state.fake_tx(user_id, Moment.epoch(), role.rank())
  make_edit(edit after)
  saved_state.run_rules(before, after, edit tx)
  tx.broken_rule is none
}

test "only a lead or an admin can set someone else's name" {
  expect is_allowed("ann", :engineer, current => current.names.put("ann", "Ann"))
  expect not is_allowed("bo", :engineer, current => current.names.put("ann", "Ann"))
  expect is_allowed("bo", :lead, current => current.names.put("ann", "Ann"))
}

test "only an admin can change the pipeline or its teams" {
  role = each(Role.engineer, Role.lead, Role.admin)
  taken_over = Stage { name: "Arrival", team: "Edge", member_ids: ["bo"] }
  expect is_allowed("bo", role, current => current.stages.put(1, taken_over)) == (role is :admin)
  expect is_allowed("bo", role, current => current.pipeline.reverse()) == (role is :admin)
  expect may_change("bo", role, it => it.set_stages([2, 1])) == (role is :admin)
}

test "every count and explanation has a place in its day's stages" {
  expect not may_change("bo", :admin, it => {
    it = forged(Tally { ..it.tally, stages: [2] }, it.explanations)
  })

  expect not may_forge("bo", :admin, all => all.push(Explanation { ..all[0], place: inside(9) }))
}

fn may_count(user_id: Str, role: Role, stage: StageId, day: Date = first_day) -> Bool {
  is_allowed(user_id, role, current => {
    change_day(
      edit current,
      user_id,
      day: day,
      it => it.set_counts(stage, Counts { sent: 5 }, by(user_id)),
    )
  })
}

test "only a stage's team can change its counts" {
  expect may_count("ann", :engineer, 1) and may_count("bo", :engineer, 2)
  expect not may_count("bo", each(Role.engineer, Role.admin), 1)
  expect not may_count("ann", :engineer, 2)
  expect not is_allowed("bo", :admin, current => {
    change_day(edit current, "bo", _ => {})
    current.days.remove(first_day)
  })

  expect not is_allowed("bo", :admin, current => change_day(edit current, "bo", it => {
    it = Ledger([1, 2])
  }))
}

test "a day that hasn't begun has no counts" {
  expect may_count("ann", :engineer, 1, day: Date { year: 1969, month: 12, day: 31 })
  expect not may_count("ann", :engineer, 1, day: Date { year: 1970, month: 1, day: 2 })
}

fn may_change(user_id: Str, role: Role, change: fn(edit Ledger)) -> Bool {
  is_allowed(user_id, role, current => change_day(edit current, user_id, change))
}

// Edits the explanations directly, as no method of Ledger would.
fn may_forge(user_id: Str, role: Role, change: fn(edit List<Explanation>)) -> Bool {
  may_change(user_id, role, ledger => {
    var explanations = copy ledger.explanations
    change(edit explanations)
    ledger = forged(ledger.tally, explanations)
  })
}

test "no explanation stays accepted when its gap changes" {
  recount = Counts { received: 101, sent: 90 }
  expect may_change("ann", :engineer, it => it.set_counts(1, recount, by("ann")))
  expect not may_change("ann", :engineer, it => {
    it = forged(Tally { stages: [1, 2], counts: Map.of([1], id => (id, recount)) }, it.explanations)
  })
}

test "only its author can word an explanation, until it's accepted" {
  expect may_change("bo", :engineer, it => it.revise(0, duplicates(5), by("bo")))
  expect not may_change("lena", :admin, it => it.revise(0, duplicates(5), by("lena")))
  expect not may_change("lena", :admin, it => it.withdraw(0, by("lena")))
  expect not may_change("ann", :engineer, it => it.propose(inside(1), duplicates(1), by("bo")))
  expect not may_forge("lena", :lead, all => { all[1].details = duplicates(9) })
  expect not may_forge("bo", :engineer, all => { all[1].status = :withdrawn })
  expect not may_forge("ann", :engineer, all => { all[0].author_id = "ann" })
  expect not may_forge("bo", :admin, all => all.truncate(1))
}

test "only a lead decides on an explanation, and never their own" {
  (user_id, role) = each(("lena", Role.lead), ("ann", Role.engineer), ("bo", Role.admin))
  expect may_change(user_id, role, it => it.accept(0, by(user_id))) == (user_id == "lena")
  expect may_change(user_id, role, it => it.reject(0, "No.", by(user_id))) == (user_id == "lena")
  expect may_change(user_id, role, it => it.reopen(1, by(user_id))) == (user_id != "ann")
  expect not may_change(user_id, role, it => it.accept(0, by("someone else")))
}

test "every change to a day is in its history" {
  expect not is_allowed("bo", :engineer, current => {
    change_day(edit current, "bo", it => it.withdraw(0, by("bo")))
    current.history.remove((first_day, "2"))
  })
}

test "the history is only added to, in the caller's name" {
  expect is_allowed("bo", :admin, current => current.history.put((first_day, "2"), entry_by("bo")))
  expect not is_allowed(
    "bo",
    :admin,
    current => current.history.put((first_day, "2"), entry_by("ann")),
  )
  expect not is_allowed(
    "bo",
    :admin,
    current => current.history.put((first_day, "1"), entry_by("bo")),
  )
  expect not is_allowed("ann", :admin, current => current.history.remove((first_day, "1")))
}
