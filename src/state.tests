// These tests break each rule in `State.rules` on purpose. The mutations never do, so nothing else
// would notice if a rule were weakened or removed. Rules overlap, so each test names the one that
// has to object.
import ./explanation { Explanation, Stamp, Status }
import ./helpers/values { duplicates, everywhere }
import ./history_entry { Recount }
import ./ledger { forged }
import ./tally { Counts, Tally, between, inside }

// The rules are run on this day.
const today = Date { year: 1970, month: 1, day: 1 }

// Ann's team runs Arrival, and Bo's runs Billing. Bo has explained Arrival's gap twice, and the
// second was accepted.
fn sample_state() -> State {
  var sample = State { pipeline: [1, 2] }
  sample.stages.insert(1, Stage { name: "Arrival", team: "Edge", member_ids: ["ann"] })
  sample.stages.insert(2, Stage { name: "Billing", team: "Finance", member_ids: ["bo"] })
  var ledger = Ledger([1, 2])
  ledger.set_counts(1, Counts { received: 100, sent: 90 }, by("ann"))
  ledger.propose(inside(1), duplicates(4), by("bo"))
  ledger.propose(inside(1), duplicates(3), by("bo"))
  ledger.accept(1, by("lena"))
  sample.days.insert(today, ledger)
  sample.history.insert((today, "1"), entry_by("ann"))
  sample
}

fn by(user_id: Str) -> Stamp { Stamp { user_id, at: Moment.epoch() } }

fn kept(stages: List<StageId>) -> OldPipeline {
  OldPipeline { stages, first_day: today, replaced_on: today }
}

fn entry_by(user_id: Str) -> Entry {
  Entry {
    stamp: by(user_id),
    change: :counted(Recount { stage: 1, was: Counts {}, now: Counts {} }),
  }
}

// Changes a day, and adds to its history so that only the rule under test can object.
fn change_day(edit current: State, user_id: Str, day: Date = today, change: fn(edit Ledger)) {
  current.history.put((day, "2"), entry_by(user_id))
  var ledger = current.ledger_for(day)
  change(edit ledger)
  current.days.put(day, ledger)
}

const allowed = "allowed"

// Returns the first rule that this person's edit breaks, or else `allowed`.
fn verdict(
  user_id: Str,
  role: Role,
  before: State = sample_state(),
  make_edit: fn(edit State),
) -> Text {
  var after = copy before, tx = saved_state.fake_tx(user_id, Moment.epoch(), role.rank())
  make_edit(edit after)
  saved_state.run_rules(before, after, edit tx)
  if tx.broken_rule is some(broken) { "{broken.text()}" } else { allowed }
}

fn on_change(user_id: Str, role: Role, change: fn(edit Ledger)) -> Text {
  verdict(user_id, role, current => change_day(edit current, user_id, change))
}

// Edits the explanations directly, as no method of Ledger would.
fn forge(edit ledger: Ledger, change: fn(edit List<Explanation>)) {
  var explanations = copy ledger.explanations
  change(edit explanations)
  ledger = forged(ledger.tally, explanations)
}

fn on_forgery(user_id: Str, role: Role, change: fn(edit List<Explanation>)) -> Text {
  on_change(user_id, role, ledger => forge(edit ledger, change))
}

fn on_count(user_id: Str, role: Role, stage: StageId, day: Date = today) -> Text {
  verdict(user_id, role, current => {
    change_day(
      edit current,
      user_id,
      day: day,
      it => it.set_counts(stage, Counts { sent: 5 }, by(user_id)),
    )
  })
}

test "only an admin can set someone else's name" {
  rule = "only an admin can set someone else's name"
  expect verdict("ann", :engineer, current => current.names.put("ann", "Ann")) == allowed
  expect verdict("bo", :engineer, current => current.names.put("ann", "Ann")) == rule
  expect verdict("bo", :lead, current => current.names.put("ann", "Ann")) == rule
  expect verdict("bo", :admin, current => current.names.put("ann", "Ann")) == allowed
}

test "no account is given another's name, though two that already share one go on working" {
  var before = sample_state()
  for id in ["ann", "bo"] { before.names.insert(id, "Zoë") }
  same_name = each("Zoë", "ZOË", " zoë ", "Zoe\u{308}")
  expect verdict("cy", :admin, before: before, current => current.names.put("di", same_name))
    == "no account is given another's name"
  expect verdict("cy", :admin, before: before, current => current.names.put("di", "Zoe")) == allowed
  expect allowed == verdict("bo", :engineer, before: before, current => {
    change_day(edit current, "bo", it => it.withdraw(0, by("bo")))
  })
}

test "an invitation is in its sender's name" {
  expect verdict("bo", :admin, current => current.inviters.put("eve", "ann"))
    == "an invitation is in its sender's name"
}

// Nobody has an account in these tests.
test "an open invitation's sender is an admin who can sign in" {
  var before = sample_state()
  before.inviters.insert("eve", "ann")
  expect verdict("bo", :admin, before: before, _ => {})
    == "an open invitation's sender is an admin who can sign in"
  expect verdict("bo", :admin, before: before, current => current.inviters.remove("eve")) == allowed
}

test "only an admin can change the pipeline or its teams" {
  role = each(Role.engineer, Role.lead, Role.admin)
  expected = if role is :admin {
    allowed
  } else {
    "only an admin can change the pipeline or its teams"
  }

  taken_over = Stage { name: "Arrival", team: "Edge", member_ids: ["bo"] }
  expect verdict("bo", role, current => current.stages.put(1, taken_over)) == expected
  expect verdict("bo", role, current => current.pipeline.reverse()) == expected
  expect verdict("bo", role, current => current.old_pipelines.push(kept([2]))) == expected
  expect on_change("bo", role, it => it.set_stages([2, 1])) == expected
}

test "every count and explanation has a place in its day's stages" {
  rule = "every count and explanation has a place in its day's stages"
  expect rule == on_change("bo", :admin, it => {
    it = forged(Tally { ..it.tally, stages: [2] }, it.explanations)
  })

  expect on_count("ann", :engineer, 9) == rule
  expect on_forgery("bo", :admin, all => all.push(Explanation { ..all[0], place: inside(9) }))
    == rule
}

test "only a withdrawn explanation may lose its place" {
  var before = sample_state()
  status = each(Status.all)
  _ = before.days.update(today, it => {
    it.set_counts(2, Counts { received: 80 }, by("bo"))
    it.propose(between(1, 2), duplicates(1), by("bo"))
    forge(edit it, all => { all[2].status = status })
  })

  reordered = verdict("bo", :admin, before: before, current => {
    change_day(edit current, "bo", it => {
      it = forged(Tally { ..it.tally, stages: [2, 1] }, it.explanations)
    })
  })

  rule = "every count and explanation has a place in its day's stages"
  expect reordered == if status is :withdrawn { allowed } else { rule }
}

test "a day that was saved with something out of place can't stay so" {
  var before = sample_state()
  _ = before.days.update(today, it => {
    it = forged(Tally { ..it.tally, stages: [2] }, it.explanations)
  })

  expect "no saved count or explanation is out of place"
    == verdict("bo", :engineer, before: before, current => {
      change_day(edit current, "bo", it => it.withdraw(0, by("bo")))
    })
}

test "a stage is never deleted" {
  expect verdict("bo", :admin, current => current.stages.remove(2)) == "a stage is never deleted"
}

test "no stage is in the pipeline twice, now or on any day" {
  rule = "no stage is in the pipeline twice, now or on any day"
  expect verdict("bo", :admin, current => current.pipeline.push(1)) == rule
  expect verdict("bo", :admin, current => current.old_pipelines.push(kept([1, 1]))) == rule
  expect on_change("bo", :admin, it => it.set_stages([1, 2, 1])) == rule
}

fn setting_by(user_id: Str) -> Setting {
  Setting { place: inside(1), tolerance: 10, start: today, stamp: by(user_id) }
}

test "only an admin sets a tolerance" {
  role = each(Role.all)
  expect verdict("bo", role, current => current.settings.put(1, setting_by("bo")))
    == if role is :admin { allowed } else { "only an admin sets a tolerance" }
}

test "the settings are only added to, with the caller and the time" {
  rule = "the settings are only added to, with the caller and the time"
  var before = sample_state()
  before.settings.insert(1, setting_by("cy"))
  postdated = Setting {
    ..setting_by("bo"),
    stamp: Stamp { user_id: "bo", at: Moment.epoch() + 24h },
  }

  expect verdict("bo", :admin, before: before, it => it.settings.put(2, setting_by("bo")))
    == allowed
  expect verdict("bo", :admin, before: before, it => it.settings.put(2, setting_by("cy"))) == rule
  expect verdict("bo", :admin, before: before, it => it.settings.put(2, postdated)) == rule
  expect verdict("bo", :admin, before: before, it => it.settings.put(1, setting_by("bo"))) == rule
  expect verdict("bo", :admin, before: before, it => it.settings.remove(1)) == rule
}

const ended_day = Date { year: 1969, month: 12, day: 31 }

// On that day Arrival lost a tenth, which its tolerance allows.
fn ready_state() -> State {
  var ready = sample_state(), ledger = Ledger([1])
  ledger.set_counts(1, Counts { received: 100, sent: 90 }, by("ann"))
  ready.days.insert(ended_day, ledger)
  ready.settings.insert(1, Setting { ..setting_by("cy"), start: ended_day })
  ready
}

fn close(edit ledger: Ledger, user_id: Str) {
  ledger.close(ended_day, everywhere(ledger, 10), by(user_id))
}

fn closed_state() -> State {
  var closed = ready_state()
  _ = closed.days.update(ended_day, it => close(edit it, "lena"))
  closed
}

fn on_ended_day(before: State, role: Role, change: fn(edit Ledger)) -> Text {
  verdict("ann", role, before: before, it => change_day(edit it, "ann", day: ended_day, change))
}

test "a closed day doesn't change until it's reopened" {
  rule = "a closed day doesn't change until it's reopened"
  is_closed_again = each(true, false)
  move = each(0..3)
  expect rule == on_ended_day(closed_state(), :admin, it => {
    it.reopen("Why.")
    match move {
      0 => it.set_counts(1, Counts { received: 100, sent: 91 }, by("ann"))
      1 => {
        it.propose(inside(1), duplicates(1), by("ann"))
        it.withdraw(0, by("ann"))
      }
      _ if is_closed_again => {}
      else => it.set_stages([1, 2])
    }

    if is_closed_again {
      close(edit it, if move == 2 { "ann" } else { "lena" })
    }
  })

  expect on_ended_day(closed_state(), :admin, it => { it = forged(it.tally, []) }) == rule
  expect rule == on_ended_day(ready_state(), :admin, it => {
    it.set_counts(1, Counts { received: 100, sent: 91 }, by("ann"))
    close(edit it, "ann")
  })
}

test "only a lead or an admin closes or reopens a day" {
  role = each(Role.all)
  expected = if role is :engineer {
    "only a lead or an admin closes or reopens a day"
  } else {
    allowed
  }

  expect on_ended_day(ready_state(), role, it => close(edit it, "ann")) == expected
  expect on_ended_day(closed_state(), role, it => it.reopen("Why.")) == expected
}

test "a day is closed once it has ended, by the caller, with the tolerances that it had" {
  rule = "a day is closed once it has ended, by the caller, with the tolerances that it had"
  expect on_ended_day(ready_state(), :lead, it => close(edit it, "lena")) == rule

  var stricter = ready_state()
  stricter.settings.insert(2, Setting { ..setting_by("cy"), tolerance: 0, start: ended_day })
  expect on_ended_day(stricter, :lead, it => close(edit it, "ann")) == rule

  var unended = ready_state()
  unended.days.put(today, unended.ledger_for(ended_day))
  expect rule == verdict("ann", :lead, before: unended, current => {
    change_day(edit current, "ann", it => close(edit it, "ann"))
  })
}

test "only a stage's team can change its counts" {
  rule = "only a stage's team can change its counts"
  expect on_count("ann", :engineer, 1) == allowed and on_count("bo", :engineer, 2) == allowed
  expect on_count("bo", each(Role.engineer, Role.admin), 1) == rule
  expect on_count("ann", :engineer, 2) == rule
  expect on_change("bo", :admin, it => { it = Ledger([1, 2]) }) == rule
}

test "a day is never removed" {
  expect allowed != verdict("bo", :admin, current => {
    change_day(edit current, "bo", _ => {})
    current.days.remove(today)
  })
}

test "a day that hasn't begun has no counts" {
  expect on_count("ann", :engineer, 1, day: Date { year: 1969, month: 12, day: 31 }) == allowed
  expect on_count("ann", :engineer, 1, day: Date { year: 1970, month: 1, day: 2 })
    == "a day that hasn't begun has no counts"
}

test "no explanation stays accepted when its gap changes" {
  recount = Counts { received: 101, sent: 90 }
  expect on_change("ann", :engineer, it => it.set_counts(1, recount, by("ann"))) == allowed
  expect "no explanation stays accepted when its gap changes" == on_change("ann", :engineer, it => {
    it = forged(Tally { stages: [1, 2], counts: Map.of([1], id => (id, recount)) }, it.explanations)
  })
}

test "a new count reopens nothing on a gap that it leaves alone, even if a lead enters it" {
  same_gap = Counts { received: 110, sent: 100 }
  expect on_change("ann", :lead, it => it.set_counts(1, same_gap, by("ann"))) == allowed
  expect "a new count reopens nothing on a gap that it leaves alone"
    == on_change("ann", :lead, it => {
      it.set_counts(1, same_gap, by("ann"))
      it.reopen_explanation(1, by("ann"))
    })
}

test "only its author can word an explanation, until it's accepted" {
  rule = "only its author can word an explanation, until it's accepted"
  expect on_change("bo", :engineer, it => it.revise(0, duplicates(5), by("bo"))) == allowed
  expect on_change("lena", :admin, it => it.revise(0, duplicates(5), by("lena"))) == rule
  expect on_change("lena", :admin, it => it.withdraw(0, by("lena"))) == rule
  expect on_change("ann", :engineer, it => it.propose(inside(1), duplicates(1), by("bo"))) == rule
  expect on_forgery("lena", :lead, all => { all[1].details = duplicates(9) }) == rule
  expect on_forgery("bo", :engineer, all => { all[1].status = :withdrawn }) == rule
  expect on_forgery("ann", :engineer, all => { all[0].author_id = "ann" }) == rule
  expect on_forgery("bo", :admin, all => all.truncate(1)) == rule
}

test "only a lead decides on an explanation, and never their own" {
  rule = "only a lead decides on an explanation, and never their own"
  (user_id, role, deciding, reopening) = each(
    ("lena", Role.lead, allowed, allowed),
    ("ann", Role.engineer, rule, rule),
    ("bo", Role.admin, rule, allowed),
  )
  expect on_change(user_id, role, it => it.accept(0, by(user_id))) == deciding
  expect on_change(user_id, role, it => it.reject(0, "No.", by(user_id))) == deciding
  expect on_change(user_id, role, it => it.reopen_explanation(1, by(user_id))) == reopening
  expect on_change(user_id, role, it => it.accept(0, by("someone else"))) == rule
}

// The move is made by whoever has the right to give that status: its author, or else a lead.
fn is_move_allowed(from: Status, to: Status) -> Bool {
  var before = sample_state()
  _ = before.days.update(today, it => forge(edit it, all => { all[0].status = from }))
  user_id = if to is :waiting | :withdrawn { "bo" } else { "lena" }
  allowed == verdict(user_id, :lead, before: before, current => {
    change_day(edit current, user_id, it => {
      forge(edit it, all => { all[0] = all[0].moved_to(to, by(user_id), "Why.") })
    })
  })
}

fn next_statuses(from: Status) -> List<Status> {
  Status.all.filter(to => is_move_allowed(from, to))
}

test "a withdrawal is final, and only an explanation in review is accepted or rejected" {
  expect next_statuses(each(Status.waiting, Status.reopened))
    == [:waiting, :accepted, :rejected, :withdrawn]
  expect next_statuses(:accepted) == [:reopened]
  expect next_statuses(:rejected) == [:waiting, :withdrawn]
  expect next_statuses(:withdrawn).is_empty()
}

test "each change to an explanation is a new revision, by the caller" {
  rule = "each change to an explanation is a new revision, by the caller"
  expect on_forgery("bo", :engineer, all => { all[0].details = duplicates(5) }) == rule
  expect on_change("bo", :engineer, it => it.withdraw(0, by("ann"))) == rule
  expect on_change("lena", :lead, it => it.reopen_explanation(1, by("ann"))) == rule
}

fn on_claim(one: Explanation) -> Text { on_forgery("bo", :engineer, all => all.push(one)) }

test "an explanation claims no more than is left of a known gap" {
  rule = "an explanation claims no more than is left of a known gap"
  first = sample_state().ledger_for(today).explanation(0)
  expect on_claim(Explanation { ..first, details: duplicates(7) }) == allowed
  expect on_claim(Explanation { ..first, details: duplicates(8) }) == rule
  expect on_claim(Explanation { ..first, direction: :extra }) == rule
  expect on_claim(Explanation { ..first, place: inside(2) }) == rule
}

test "every change to a day is in its history" {
  expect "every change to a day is in its history" == verdict("bo", :engineer, current => {
    change_day(edit current, "bo", it => it.withdraw(0, by("bo")))
    current.history.remove((today, "2"))
  })
}

test "the history is only added to, with the caller and the time" {
  rule = "the history is only added to, with the caller and the time"
  old_key = (today, Text("1"))
  new_key = (today, Text("2"))
  expect verdict("bo", :admin, current => current.history.put(new_key, entry_by("bo"))) == allowed
  expect verdict("bo", :admin, current => current.history.put(new_key, entry_by("ann"))) == rule
  expect verdict("bo", :admin, current => current.history.put(old_key, entry_by("bo"))) == rule
  expect verdict("ann", :admin, current => current.history.remove(old_key)) == rule

  postdated = Entry { ..entry_by("bo"), stamp: Stamp { user_id: "bo", at: Moment.epoch() + 24h } }
  expect verdict("bo", :admin, current => current.history.put(new_key, postdated)) == rule
}

test "nobody adds to the history once their daily allowance is used" {
  var before = sample_state()
  for id in 0..2_000 {
    before.history.insert((today, "earlier {id}"), entry_by("bo"))
  }

  expect "You've made as many changes as anyone may in one day. You can go on at midnight UTC."
    == verdict("bo", :admin, before: before, current => {
      change_day(edit current, "bo", it => it.withdraw(0, by("bo")))
    })

  // An admin can still run the pipeline and its teams.
  expect verdict("bo", :admin, before: before, current => current.pipeline.reverse()) == allowed
}
