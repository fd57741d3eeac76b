// The rules that are only checked at run time, on every change, and aren't proved. They're written
// apart from the mutations, so that one slip can't fool both.
import time
import server/saved_state { Checks, Tx }
import ./ledger { Ledger }
import ./roles { Role }
import ./stage { StageId }
import ./state { State }
import ./tally { Counts, is_step }

pub fn only_admins_name_others(before: State, after: State, edit tx: Tx) {
  is_own = after.names.all_changes(before.names, (member_id, _, _) => member_id == tx.user_id)
  holds = is_own or tx.role >= Role.admin.rank()
  tx.guard_rule("only an admin can set someone else's name", holds)
}

// Accounts aren't part of the State, so this can't look at just those that changed.
pub fn senders_are_still_admins(after: State, edit tx: Tx) {
  holds = after.inviters.all().values().all(id => {
    tx.members.get(id) is some(sender) and sender.role >= Role.admin.rank() and not sender.disabled
  })

  tx.guard_rule("an open invitation's sender is an admin who can sign in", holds)
}

// Nothing is ever removed from the log, so one account could otherwise add more than the screens
// can load.
const daily_allowance = 2_000

// The change that goes over is allowed, so that a count is saved whatever it reopens.
pub fn history_is_within_allowance(before: State, after: State, edit tx: Tx) {
  used = before.history.sum_by(it => it.allowance_used, (tx.user_id, time.date(tx.now)))
  tx.guard_rule(
    "nobody adds to the history once their daily allowance is used",
    used < daily_allowance or after.history.size() == before.history.size(),
    message: "You've made as many changes as anyone may in one day. You can go on at midnight UTC.",
  )
}

// ## Invariants, which a start checks too

pub fn everything_has_a_place(before: State, after: State, edit checks: Checks) {
  holds = after.days.all_new_values(before.days, it => it, has_place_for_everything)
  checks.guard_rule("no saved count or explanation is out of place", holds)
}

// A withdrawn explanation needs none.
pub fn has_place_for_everything(ledger: Ledger) -> Bool {
  ledger.explanations.all(
    one => one.status is :withdrawn or is_step(ledger.tally.stages, one.place)
  )
    and ledger.tally.counts.all(
      (stage, counts) => ledger.tally.stages.has(stage) or counts == Counts {}
    )
}

pub fn no_stage_comes_twice(before: State, after: State, edit checks: Checks) {
  holds = has_no_repeats(after.pipeline)
    and after.old_pipelines.all(it => has_no_repeats(it.stages))
    and after.days.all_new_values(before.days, it => it.tally.stages, it => has_no_repeats(it))
  checks.guard_rule("no stage is in the pipeline twice, now or on any day", holds)
}

pub fn has_no_repeats(stages: [StageId]) -> Bool {
  every i, stage in stages {
    every j in 0..i { stages[j] != stage }
  }
}
