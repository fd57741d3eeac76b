// Who may do what. Queries and mutations ask these functions, and don't test the user themselves.
// Everyone who is signed in may read everything about the pipeline.
import calls
import time { Date }
import server/backend { Staff, Tx, User }
import server/members
import ./explanation { Explanation }
import ./ledger { Ledger }
import ./roles { Role }
import ./stage { Stage, StageId }
import ./state { State }
import ./tally { Step }

// ## The pipeline

pub fn may_change_pipeline(rank: Int) -> Bool { rank >= Role.admin.rank() }

pub fn check_may_change_pipeline(tx: Tx) {
  if not may_change_pipeline(tx.role) {
    fail calls.forbidden("Only an admin can change the pipeline or its teams.")
  }
}

// A day that still follows the pipeline is refused, since saving it would pass for its first count.
pub fn ledger_to_restage(db: State, tx: Tx, day: Date) -> Ledger {
  ledger = db.ledger_for(day)
  if ledger.tally.stages == db.pipeline { return db.started_ledger(day) }
  check_has_begun(day, tx.now)
  ledger
}

// ## Tolerances

pub fn may_set_tolerance(rank: Int) -> Bool { rank >= Role.admin.rank() }

pub fn check_may_set_tolerance(tx: Tx) {
  if not may_set_tolerance(tx.role) { fail calls.forbidden("Only an admin can set a tolerance.") }
}

// ## Closing

pub fn may_close_days(rank: Int) -> Bool { rank >= Role.lead.rank() }

pub fn check_may_close_days(tx: Tx) {
  if not may_close_days(tx.role) {
    fail calls.forbidden("Only a lead or an admin can close or reopen a day.")
  }
}

// ## Accounts

pub fn may_manage_accounts(rank: Int) -> Bool { rank >= Role.admin.rank() }

// It takes a Permission to invite someone, or to change or remove their account. A claim in
// main.stet makes this the only source of one.
pub fn account_permission(staff: Staff, tx: Tx) -> members.Permission {
  claim succeeds == (tx.role >= Role.admin.rank())

  if not may_manage_accounts(tx.role) {
    fail calls.forbidden("Only an admin can invite someone or change their account.")
  }

  members.as_staff(staff)
}

// ## Counts

pub fn may_count(user_id: Str, for_stage: Stage) -> Bool { for_stage.member_ids.has(user_id) }

pub fn check_has_begun(day: Date, now: Moment) {
  if day > time.date(now) {
    fail calls.invalid("That day hasn't begun yet. Days run on UTC.")
  }
}

// Returns a day's ledger, if the caller may enter this stage's counts in it.
pub fn ledger_to_count(db: State, tx: Tx, day: Date, stage_id: StageId) -> Ledger {
  saved = db.stage(stage_id)
  if not may_count(tx.user_id, saved) {
    fail calls.forbidden("Only {saved.team} can enter {saved.name}'s counts.")
  }

  check_has_begun(day, tx.now)
  ledger = db.ledger_for(day)
  if not ledger.tally.stages.has(stage_id) {
    fail calls.invalid("{saved.name} isn't in the pipeline on that day.")
  }

  ledger
}

// ## Explanations
// Anyone may explain any gap.

// To reword includes withdrawing, and to decide is to accept or reject.
pub type Action = reword | decide | reopen

// The first row that matches wins.
table refusal(action: Action, is_author: Bool, is_lead: Bool) -> Str? {
  :reword            | true  | _     => none
  :reword            | false | _     => "Only its author can change an explanation."
  :decide or :reopen | _     | false => "Only a lead can review an explanation."
  :decide            | true  | true  => "Another lead has to review your own explanation."
  :decide or :reopen | _     | true  => none
}

fn refusal_for(user_id: Str, rank: Int, action: Action, one: Explanation) -> Str? {
  refusal(action, is_author: one.author_id == user_id, is_lead: rank >= Role.lead.rank())
}

// The screens ask this, so that they offer only what the server would allow.
pub fn may(user: User, action: Action, one: Explanation) -> Bool {
  refusal_for(user.id, user.role, action, one) is none
}

pub fn check_may(tx: Tx, action: Action, one: Explanation) {
  if refusal_for(tx.user_id, tx.role, action, one) is some(reason) { fail calls.forbidden(reason) }
}

// Returns a day's ledger, if the caller may do `action` to the explanation with this number.
pub fn ledger_to(db: State, tx: Tx, action: Action, day: Date, number: Int) -> Ledger {
  ledger = db.started_ledger(day)
  check_may(tx, action, ledger.explanation(number))
  ledger
}
