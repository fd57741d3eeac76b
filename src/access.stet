// Who may do what. Queries and mutations ask these functions, and don't test the user themselves.
// Everyone who is signed in may read everything about the pipeline.
import calls
import time { Date }
import server/backend { Tx }
import ./ledger { Ledger }
import ./roles { Role }
import ./stage { Stage, StageId }
import ./state { State }

pub fn stage(db: State, id: StageId) -> Stage {
  db.stages.get(id) else fail calls.not_found("There's no such stage.")
}

pub fn may_change_pipeline(rank: Int) -> Bool { rank >= Role.admin.rank() }

pub fn check_may_change_pipeline(tx: Tx) {
  if not may_change_pipeline(tx.role) {
    fail calls.forbidden("Only an admin can change the pipeline or its teams.")
  }
}

// ## Counts

pub fn may_count(user_id: Str, for_stage: Stage) -> Bool { for_stage.member_ids.has(user_id) }

pub fn check_has_begun(day: Date, now: Moment) {
  if day > time.date(now) {
    fail calls.invalid("That day hasn't begun yet. Days run on UTC.")
  }
}

// Returns a day's ledger, if the caller may enter this stage's counts in it.
pub fn ledger_to_count(db: State, tx: Tx, day: Date, stage_id: StageId) -> Ledger {
  saved = stage(db, stage_id)
  if not may_count(tx.user_id, saved) {
    fail calls.forbidden("Only {saved.team} can enter {saved.name}'s counts.")
  }

  check_has_begun(day, tx.now)
  ledger = db.ledger_for(day)
  if not ledger.tally.stages.has(stage_id) {
    fail calls.invalid("{saved.name} isn't in the pipeline on that day.")
  }

  ledger
}
