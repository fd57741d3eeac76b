// Who may do what. Queries and mutations ask these functions, and don't test the user themselves.
// Everyone who is signed in may read everything about the pipeline.
import calls
import server/backend { Tx }
import ./roles { Role }
import ./stage { Stage, StageId }
import ./state { State }

pub fn stage(db: State, id: StageId) -> Stage {
  db.stages.get(id) else fail calls.not_found("There's no such stage.")
}

pub fn may_change_pipeline(rank: Int) -> Bool { rank >= Role.admin.rank() }

pub fn check_may_change_pipeline(tx: Tx) {
  if not may_change_pipeline(tx.role) {
    fail calls.forbidden("Only an admin can change the pipeline or its teams.")
  }
}
