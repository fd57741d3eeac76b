// Who may do what. Queries and mutations ask these functions, and don't test the user themselves.
// Everyone who is signed in may read everything about the pipeline.
import calls
import ./stage { Stage, StageId }
import ./state { State }

pub fn stage(db: State, id: StageId) -> Stage {
  db.stages.get(id) else fail calls.not_found("There's no such stage.")
}
