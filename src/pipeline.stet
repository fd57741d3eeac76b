// The stages that requests pass through, and who is on each one's team.
import server/backend { User }
import ./access
import ./account
import ./stage { StageId, Title }
import ./state { State }

pub data ListedStage { key id: StageId, name: Title, team: Title, members: List<Text> }

export query stages(_: User, db: State) -> List<ListedStage> {
  db.pipeline.map(id => {
    saved = access.stage(db, id)
    members = saved.member_ids.map(member_id => account.name_of(db, member_id))
    ListedStage { id, name: saved.name, team: saved.team, members }
  })
}
