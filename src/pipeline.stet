// The stages that requests pass through, and who is on each one's team.
import calls { Edit }
import time { Date }
import unicode
import server/backend { Tx, User }
import ./access
import ./account
import ./history
import ./stage { Stage, StageId, Title }
import ./state { database, OldPipeline, State }

pub data StageDetails { name: Title, team: Title, member_ids: List<Text> = [] }
pub data ListedStage { key id: StageId, details: StageDetails, members: List<Colleague> }

// Only an admin is sent the address, to tell people apart when they pick a team.
pub data Colleague { key id: Text, name: Text, email: Text?, is_disabled: Bool }

pub data Pipeline {
  stages: List<ListedStage>,
  retired: List<ListedStage>,
  colleagues: List<Colleague>,
  may_change: Bool,
}

// A query that takes the State can't read the accounts too.
export query current(user: User) -> Pipeline {
  db = database.state()
  retired_ids = db.stages.all().keys().filter(id => not db.pipeline.has(id))
  Pipeline {
    stages: db.pipeline.map(id => listed(db, user, id)),
    retired: retired_ids.map(id => listed(db, user, id)),
    colleagues: db.names.all().keys().map(id => colleague(db, user, id)),
    may_change: access.may_change_pipeline(user.role),
  }
}

fn listed(db: State, user: User, id: StageId) -> ListedStage {
  details = details_of(db, db.stage(id))
  members = details.member_ids.map(member_id => colleague(db, user, member_id))
  ListedStage { id, details, members }
}

fn colleague(db: State, user: User, id: Str) -> Colleague {
  member = database.members().get(id)
  Colleague {
    id,
    name: account.name_of(db, id),
    email: if access.may_change_pipeline(user.role) { member?.name } else { none },
    is_disabled: member?.disabled == true,
  }
}

// This leaves out anyone whose invitation has been withdrawn since they were put on the team.
fn details_of(db: State, saved: Stage) -> StageDetails {
  member_ids = saved.member_ids.filter(id => db.names.has(id))
  StageDetails { name: saved.name, team: saved.team, member_ids }
}

// Adds a stage at the end of the pipeline.
export mutation add_stage(edit db: State, edit tx: Tx, details: StageDetails) {
  access.check_may_change_pipeline(tx)
  append_stages(edit db, edit tx, [details])
}

const typical_stages = [
  StageDetails { name: "Arrival", team: "Edge" },
  StageDetails { name: "Filtering", team: "Traffic Quality" },
  StageDetails { name: "Auction", team: "Marketplace" },
  StageDetails { name: "Delivery", team: "Ad Serving" },
  StageDetails { name: "Billing", team: "Revenue Systems" },
]

export mutation add_typical_stages(edit db: State, edit tx: Tx) {
  access.check_may_change_pipeline(tx)
  if db.stages.size() > 0 { fail calls.invalid("The pipeline has already been started.") }
  append_stages(edit db, edit tx, typical_stages)
}

// Stages are retired and never removed, so the next number is always free.
fn append_stages(edit db: State, edit tx: Tx, added: [StageDetails]) {
  var order = copy db.pipeline
  for details in added {
    id = db.stages.size() + 1
    save_stage(edit db, id, details)
    order.push(id)
  }

  set_pipeline(edit db, edit tx, order)
}

export mutation update_stage(
  edit db: State,
  edit tx: Tx,
  id: StageId,
  change: Edit<StageDetails>,
) -> StageDetails {
  access.check_may_change_pipeline(tx)
  save_stage(edit db, id, change.over(details_of(db, db.stage(id))))
  details_of(db, db.stage(id))
}

fn save_stage(edit db: State, id: StageId, details: StageDetails) {
  StageDetails { name, team, member_ids } = details
  if is_name_taken(db, name, by_other_than: id) {
    fail calls.invalid("Another stage, which may be retired, has that name.", field: "name")
  }

  if not member_ids.all(member_id => db.names.has(member_id)) {
    fail calls.invalid("Someone on that team no longer has an account.")
  }

  db.stages.put(id, Stage { name, team, member_ids: without_repeats(member_ids) })
}

fn is_name_taken(db: State, name: Str, by_other_than: StageId) -> Bool {
  db.stages.all().to_list().any(((id, other)) => {
    id != by_other_than and unicode.name_key(other.name) == unicode.name_key(name)
  })
}

fn without_repeats(ids: [Text]) -> List<Text> {
  var distinct = List<Text>()
  for id in Set.of(ids) { distinct.push(id) }
  distinct
}

// Puts a stage just before another, or last.
export mutation move_stage(edit db: State, edit tx: Tx, id: StageId, before: StageId?) {
  access.check_may_change_pipeline(tx)
  var order = copy db.pipeline
  _ = order.remove(position_of(order, id))
  position = if before is some(next) { position_of(order, next) } else { order.size }
  order.insert(position, id)
  set_pipeline(edit db, edit tx, order)
}

fn position_of(order: [StageId], id: StageId) -> Size {
  order.find(id) else fail calls.invalid("That stage is no longer in the pipeline.")
}

// Takes a stage out of the pipeline, or puts it back at the end.
export mutation set_retired(edit db: State, edit tx: Tx, id: StageId, is_retired: Bool) {
  access.check_may_change_pipeline(tx)
  _ = db.stage(id)
  if is_retired {
    set_pipeline(edit db, edit tx, db.pipeline.filter(other => other != id))
  } else if not db.pipeline.has(id) {
    set_pipeline(edit db, edit tx, db.pipeline + [id])
  }
}

// The days from the first ever counted up to yesterday keep their stages, and any other day with no
// counts takes these.
fn set_pipeline(edit db: State, edit tx: Tx, take stages: List<StageId>) {
  if stages == db.pipeline { return }
  today = time.date(tx.now)
  if db.first_day_ever_counted() is some(first_day) {
    db.old_pipelines.push(OldPipeline { stages: db.pipeline, first_day, replaced_on: today })
  }

  db.pipeline = stages
  restage_if_cleared(edit db, edit tx, today)
}

// A day whose counts have all been cleared is still saved, so it doesn't follow the pipeline by
// itself. It stays as it is if an explanation would lose its gap.
fn restage_if_cleared(edit db: State, edit tx: Tx, day: Date) {
  var ledger = db.days.get(day) else return
  if ledger.tally.has_count() { return }
  ledger.set_stages(db.pipeline) catch _ { return }
  history.save_day(edit db, edit tx, day, ledger)
}
