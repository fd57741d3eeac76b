// What each team received and sent on a day.
import calls { Edit }
import time { Date }
import server/backend { Now, Tx, User }
import ./access
import ./figures
import ./history
import ./period { Period }
import ./stage { StageId }
import ./state { State }
import ./tally { Counts, Tally, inside }

export mutation save(
  edit db: State,
  edit tx: Tx,
  day: Date,
  stage_id: StageId,
  change: Edit<Counts>,
) -> Counts {
  claim if succeeds { db.ledger_for(day).tally.counts_of(stage_id) == result }

  var ledger = access.ledger_to_count(db, tx, day, stage_id)
  saved = ledger.tally.counts_of(stage_id)
  counts = change.over(saved)
  if counts != saved {
    ledger.set_counts(stage_id, counts, history.stamp(tx))
    history.save_day(edit db, edit tx, day, ledger)
  }

  counts
}

// `reopened` is how many of the gap's explanations would no longer be accepted.
pub data GapChange { key title: Text, was: Int?, now: Int?, reopened: Int }

// Says which gaps would change if these counts were saved.
export query preview(
  _: User,
  db: State,
  day: Date,
  stage_id: StageId,
  counts: Counts,
) -> List<GapChange> {
  ledger = db.ledger_for(day)
  var recounted = copy ledger.tally
  recounted.counts[stage_id] = counts
  changed = recounted.places().filter(place => recounted.gap(place) != ledger.tally.gap(place))
  changed.map(place => GapChange {
    title: figures.title_of(db, place),
    was: ledger.tally.gap(place),
    now: recounted.gap(place),
    reopened: ledger.explanations.count(one => one.place == place and one.status is :accepted),
  })
}

pub data TeamDay {
  key day: Date,
  counts: Counts,
  gap_before: Int?,
  gap_inside: Int?,
  gap_after: Int?,
}

// The newest day comes first.
pub data StageLog { key id: StageId, name: Text, days: List<TeamDay> }

// A retired stage is listed for as long as the period has a day that it was part of.
export query of_my_teams(user: User, db: State, now: Now, period: Period) -> List<StageLog> {
  tallies = period.days(time.date(now)).map(day => (day, db.ledger_for(day).tally))
  own_stages = db.stages.all().to_list().filter(((_, stage)) => access.may_count(user.id, stage))
  logs = own_stages.map(((id, stage)) => StageLog {
    id,
    name: stage.name,
    days: tallies.filter_map(((day, tally)) => team_day(day, tally, id)),
  })

  logs.filter(log => not log.days.is_empty())
}

fn team_day(day: Date, tally: Tally, stage: StageId) -> TeamDay? {
  steps = tally.steps()
  at = try steps.find_where(step => step.place == inside(stage))
  TeamDay {
    day,
    counts: tally.counts_of(stage),
    gap_before: steps.get(at - 1)?.gap,
    gap_inside: steps[at].gap,
    gap_after: steps.get(at + 1)?.gap,
  }
}
