// What each team received and sent on a day.
import calls { Edit }
import time { Date }
import server/backend { Tx, User }
import ./access
import ./figures
import ./history
import ./stage { StageId }
import ./state { State }
import ./tally { Counts }

export mutation save(
  edit db: State,
  edit tx: Tx,
  day: Date,
  stage_id: StageId,
  change: Edit<Counts>,
) -> Counts {
  var ledger = access.ledger_to_count(db, tx, day, stage_id)
  saved = ledger.tally.counts_of(stage_id)
  counts = change.over(saved)
  if counts != saved {
    ledger.set_counts(stage_id, counts, history.stamp(tx))
    history.save_day(edit db, edit tx, day, ledger)
  }

  counts
}

// `reopened` is how many of the gap's explanations would no longer be accepted.
pub data GapChange { key title: Text, was: Int?, now: Int?, reopened: Int }

// Says which gaps would change if these counts were saved.
export query preview(
  _: User,
  db: State,
  day: Date,
  stage_id: StageId,
  counts: Counts,
) -> List<GapChange> {
  ledger = db.ledger_for(day)
  var recounted = copy ledger.tally
  recounted.counts[stage_id] = counts
  changed = recounted.places().filter(place => recounted.gap(place) != ledger.tally.gap(place))
  changed.map(place => GapChange {
    title: figures.title_of(db, place),
    was: ledger.tally.gap(place),
    now: recounted.gap(place),
    reopened: ledger.explanations.count(one => one.place == place and one.status is :accepted),
  })
}
