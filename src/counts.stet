// What each team received and sent on a day.
import calls { Edit }
import time { Date }
import server/backend { Now, Tx, User }
import ./access
import ./checked_rules { has_no_repeats, has_place_for_everything }
import ./explanation { Explanation, Stamp }
import ./figures
import ./history
import ./history_entry { changes_between }
import ./ledger { Ledger }
import ./period { Period }
import ./stage { StageId }
import ./state { State }
import ./tally { Counts, Place, Tally, inside }

export mutation save(
  edit db: State,
  edit tx: Tx,
  day: Date,
  stage_id: StageId,
  change: Edit<Counts>,
) -> Counts {
  claim if succeeds { db.ledger_for(day).tally.counts_of(stage_id) == result }
  claim if succeeds and result != (old db).ledger_for(day).tally.counts_of(stage_id) {
    db.ledger_for(day)
      == after_saving((old db).ledger_for(day), stage_id, result, history.stamp(old tx))
  }

  // Saving the same counts again reopens nothing.
  claim if succeeds and result == (old db).ledger_for(day).tally.counts_of(stage_id) {
    db.days.row(day) == (old db).days.row(day)
  }

  var ledger = access.ledger_to_count(db, tx, day, stage_id)
  saved = ledger.tally.counts_of(stage_id)
  counts = change.over(saved)
  if counts != saved {
    ledger.set_counts(stage_id, counts, history.stamp(tx))

    // The new counts have a place, and make a line in the history.
    spec was = db.ledger_for(day)
    prove if has_place_for_everything(was) { has_place_for_everything(ledger) }
    prove ledger.tally.stages.has(stage_id)
      and ledger.tally.counts_of(stage_id) != was.tally.counts_of(stage_id)
    prove if changes_between(was, ledger) returns changes { changes.size > 0 }
    history.save_day(edit db, edit tx, day, ledger)
  }

  counts
}

// `reopened` is how many of the gap's explanations would no longer be accepted.
pub data GapChange { key title: Text, was: Int?, now: Int?, reopened: Int }

// What `save` makes of a day. Only claims use this, to tie the preview to the save.
fn after_saving(ledger: Ledger, stage_id: StageId, counts: Counts, stamp: Stamp) -> Ledger {
  var saved = copy ledger
  saved.set_counts(stage_id, counts, stamp)
  saved
}

spec fn reopened_count(ledger: Ledger) -> Int {
  ledger.explanations.count(one => one.status is :reopened)
}

// Says which gaps would change if these counts were saved.
export query preview(
  _: User,
  db: State,
  day: Date,
  stage_id: StageId,
  counts: Counts,
) -> List<GapChange> {
  spec was = db.ledger_for(day)

  // It lists the gaps that saving would change, with their sizes before and after.
  claim every stamp: Stamp {
    if succeeds and after_saving(was, stage_id, counts, stamp) returns now {
      places = was.tally.places().filter(place => now.tally.gap(place) != was.tally.gap(place))
      result.size == places.size and every at, place in places {
        result[at].was == was.tally.gap(place) and result[at].now == now.tally.gap(place)
      }
    }
  }

  // It warns of as many explanations as saving would reopen. `State.invariants` keeps the
  // conditions true.
  claim every stamp: Stamp {
    if succeeds
        and has_no_repeats(was.tally.stages)
        and has_place_for_everything(was)
        and after_saving(was, stage_id, counts, stamp) returns now {
      result.sum(change => change.reopened) == reopened_count(now) - reopened_count(was)
    }
  }

  ledger = db.ledger_for(day)
  var recounted = copy ledger.tally
  recounted.counts[stage_id] = counts
  changed = ledger.tally.places().filter(place => recounted.gap(place) != ledger.tally.gap(place))
  changes = changed.map(place => GapChange {
    title: figures.title_of(db, place),
    was: ledger.tally.gap(place),
    now: recounted.gap(place),
    reopened: accepted_count(ledger.explanations, place),
  })

  prove every n in 0..=changed.size {
    changes[..n].sum(change => change.reopened)
      == changed[..n].sum(place => accepted_count(ledger.explanations, place))
  }

  prove if has_no_repeats(was.tally.stages) and has_place_for_everything(was) {
    changes.sum(change => change.reopened) == was.explanations.count(
      one => one.status is :accepted and recounted.gap(one.place) != was.tally.gap(one.place)
    )
  } by {
    counts_by_place(ledger.explanations, changed)
    prove every one in was.explanations {
      one.status is :withdrawn
        or changed.has(one.place) == (recounted.gap(one.place) != was.tally.gap(one.place))
    }
  }

  prove every stamp: Stamp {
    if after_saving(was, stage_id, counts, stamp) returns now {
      every place: Place { now.tally.gap(place) == recounted.gap(place) }
    }
  }

  changes
}

fn accepted_count(explanations: [Explanation], place: Place) -> Int {
  explanations.count(one => one.place == place and one.status is :accepted)
}

// Counting explanations place by place counts each of them once.
proof fn counts_by_place(explanations: [Explanation], places: [Place]) {
  require every i, place in places {
    every j in 0..i { places[j] != place }
  }

  claim places.sum(place => accepted_count(explanations, place))
    == explanations.count(one => places.has(one.place) and one.status is :accepted)

  if places.size > 0 { counts_by_place(explanations, places[..places.size - 1]) }
}

pub data TeamDay {
  key day: Date,
  counts: Counts,
  gap_before: Int?,
  gap_inside: Int?,
  gap_after: Int?,
  is_closed: Bool,
}

// The newest day comes first.
pub data StageLog { key id: StageId, name: Text, days: List<TeamDay> }

// A retired stage is listed for as long as the period has a day that it was part of.
export query of_my_teams(user: User, db: State, now: Now, period: Period) -> List<StageLog> {
  tallies = period.days(time.date(now)).map(day => {
    ledger = db.ledger_for(day)
    (day, ledger.tally, ledger.is_closed())
  })

  own_stages = db.stages.all().to_list().filter(((_, stage)) => access.may_count(user.id, stage))
  logs = own_stages.map(((id, stage)) => StageLog {
    id,
    name: stage.name,
    days: tallies.filter_map(((day, tally, is_closed)) => team_day(day, tally, id, is_closed)),
  })

  logs.filter(log => not log.days.is_empty())
}

fn team_day(day: Date, tally: Tally, stage: StageId, is_closed: Bool) -> TeamDay? {
  steps = tally.steps()
  at = try steps.find_where(step => step.place == inside(stage))
  TeamDay {
    day,
    counts: tally.counts_of(stage),
    gap_before: steps.get(at - 1)?.gap,
    gap_inside: steps[at].gap,
    gap_after: steps.get(at + 1)?.gap,
    is_closed,
  }
}
