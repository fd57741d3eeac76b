// Closing the days that are reconciled, so that what was billed can't change, and reopening one.
import calls { Seen }
import time { Date }
import server/backend { Tx }
import ./access
import ./account
import ./explanation { Note, Stamp }
import ./gap_limits { DayTolerances, tolerance_on }
import ./history
import ./ledger { Ledger }
import ./state { State }
import ./tally { Place, is_step }

// What someone saw of a day. Every change to it adds to its history, so `revision` is the size of
// that. A new tolerance isn't in the history, so the limits are listed too.
pub data DayVersion { day: Date, revision: Int, limits: List<Int?> }

pub data ShownClosing { who: Text, at: Moment }

// A day is ready to close if it has neither a closing nor an obstacle.
pub data Standing { version: DayVersion, closing: ShownClosing?, obstacles: List<Text> }

pub fn standing(
  db: State,
  day: Date,
  ledger: Ledger,
  tolerances: DayTolerances,
  now: Moment,
) -> Standing {
  Standing {
    version: version_of(db, day, ledger, tolerances),
    closing: if ledger.closure is :closed(closing) {
      ShownClosing { who: account.name_of(db, closing.stamp.user_id), at: closing.stamp.at }
    } else {
      none
    },
    obstacles: ledger.obstacles(day, tolerances, now),
  }
}

fn version_of(db: State, day: Date, ledger: Ledger, tolerances: DayTolerances) -> DayVersion {
  limits = ledger.tally.places().map(place => ledger.judgment(place, tolerances)?.limit)
  DayVersion { day, revision: db.history.count_under(day), limits }
}

fn current_version(db: State, day: Date) -> DayVersion {
  ledger = db.ledger_for(day)
  version_of(db, day, ledger, db.tolerances_for(day, ledger))
}

// Whether a day's history and limits are as someone saw them.
spec fn is_up_to_date(db: State, seen: DayVersion) -> Bool {
  ledger = db.ledger_for(seen.day)
  places = ledger.tally.places()
  seen.revision == db.history.count_in(:under(seen.day))
    and seen.limits.size == places.size
    and every at, place in places {
      seen.limits[at] == ledger.judgment(place, db.tolerances_for(seen.day, ledger))?.limit
    }
}

// Nothing is saved until every day has been closed, so it's all of them or none.
export mutation close(edit db: State, edit tx: Tx, seen: Seen<List<DayVersion>>) {
  claim if succeeds {
    every version in seen.value {
      is_up_to_date(old db, version) and db.ledger_for(version.day).is_closed()
    }
  }

  claim if fails { identical(db, old db) }

  // It does nothing but close, and no day that the person didn't see.
  claim every day: Date {
    identical(db.days.row(day), (old db).days.row(day))
      or (db.days.row(day) is some(ledger)
        and is_newly_closed(old db, day, ledger, history.stamp(old tx))
        and any version in seen.value { version.day == day })
  }

  access.check_may_close_days(tx)
  seen.check_unchanged(
    seen.value.map(it => current_version(db, it.day)),
    message: "A day has changed since you saw it, so nothing was closed. Look again before you close.",
  )

  history.save_days(edit db, edit tx, closed_ledgers(db, seen.value, history.stamp(tx)))
}

// Whether `now` is the saved day, but closed once it has ended, with the tolerances that it had.
spec fn is_newly_closed(db: State, day: Date, now: Ledger, stamp: Stamp) -> Bool {
  db.days.row(day) is some(was)
    and not was.is_closed()
    and identical(now.tally, was.tally)
    and now.explanations == was.explanations
    and day < time.date(stamp.at)
    and now.closure is :closed(closing)
    and closing.stamp == stamp
    and every place: Place {
      if is_step(was.tally.stages, place) {
        closing.tolerances.at(place) == tolerance_on(db.settings.all().values(), day, place)
      }
    }
}

// Whether these are just the days that were sent, each newly closed.
spec fn are_closed(
  ledgers: Map<Date, Ledger>,
  db: State,
  sent: [DayVersion],
  stamp: Stamp,
) -> Bool {
  (every day, ledger in ledgers {
    is_newly_closed(db, day, ledger, stamp) and any version in sent { version.day == day }
  }) and every version in sent { ledgers.has(version.day) }
}

// Those days, as they'd be once they're closed.
fn closed_ledgers(db: State, sent: [DayVersion], stamp: Stamp) -> Map<Date, Ledger> {
  claim if succeeds { are_closed(result, db, sent, stamp) }

  var ledgers = Map<Date, Ledger>()
  for done, version in sent {
    invariant are_closed(ledgers, db, sent[..done], stamp)

    // A day that's sent twice is refused the second time, as already closed.
    day = version.day
    if not ledgers.has(day) { ledgers[day] = db.ledger_for(day) }
    edit ledger = ledgers[day]
    ledger.close(day, db.tolerances_for(day, ledger), stamp)
  }

  ledgers
}

export mutation reopen(edit db: State, edit tx: Tx, seen: Seen<DayVersion>, reason: Note) {
  claim if succeeds {
    is_up_to_date(old db, seen.value) and db.ledger_for(seen.value.day).closure == :reopened(reason)
  }

  access.check_may_close_days(tx)
  day = seen.value.day
  seen.check_unchanged(
    current_version(db, day),
    message: "This day has changed since you saw it. Look again before you reopen it.",
  )

  var ledger = db.ledger_for(day)
  ledger.reopen(reason)
  history.save_day(edit db, edit tx, day, ledger)
}
