// Closing the days that are reconciled, so that what was billed can't change, and reopening one.
import calls { Seen }
import time { Date }
import server/backend { Tx }
import ./access
import ./account
import ./explanation { Note }
import ./history
import ./ledger { Ledger }
import ./state { State }
import ./tolerance { Tolerances }

// What someone saw of a day. Every change to it adds to its history, so `revision` is the size of
// that. A new tolerance isn't in the history, so the limits are listed too.
pub data DayVersion { day: Date, revision: Int, limits: List<Int?> }

pub data ShownClosing { who: Text, at: Moment }

// A day is ready to close if it has neither a closing nor an obstacle.
pub data Standing { version: DayVersion, closing: ShownClosing?, obstacles: List<Text> }

pub fn standing(
  db: State,
  day: Date,
  ledger: Ledger,
  tolerances: Tolerances,
  now: Moment,
) -> Standing {
  Standing {
    version: version_of(db, day, ledger, tolerances),
    closing: if ledger.closure is :closed(closing) {
      ShownClosing { who: account.name_of(db, closing.stamp.user_id), at: closing.stamp.at }
    } else {
      none
    },
    obstacles: ledger.obstacles(day, tolerances, now),
  }
}

fn version_of(db: State, day: Date, ledger: Ledger, tolerances: Tolerances) -> DayVersion {
  limits = ledger.tally.places().map(place => ledger.judgment(place, tolerances)?.limit)
  DayVersion { day, revision: db.history.count_under(day), limits }
}

fn current_version(db: State, day: Date) -> DayVersion {
  ledger = db.ledger_for(day)
  version_of(db, day, ledger, db.tolerances_for(day, ledger))
}

// A refusal takes back the days that were closed before it, so it's all of them or none.
export mutation close(edit db: State, edit tx: Tx, seen: Seen<List<DayVersion>>) {
  access.check_may_close_days(tx)
  seen.check_unchanged(
    seen.value.map(it => current_version(db, it.day)),
    message: "A day has changed since you saw it, so nothing was closed. Look again before you close.",
  )

  for version in seen.value { close_day(edit db, edit tx, version.day) }
}

fn close_day(edit db: State, edit tx: Tx, day: Date) {
  var ledger = db.ledger_for(day)
  ledger.close(day, db.tolerances_for(day, ledger), history.stamp(tx))
  history.save_day(edit db, edit tx, day, ledger)
}

export mutation reopen(edit db: State, edit tx: Tx, seen: Seen<DayVersion>, reason: Note) {
  access.check_may_close_days(tx)
  day = seen.value.day
  seen.check_unchanged(
    current_version(db, day),
    message: "This day has changed since you saw it. Look again before you reopen it.",
  )

  var ledger = db.ledger_for(day)
  ledger.reopen_day(reason)
  history.save_day(edit db, edit tx, day, ledger)
}
