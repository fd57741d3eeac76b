// Closing the days that are reconciled, so that what was billed can't change, and reopening one.
import calls { Seen }
import time { Date }
import server/backend { Tx }
import ./access
import ./account
import ./explanation { Note, Stamp }
import ./gap_limits { DayTolerances, tolerance_on }
import ./history
import ./ledger { Ledger }
import ./state { State }
import ./tally { Place, is_step }

// What someone saw of a day. Every change to it adds to its history, so `revision` is the size of
// that. A new tolerance isn't in the history, so the limits are listed too.
pub data DayVersion { day: Date, revision: Int, limits: List<Int?> }

pub data ShownClosing { who: Text, at: Moment }

// A day is ready to close if it has neither a closing nor an obstacle.
pub data Standing { version: DayVersion, closing: ShownClosing?, obstacles: List<Text> }

pub fn standing(
  db: State,
  day: Date,
  ledger: Ledger,
  tolerances: DayTolerances,
  now: Moment,
) -> Standing {
  Standing {
    version: version_of(db, day, ledger, tolerances),
    closing: if ledger.closure is :closed(closing) {
      ShownClosing { who: account.name_of(db, closing.stamp.user_id), at: closing.stamp.at }
    } else {
      none
    },
    obstacles: ledger.obstacles(day, tolerances, now),
  }
}

fn version_of(db: State, day: Date, ledger: Ledger, tolerances: DayTolerances) -> DayVersion {
  limits = ledger.tally.places().map(place => ledger.judgment(place, tolerances)?.limit)
  DayVersion { day, revision: db.history.count_under(day), limits }
}

fn current_version(db: State, day: Date) -> DayVersion {
  ledger = db.ledger_for(day)
  version_of(db, day, ledger, db.tolerances_for(day, ledger))
}

// Whether a day's history and limits are as someone saw them.
spec fn is_up_to_date(db: State, seen: DayVersion) -> Bool {
  ledger = db.ledger_for(seen.day)
  places = ledger.tally.places()
  seen.revision == db.history.count_in(:under(seen.day))
    and seen.limits.size == places.size
    and every at, place in places {
      seen.limits[at] == ledger.judgment(place, db.tolerances_for(seen.day, ledger))?.limit
    }
}

// A refusal takes back the days that were closed before it, so it's all of them or none.
export mutation close(edit db: State, edit tx: Tx, seen: Seen<List<DayVersion>>) {
  claim if succeeds {
    every version in seen.value {
      is_up_to_date(old db, version) and db.ledger_for(version.day).is_closed()
    }
  }

  // No day is closed that the person didn't see.
  claim every day: Date {
    db.days.row(day) == (old db).days.row(day) or any version in seen.value { version.day == day }
  }

  access.check_may_close_days(tx)
  seen.check_unchanged(
    seen.value.map(it => current_version(db, it.day)),
    message: "A day has changed since you saw it, so nothing was closed. Look again before you close.",
  )

  for done, version in seen.value {
    invariant has_only_closed(old db, db, history.stamp(tx))
    invariant every earlier in seen.value[..done] { db.days.row(earlier.day)?.is_closed() == true }
    invariant every day: Date {
      identical(db.days.row(day), (old db).days.row(day))
        or any earlier in seen.value[..done] { earlier.day == day }
    }

    close_day(edit db, edit tx, version.day)
  }
}

// Whether nothing has changed but that some days were closed, each with a line in its history.
spec fn has_only_closed(before: State, after: State, stamp: Stamp) -> Bool {
  identical(after, State { ..before, days: after.days, history: after.history })
    and (every key: (Date, Text) {
      after.history.row(key) == before.history.row(key)
        or (before.history.row(key) is none and after.history.row(key)?.stamp == stamp)
    })
    and every day: Date {
      lines = after.history.count_in(:under(day)) - before.history.count_in(:under(day))
      lines >= 0
        and (identical(after.days.row(day), before.days.row(day))
          or (lines > 0 and is_newly_closed(before, after, day, stamp)))
    }
}

spec fn is_newly_closed(before: State, after: State, day: Date, stamp: Stamp) -> Bool {
  before.days.row(day) is some(was)
    and after.days.row(day) is some(now)
    and not was.is_closed()
    and identical(now.tally, was.tally)
    and now.explanations == was.explanations
    and day < time.date(stamp.at)
    and now.closure is :closed(closing)
    and closing.stamp == stamp
    and every place: Place {
      if is_step(was.tally.stages, place) {
        closing.tolerances.at(place) == tolerance_on(before.settings.all().values(), day, place)
      }
    }
}

fn close_day(edit db: State, edit tx: Tx, day: Date) {
  claim if succeeds {
    has_only_closed(old db, db, history.stamp(old tx))
      and db.days.row(day)?.is_closed() == true
      and db.days.differs_only_at((old db).days, day)
  }

  var ledger = db.ledger_for(day)
  ledger.close(day, db.tolerances_for(day, ledger), history.stamp(tx))
  prove db.days.row(day) is not none
  history.save_day(edit db, edit tx, day, ledger)
  prove db.history.count_in(:under(day)) > (old db).history.count_in(:under(day))
  prove is_newly_closed(old db, db, day, history.stamp(old tx))
}

export mutation reopen(edit db: State, edit tx: Tx, seen: Seen<DayVersion>, reason: Note) {
  claim if succeeds {
    is_up_to_date(old db, seen.value) and db.ledger_for(seen.value.day).closure == :reopened(reason)
  }

  access.check_may_close_days(tx)
  day = seen.value.day
  seen.check_unchanged(
    current_version(db, day),
    message: "This day has changed since you saw it. Look again before you reopen it.",
  )

  var ledger = db.ledger_for(day)
  ledger.reopen(reason)
  history.save_day(edit db, edit tx, day, ledger)
}
