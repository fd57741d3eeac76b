// What a lead does with an explanation.
import calls { CallError, Seen }
import time { Date }
import server/backend { Tx }
import ../share/batches { largest_batch }
import ./access
import ./explanation { Explanation, Note }
import ./figures
import ./gaps { Version }
import ./history
import ./ledger { Ledger }
import ./roles { Role }
import ./state { State }

export mutation accept(edit db: State, edit tx: Tx, seen: Seen<Version>) {
  claim if succeeds {
    gaps.is_up_to_date(old db, seen.value)
      and gaps.saved_explanation(db, seen.value.day, seen.value.number) is some(one)
      and one.status is :accepted
  }

  Version { day, number, .. } = seen.value
  var ledger = access.ledger_to(db, tx, :decide, day, number)
  gaps.check_unchanged(seen, ledger)
  ledger.accept(number, history.stamp(tx))
  history.save_day(edit db, edit tx, day, ledger)
}

// Nothing is saved until every one has been accepted, and then each day is saved just once.
export mutation accept_batch(edit db: State, edit tx: Tx, seen: Seen<List<Version>>) {
  claim if succeeds {
    1 <= seen.value.size <= 200 and every version in seen.value {
      gaps.is_up_to_date(old db, version)
        and gaps.saved_explanation(db, version.day, version.number)?.status is some(:accepted)
    }
  }

  claim if fails { identical(db, old db) }

  // It does nothing but accept, and only what the person sent.
  claim every day: Date {
    identical(db.days.row(day), (old db).days.row(day))
      or (db.days.row(day) is some(ledger)
        and has_only_accepted(old db, old tx, day, ledger, seen.value))
  }

  history.save_days(edit db, edit tx, ledgers_after(db, tx, seen.value))
}

// Whether `now` is the saved day, but that a lead has accepted some of the batch, and none of their
// own.
spec fn has_only_accepted(db: State, tx: Tx, day: Date, now: Ledger, batch: [Version]) -> Bool {
  db.days.row(day) is some(was)
    and identical(now.tally, was.tally)
    and identical(now.closure, was.closure)
    and now.explanations.size == was.explanations.size
    and every number, one in was.explanations {
      now.explanations[number] == one
        or (now.explanations[number] == one.moved_to(:accepted, history.stamp(tx))
          and one.status is :waiting | :reopened
          and one.author_id != tx.user_id
          and tx.role >= Role.lead.rank()
          and any version in batch { version.day == day and version.number == number })
    }
}

// Whether these are just the batch's days, with each of its explanations accepted as it was seen.
spec fn are_after(ledgers: Map<Date, Ledger>, db: State, tx: Tx, batch: [Version]) -> Bool {
  (every day, ledger in ledgers {
    has_only_accepted(db, tx, day, ledger, batch) and history.changes_explanations(db, day, ledger)
  })
    and every version in batch {
      gaps.is_up_to_date(db, version)
        and gaps.saved_explanation(db, version.day, version.number)?.status
          is some(:waiting | :reopened)
        and ledgers.get(version.day) is some(ledger)
        and ledger.explanations.get(version.number)?.status is some(:accepted)
    }
}

// The batch's days, as they'd be once it's accepted.
fn ledgers_after(db: State, tx: Tx, batch: [Version]) -> Map<Date, Ledger> {
  claim if succeeds { 1 <= batch.size <= 200 and are_after(result, db, tx, batch) }

  if batch.is_empty() or batch.size > largest_batch {
    fail calls.invalid("Select from 1 to {largest_batch} explanations.")
  }

  var ledgers = Map<Date, Ledger>()
  for done, version in batch {
    invariant are_after(ledgers, db, tx, batch[..done])

    day = version.day
    if not ledgers.has(day) { ledgers[day] = db.started_ledger(day) }
    accept_next(db, tx, edit ledgers[day], version)
  }

  ledgers
}

// In `ledger`, the batch's earlier explanations of that day have been accepted.
fn accept_next(db: State, tx: Tx, edit ledger: Ledger, version: Version) {
  Version { day, number, .. } = version
  one = ledger.explanation(number)
  {
    access.check_may(tx, :decide, one)
    gaps.check_unchanged(Seen.of(version), ledger)

    // The ledger's own refusal would speak of what's left as if those had been saved.
    if not fits(ledger, one) and fits(db.ledger_for(day), one) {
      fail calls.invalid("Together, those that you selected claim more than is left of this gap.")
    }

    ledger.accept(number, history.stamp(tx))
  } catch e {
    step = figures.title_of(db, one.place)
    fail CallError { ..e, message: "Nothing was accepted. {day}, {step}: {e.message}" }
  }
}

fn fits(ledger: Ledger, one: Explanation) -> Bool {
  ledger.misfit(one.place, one.direction, one.details.amount) is none
}

export mutation reject(edit db: State, edit tx: Tx, seen: Seen<Version>, comment: Note) {
  claim if succeeds {
    gaps.is_up_to_date(old db, seen.value)
      and gaps.saved_explanation(db, seen.value.day, seen.value.number) is some(one)
      and one.status is :rejected
      and one.comment == comment
  }

  Version { day, number, .. } = seen.value
  var ledger = access.ledger_to(db, tx, :decide, day, number)
  gaps.check_unchanged(seen, ledger)
  ledger.reject(number, comment, history.stamp(tx))
  history.save_day(edit db, edit tx, day, ledger)
}

export mutation reopen(edit db: State, edit tx: Tx, seen: Seen<Version>) {
  claim if succeeds {
    gaps.is_up_to_date(old db, seen.value)
      and gaps.saved_explanation(db, seen.value.day, seen.value.number) is some(one)
      and one.status is :reopened
  }

  Version { day, number, .. } = seen.value
  var ledger = access.ledger_to(db, tx, :reopen, day, number)
  gaps.check_unchanged(seen, ledger)
  ledger.reopen_explanation(number, history.stamp(tx))
  history.save_day(edit db, edit tx, day, ledger)
}
