// What a lead does with an explanation.
import calls { CallError, Seen }
import time { Date }
import server/backend { Tx }
import ../share/batches { largest_batch }
import ./access
import ./explanation { Explanation, Note }
import ./figures
import ./gaps { Version }
import ./history
import ./ledger { Ledger }
import ./state { State }

export mutation accept(edit db: State, edit tx: Tx, seen: Seen<Version>) {
  claim if succeeds {
    gaps.is_up_to_date(old db, seen.value)
      and gaps.saved_explanation(db, seen.value.day, seen.value.number) is some(one)
      and one.status is :accepted
  }

  Version { day, number, .. } = seen.value
  var ledger = access.ledger_to(db, tx, :decide, day, number)
  gaps.check_unchanged(seen, ledger)
  ledger.accept(number, history.stamp(tx))
  history.save_day(edit db, edit tx, day, ledger)
}

// Nothing is saved until every one has been accepted, and then each day is saved just once.
export mutation accept_batch(edit db: State, edit tx: Tx, seen: Seen<List<Version>>) {
  batch = seen.value
  if batch.is_empty() or batch.size > largest_batch {
    fail calls.invalid("Select from 1 to {largest_batch} explanations.")
  }

  var ledgers = Map<Date, Ledger>()
  for version in batch {
    day = version.day
    if not ledgers.has(day) { ledgers[day] = access.started_ledger(db, day) }
    accept_next(db, tx, edit ledgers[day], version)
  }

  for day, ledger in ledgers { history.save_day(edit db, edit tx, day, ledger) }
}

// In `ledger`, the batch's earlier explanations of that day have been accepted.
fn accept_next(db: State, tx: Tx, edit ledger: Ledger, version: Version) {
  Version { day, number, .. } = version
  one = ledger.explanation(number)
  {
    access.check_may(tx, :decide, one)
    gaps.check_unchanged(Seen.of(version), ledger)

    // The ledger's own refusal would speak of what's left as if those had been saved.
    if not fits(ledger, one) and fits(db.ledger_for(day), one) {
      fail calls.invalid("Together, those that you selected claim more than is left of this gap.")
    }

    ledger.accept(number, history.stamp(tx))
  } catch e {
    step = figures.title_of(db, one.place)
    fail CallError { ..e, message: "Nothing was accepted. {day}, {step}: {e.message}" }
  }
}

fn fits(ledger: Ledger, one: Explanation) -> Bool {
  ledger.misfit(one.place, one.direction, one.details.amount) is none
}

export mutation reject(edit db: State, edit tx: Tx, seen: Seen<Version>, comment: Note) {
  claim if succeeds {
    gaps.is_up_to_date(old db, seen.value)
      and gaps.saved_explanation(db, seen.value.day, seen.value.number) is some(one)
      and one.status is :rejected
      and one.comment == comment
  }

  Version { day, number, .. } = seen.value
  var ledger = access.ledger_to(db, tx, :decide, day, number)
  gaps.check_unchanged(seen, ledger)
  ledger.reject(number, comment, history.stamp(tx))
  history.save_day(edit db, edit tx, day, ledger)
}

export mutation reopen(edit db: State, edit tx: Tx, seen: Seen<Version>) {
  claim if succeeds {
    gaps.is_up_to_date(old db, seen.value)
      and gaps.saved_explanation(db, seen.value.day, seen.value.number) is some(one)
      and one.status is :reopened
  }

  Version { day, number, .. } = seen.value
  var ledger = access.ledger_to(db, tx, :reopen, day, number)
  gaps.check_unchanged(seen, ledger)
  ledger.reopen(number, history.stamp(tx))
  history.save_day(edit db, edit tx, day, ledger)
}
