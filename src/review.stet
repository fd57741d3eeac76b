// What a lead does with an explanation.
import calls { Seen }
import server/backend { Tx }
import ./access
import ./explanation { Note }
import ./gaps { Version }
import ./history
import ./state { State }

export mutation accept(edit db: State, edit tx: Tx, seen: Seen<Version>) {
  claim if succeeds {
    gaps.is_up_to_date(old db, seen.value)
      and gaps.saved_explanation(db, seen.value.day, seen.value.number) is some(one)
      and one.status is :accepted
  }

  Version { day, number, .. } = seen.value
  var ledger = access.ledger_to(db, tx, :decide, day, number)
  gaps.check_unchanged(seen, ledger)
  ledger.accept(number, history.stamp(tx))
  history.save_day(edit db, edit tx, day, ledger)
}

export mutation reject(edit db: State, edit tx: Tx, seen: Seen<Version>, comment: Note) {
  claim if succeeds {
    gaps.is_up_to_date(old db, seen.value)
      and gaps.saved_explanation(db, seen.value.day, seen.value.number) is some(one)
      and one.status is :rejected
      and one.comment == comment
  }

  Version { day, number, .. } = seen.value
  var ledger = access.ledger_to(db, tx, :decide, day, number)
  gaps.check_unchanged(seen, ledger)
  ledger.reject(number, comment, history.stamp(tx))
  history.save_day(edit db, edit tx, day, ledger)
}

export mutation reopen(edit db: State, edit tx: Tx, seen: Seen<Version>) {
  claim if succeeds {
    gaps.is_up_to_date(old db, seen.value)
      and gaps.saved_explanation(db, seen.value.day, seen.value.number) is some(one)
      and one.status is :reopened
  }

  Version { day, number, .. } = seen.value
  var ledger = access.ledger_to(db, tx, :reopen, day, number)
  gaps.check_unchanged(seen, ledger)
  ledger.reopen(number, history.stamp(tx))
  history.save_day(edit db, edit tx, day, ledger)
}
