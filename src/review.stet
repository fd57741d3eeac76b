// What a lead does with an explanation.
import calls { Seen }
import server/backend { Tx }
import ./access
import ./explanation { Note }
import ./gaps { Version }
import ./history
import ./state { State }

export mutation accept(edit db: State, edit tx: Tx, seen: Seen<Version>) {
  Version { day, number, .. } = seen.value
  var ledger = access.ledger_to(db, tx, :decide, day, number)
  gaps.check_unchanged(seen, ledger)
  ledger.accept(number, history.stamp(tx))
  history.save_day(edit db, edit tx, day, ledger)
}

export mutation reject(edit db: State, edit tx: Tx, seen: Seen<Version>, comment: Note) {
  Version { day, number, .. } = seen.value
  var ledger = access.ledger_to(db, tx, :decide, day, number)
  gaps.check_unchanged(seen, ledger)
  ledger.reject(number, comment, history.stamp(tx))
  history.save_day(edit db, edit tx, day, ledger)
}

export mutation reopen(edit db: State, edit tx: Tx, seen: Seen<Version>) {
  Version { day, number, .. } = seen.value
  var ledger = access.ledger_to(db, tx, :reopen, day, number)
  gaps.check_unchanged(seen, ledger)
  ledger.reopen(number, history.stamp(tx))
  history.save_day(edit db, edit tx, day, ledger)
}
