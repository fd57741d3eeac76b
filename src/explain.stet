// What an explanation's author does.
import calls { Edit, Seen }
import server/backend { Tx }
import ./access
import ./explanation { Details }
import ./gaps { GapVersion, Version }
import ./history
import ./state { State }

export mutation propose(edit db: State, edit tx: Tx, gap: Seen<GapVersion>, details: Details) {
  claim if succeeds {
    (old db).days.row(gap.value.day) is some(was)
      and gaps.saved_explanation(db, gap.value.day, was.explanations.size) is some(one)
      and one.details == details
      and one.place.id() == gap.value.step_id
      and gaps.has_size(old db, gap.value.day, one.place, gap.value.size)
  }

  claim if succeeds {
    db.history.count_in(:under(gap.value.day)) > (old db).history.count_in(:under(gap.value.day))
  }

  day = gap.value.day
  var ledger = db.started_ledger(day)
  place = ledger.step(gap.value.step_id).place
  gaps.check_same_gap(gap, ledger, place)
  ledger.propose(place, details, history.stamp(tx))
  history.save_day(edit db, edit tx, day, ledger)
}

export mutation revise(
  edit db: State,
  edit tx: Tx,
  seen: Seen<Version>,
  change: Edit<Details>,
) -> Details {
  claim if succeeds {
    gaps.is_up_to_date(old db, seen.value)
      and gaps.saved_explanation(db, seen.value.day, seen.value.number) is some(one)
      and one.details == result
      and one.status is :waiting
  }

  Version { day, number, .. } = seen.value
  var ledger = access.ledger_to(db, tx, :reword, day, number)
  gaps.check_unchanged(seen, ledger)
  details = change.over(ledger.explanation(number).details)
  ledger.revise(number, details, history.stamp(tx))
  history.save_day(edit db, edit tx, day, ledger)
  details
}

export mutation withdraw(edit db: State, edit tx: Tx, seen: Seen<Version>) {
  claim if succeeds {
    gaps.is_up_to_date(old db, seen.value)
      and gaps.saved_explanation(db, seen.value.day, seen.value.number) is some(one)
      and one.status is :withdrawn
  }

  Version { day, number, .. } = seen.value
  var ledger = access.ledger_to(db, tx, :reword, day, number)
  gaps.check_unchanged(seen, ledger)
  ledger.withdraw(number, history.stamp(tx))
  history.save_day(edit db, edit tx, day, ledger)
}
