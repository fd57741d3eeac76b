// Who has done what to a day.
import time { Date }
import server/backend { Tx, User }
import ../share/wording { count_text, events_text }
import ./access
import ./account
import ./explanation { Explanation, Stamp }
import ./figures
import ./history_entry { Entry, Recount, changes_between }
import ./ledger { Ledger }
import ./state { State }

pub fn stamp(tx: Tx) -> Stamp { Stamp { user_id: tx.user_id, at: tx.now } }

// Saves a day, along with an entry for each thing that has changed in it.
pub fn save_day(edit db: State, edit tx: Tx, day: Date, ledger: Ledger) {
  claim db.history.count_in(:under(day))
    == (old db).history.count_in(:under(day))
      + changes_between((old db).ledger_for(day), ledger).size
  claim every change in changes_between((old db).ledger_for(day), ledger) {
    any id: Text {
      (old db).history.row((day, id)) is none and db.history.row((day, id))?.change == change
    }
  }

  changes = changes_between(db.ledger_for(day), ledger)
  for done, change in changes {
    invariant db.history.count_in(:under(day)) == (old db).history.count_in(:under(day)) + done
    invariant every other: Date {
      other == day or db.history.count_in(:under(other)) == (old db).history.count_in(:under(other))
    }

    invariant every earlier in changes[..done] {
      any id: Text {
        (old db).history.row((day, id)) is none and db.history.row((day, id))?.change == earlier
      }
    }

    invariant every key: (Date, Text) {
      db.history.row(key) == (old db).history.row(key)
        or ((old db).history.row(key) is none and db.history.row(key)?.stamp == stamp(tx))
    }

    db.history.insert((day, tx.new_id()), Entry { stamp: stamp(tx), change })
  }

  db.days.put(day, ledger)
}

// Saves each of several days in that way, and touches no other. Whatever changes several days
// works out all their ledgers first, so that a refusal comes before anything is saved.
pub fn save_days(edit db: State, edit tx: Tx, ledgers: Map<Date, Ledger>) {
  claim identical(db, State { ..old db, days: db.days, history: db.history })
  claim has_only_added(old db, db, stamp(old tx))
  claim every day: Date { is_saved_as(old db, db, day, ledgers.get(day)) }

  for day, ledger in ledgers {
    invariant identical(db, State { ..old db, days: db.days, history: db.history })
    invariant stamp(tx) == stamp(old tx) and has_only_added(old db, db, stamp(tx))
    invariant every other: Date {
      is_saved_as(old db, db, other, if _rest.has(other) { none } else { ledgers.get(other) })
    }

    save_day(edit db, edit tx, day, ledger)
  }
}

spec fn has_only_added(before: State, after: State, by: Stamp) -> Bool {
  every key: (Date, Text) {
    after.history.row(key) == before.history.row(key)
      or (before.history.row(key) is none and after.history.row(key)?.stamp == by)
  }
}

// A day that's given no ledger stays as it was.
spec fn is_saved_as(before: State, after: State, day: Date, given: Ledger?) -> Bool {
  lines = after.history.count_in(:under(day)) - before.history.count_in(:under(day))
  match given {
    none => identical(after.days.row(day), before.days.row(day)) and lines == 0
    some(ledger) => identical(after.days.row(day), given)
      and (lines > 0
        or not (changes_explanations(before, day, ledger) or closes(before, day, ledger)))
  }
}

pub spec fn changes_explanations(db: State, day: Date, ledger: Ledger) -> Bool {
  any number, one in ledger.explanations { db.ledger_for(day).explanations.get(number) != one }
}

spec fn closes(db: State, day: Date, ledger: Ledger) -> Bool {
  ledger.is_closed() and not db.ledger_for(day).is_closed()
}

// `what` follows the person's name in a sentence.
pub data Line { key id: Text, who: Text, at: Moment, what: Text, detail: Text }

// The newest comes first.
export query of_day(_: User, db: State, day: Date) -> List<Line> {
  entries = db.history.all().under(day).reversed().to_list()
  entries.map(((key, entry)) => line(db, key.1, entry))
}

fn line(db: State, id: Text, entry: Entry) -> Line {
  (what, detail) = match entry.change {
    :counted(recount) => describe_recount(db, recount)
    :explained(one) => describe_explanation(db, one)
    :restaged(stages) => ("changed the day's stages", figures.route_text(db, stages))
    :closed => ("closed the day", "")
    :reopened(reason) => ("reopened the day", Text(reason))
  }

  Line { id, who: account.name_of(db, entry.stamp.user_id), at: entry.stamp.at, what, detail }
}

fn describe_recount(db: State, recount: Recount) -> (Text, Text) {
  Recount { stage, was, now } = recount
  is_correction = was.received is not none and was.received != now.received
    or was.sent is not none and was.sent != now.sent
  parts = [
    count_change("Received", was.received, now.received),
    count_change("Sent", was.sent, now.sent),
  ]
  verb = if is_correction { "corrected" } else { "entered" }
  ("{verb} {db.stage(stage).name}'s counts", parts.filter_map(part => part).join(" "))
}

fn count_change(label: Str, was: Int?, now: Int?) -> Text? {
  if was == now { return none }
  if was is none {
    "{label} {count_text(now)}."
  } else {
    "{label} {count_text(was)} → {count_text(now)}."
  }
}

fn describe_explanation(db: State, one: Explanation) -> (Text, Text) {
  (verb, detail) = match one.status {
    :waiting => (
      if one.revision == 1 { "explained" } else { "revised an explanation of" },
      "{one.details.reason.label}: {one.details.note}",
    )
    :withdrawn => ("withdrew an explanation of", one.comment)
    else => ("{one.status.name} an explanation of", one.comment)
  }

  amount = events_text(one.details.amount, one.direction)
  ("{verb} {amount} ({figures.title_of(db, one.place)})", detail)
}
