// Explanations across days: those that are waiting for someone, and those of a period.
import time { Date }
import server/backend { Now, User }
import ./figures { GapFigures }
import ./gaps { ShownExplanation, shown_explanations }
import ./period { Period }
import ./state { State }

// An explanation, with the gap that a reader needs to judge it by.
pub data Item { key id: Text, explanation: ShownExplanation, gap: GapFigures? }

// `sent_back` has the user's own explanations that need rewording. The oldest day comes first.
pub data Inbox { in_review: List<Item>, sent_back: List<Item> }

export query current(user: User, db: State) -> Inbox {
  claim if succeeds {
    every day: Date { has_all_in_review(result.in_review, db, day) }
  }

  inbox_of(user, db, unsettled_days(db))
}

// Whether the queue has each of a day's explanations that a lead has yet to decide on.
spec fn has_all_in_review(queue: [Item], db: State, day: Date) -> Bool {
  every number, one in db.ledger_for(day).explanations {
    if one.status is :waiting | :reopened { is_queued(queue, day, number) }
  }
}

spec fn is_queued(queue: [Item], day: Date, number: Int) -> Bool {
  any item in queue {
    item.explanation.version.day == day and item.explanation.version.number == number
  }
}

// How many explanations are waiting for this user to do something. Every screen needs this, so it
// holds one day at a time, and a long backlog doesn't use up a request's memory.
export query waiting_for_me(user: User, db: State) -> Int {
  unsettled_days(db).sum(day => {
    inbox = inbox_of(user, db, [day])
    inbox.in_review.count(item => item.explanation.may_decide) + inbox.sent_back.size
  })
}

fn unsettled_days(db: State) -> List<Date> {
  // It has every day on which something is waiting, however old, with the oldest first.
  claim every day: Date {
    result.has(day)
      == (db.days.row(day) is some(ledger)
        and not ledger.is_closed()
        and any one in ledger.explanations { one.status is :waiting | :reopened | :rejected })
  }

  claim every i in 1..result.size { result[i - 1] <= result[i] }

  db.days.all_by(it => it.unsettled).keys()
}

fn inbox_of(user: User, db: State, days: [Date]) -> Inbox {
  claim if succeeds {
    every day in days { has_all_in_review(result.in_review, db, day) }
  }

  var inbox = Inbox { in_review: [], sent_back: [] }
  for done, day in days {
    invariant every earlier in days[..done] { has_all_in_review(inbox.in_review, db, earlier) }

    ledger = db.ledger_for(day)
    for number, one in shown_explanations(db, user, day, ledger) {
      invariant every earlier in days[..done] { has_all_in_review(inbox.in_review, db, earlier) }
      invariant every n in 0..number {
        if ledger.explanations[n].status.is_in_review() { is_queued(inbox.in_review, day, n) }
      }

      gap = figures.gap_figures(ledger, ledger.explanations[number].place)
      item = Item { id: one.id, explanation: one, gap }
      if one.status.is_in_review() { inbox.in_review.push(item) }
      if one.may_reword and (one.status is :rejected or one.misfit is not none) {
        inbox.sent_back.push(item)
      }
    }
  }

  inbox
}

export query of_period(user: User, db: State, now: Now, period: Period) -> List<ShownExplanation> {
  period.days(time.date(now)).flat_map(day => shown_explanations(db, user, day, db.ledger_for(day)))
}
