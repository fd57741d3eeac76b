// Explanations across days: those that are waiting for someone, and those of a period.
import time { Date }
import server/backend { Now, User }
import ./figures { GapFigures }
import ./gaps { ShownExplanation, shown_explanations }
import ./period { Period }
import ./state { State }

// An explanation, with the gap that a reader needs to judge it by.
pub data Item { key id: Text, explanation: ShownExplanation, gap: GapFigures? }

// `sent_back` has the user's own explanations that need rewording. The oldest day comes first.
pub data Inbox { in_review: List<Item>, sent_back: List<Item> }

export query current(user: User, db: State) -> Inbox { inbox_of(user, db, unsettled_days(db)) }

// How many explanations are waiting for this user to do something. Every screen needs this, so it
// holds one day at a time, and a long backlog doesn't use up a request's memory.
export query waiting_for_me(user: User, db: State) -> Int {
  unsettled_days(db).sum(day => {
    inbox = inbox_of(user, db, [day])
    inbox.in_review.count(item => item.explanation.may_decide) + inbox.sent_back.size
  })
}

fn unsettled_days(db: State) -> List<Date> { db.days.all_by(it => it.unsettled).keys() }

fn inbox_of(user: User, db: State, days: [Date]) -> Inbox {
  var inbox = Inbox { in_review: [], sent_back: [] }
  for day in days {
    ledger = db.ledger_for(day)
    for number, one in shown_explanations(db, user, day, ledger) {
      gap = figures.gap_figures(ledger, ledger.explanations[number].place)
      item = Item { id: one.id, explanation: one, gap }
      if one.status.is_open() { inbox.in_review.push(item) }
      if one.may_reword and (one.status is :rejected or one.misfit is not none) {
        inbox.sent_back.push(item)
      }
    }
  }

  inbox
}

export query of_period(user: User, db: State, now: Now, period: Period) -> List<ShownExplanation> {
  period.days(time.date(now)).flat_map(day => shown_explanations(db, user, day, db.ledger_for(day)))
}
