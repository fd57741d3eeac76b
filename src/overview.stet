// How well a period has been reconciled.
import time { Date }
import server/backend { Now, User }
import ../share/reasons { Reason }
import ../share/remainder { Remainder }
import ./chart { Chart, chart_of }
import ./figures
import ./figures { ShownStep }
import ./period { Period }
import ./state { State }

pub data DaySummary {
  key day: Date,
  steps: List<ShownStep>,
  missing_counts: Int,
  remainder: Remainder,
}

pub data ReasonTotal { key reason: Reason, events: Int }

// The newest day comes first, and so does the reason that explains most.
pub data Overview {
  days: List<DaySummary>,
  chart: Chart,
  remainder: Remainder,
  reasons: List<ReasonTotal>,
}

export query of_period(_: User, db: State, now: Now, period: Period) -> Overview {
  dates = days_due(db, period, time.date(now))
  days = dates.map(day => summary(db, day))
  Overview {
    chart: chart_of(days.map(day => day.steps)),
    remainder: figures.remainder_of(days.flat_map(day => day.steps)),
    reasons: reason_totals(db, dates),
    days,
  }
}

// Nobody owes counts for the days before the log began, for today until someone has started it, or
// for a day with no stages.
pub fn days_due(db: State, period: Period, today: Date) -> List<Date> {
  [first_day] = db.days.all().limit(1).keys() else return []
  latest = if db.days.has(today) { today } else { today.plus_days(-1) else today }
  period.days(latest)
    .filter(day => day >= first_day and (db.days.has(day) or not db.pipeline.is_empty()))
}

fn summary(db: State, day: Date) -> DaySummary {
  ledger = db.ledger_for(day)
  steps = figures.shown_steps(db, ledger)
  DaySummary {
    day,
    missing_counts: ledger.tally.missing_counts(),
    remainder: figures.remainder_of(steps),
    steps,
  }
}

fn reason_totals(db: State, dates: [Date]) -> List<ReasonTotal> {
  accepted =
    dates.flat_map(day => db.ledger_for(day).explanations).filter(it => it.status is :accepted)
  totals = Reason.all.map(reason => ReasonTotal {
    reason,
    events: accepted.filter(it => it.details.reason == reason).sum(it => Int(it.details.amount)),
  })

  totals.filter(it => it.events > 0).sorted_by(it => -it.events)
}
