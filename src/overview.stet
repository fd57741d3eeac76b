// How well a period has been reconciled.
import time { Date }
import server/backend { Now, User }
import ../share/reasons { Reason }
import ../share/remainder { Remainder }
import ./access
import ./chart { Chart, chart_of, is_chart_of }
import ./closing { Standing }
import ./explanation { Explanation }
import ./figures
import ./figures { ShownStep }
import ./period { Period, is_newest_first }
import ./state { State }

pub data DaySummary {
  key day: Date,
  steps: List<ShownStep>,
  missing_counts: Int,
  remainder: Remainder,
  is_reconciled: Bool,
  standing: Standing,
}

pub data ReasonTotal { key reason: Reason, events: Int }

// The newest day comes first, and so does the reason that explains most.
pub data Overview {
  days: List<DaySummary>,
  chart: Chart,
  remainder: Remainder,
  reasons: List<ReasonTotal>,
  may_close: Bool,
}

export query of_period(user: User, db: State, now: Now, period: Period) -> Overview {
  claim if succeeds {
    are_days_due(result.days.map(shown => shown.day), db, period, time.date(now))
  }

  claim if succeeds {
    every shown in result.days { summarizes(shown, db) }
  }

  // The totals cover just the days that are shown.
  claim if succeeds {
    is_chart_of(result.chart, result.days.flat_map(shown => shown.steps))
  }

  claim if succeeds {
    result.remainder.lost == result.days.sum(shown => shown.remainder.lost)
      and result.remainder.extra == result.days.sum(shown => shown.remainder.extra)
  }

  claim if succeeds {
    are_reason_totals(result.reasons, db, result.days.map(shown => shown.day))
  }

  dates = days_due(db, period, time.date(now))
  days = dates.map(day => summary(db, day, now))
  prove every n in 0..=days.size {
    days[..n].flat_map(day => day.steps).sum(figures.still_lost)
      == days[..n].sum(day => day.remainder.lost)
  }

  prove every n in 0..=days.size {
    days[..n].flat_map(day => day.steps).sum(figures.still_extra)
      == days[..n].sum(day => day.remainder.extra)
  }

  steps = days.flat_map(day => day.steps)
  Overview {
    chart: chart_of(steps),
    remainder: figures.remainder_of(steps),
    reasons: reason_totals(db, dates),
    may_close: access.may_close_days(user.role),
    days,
  }
}

// Nobody owes counts for the days before the first that has one now, for today until someone has
// started it, or for a day with no stages.
spec fn is_due(day: Date, db: State, period: Period, today: Date) -> Bool {
  latest = time.epoch_day(today) - Int(db.days.row(today) is none)
  period.covers(day, latest)
    and db.still_has_count_by(day)
    and not db.ledger_for(day).tally.stages.is_empty()
}

// Each day that's due is listed once, with the newest first, and no other is.
spec fn are_days_due(days: [Date], db: State, period: Period, today: Date) -> Bool {
  (every day: Date { days.has(day) == is_due(day, db, period, today) }) and is_newest_first(days)
}

fn days_due(db: State, period: Period, today: Date) -> List<Date> {
  claim are_days_due(result, db, period, today)

  first_still_counted = db.first_day_still_counted() else return []
  latest = if db.days.has(today) { today } else { today.plus_days(-1) else today }
  prove if db.still_has_count_by(today) {
    time.epoch_day(latest) == time.epoch_day(today) - Int(db.days.row(today) is none)
  } by {
    time.epoch_day_round_trip(first_still_counted)
    time.epoch_day_is_monotonic(first_still_counted, today)
  }

  period.days(latest)
    .filter(day => day >= first_still_counted and not db.ledger_for(day).tally.stages.is_empty())
}

spec fn summarizes(shown: DaySummary, db: State) -> Bool {
  ledger = db.ledger_for(shown.day)
  figures.are_steps_of(shown.steps, ledger, db.tolerances_for(shown.day, ledger))
    and figures.is_remainder_of(shown.remainder, shown.steps)
    and shown.missing_counts == ledger.tally.missing_counts()
    and shown.is_reconciled
      == (shown.missing_counts == 0
        and every step in shown.steps { step.judgment?.verdict is not some(:over) })
}

fn summary(db: State, day: Date, now: Moment) -> DaySummary {
  claim if succeeds { result.day == day and summarizes(result, db) }

  ledger = db.ledger_for(day)
  tolerances = db.tolerances_for(day, ledger)
  steps = figures.shown_steps(db, ledger, tolerances)
  DaySummary {
    day,
    missing_counts: ledger.tally.missing_counts(),
    remainder: figures.remainder_of(steps),
    is_reconciled: ledger.is_reconciled(tolerances),
    standing: closing.standing(db, day, ledger, tolerances, now),
    steps,
  }
}

// Only an accepted explanation counts, so one that a corrected count has reopened doesn't.
spec fn accepted_for(reason: Reason, explanations: [Explanation]) -> Int {
  explanations.sum(one => {
    if one.status is :accepted and one.details.reason == reason { one.details.amount } else { 0 }
  })
}

// Each reason that explains anything is listed once, with its total.
spec fn are_reason_totals(totals: [ReasonTotal], db: State, dates: [Date]) -> Bool {
  explanations = dates.flat_map(day => db.ledger_for(day).explanations)
  (every total in totals { total.events == accepted_for(total.reason, explanations) })
    and every reason: Reason {
      totals.count(total => total.reason == reason) == Int(accepted_for(reason, explanations) > 0)
    }
}

fn reason_totals(db: State, dates: [Date]) -> List<ReasonTotal> {
  claim are_reason_totals(result, db, dates)

  explanations = dates.flat_map(day => db.ledger_for(day).explanations)
  totals =
    Reason.all.map(reason => ReasonTotal { reason, events: events_for(reason, explanations) })

  // Each reason has one total, which the filter keeps just if it's above zero.
  prove every total in totals { total.events == accepted_for(total.reason, explanations) }
  prove every reason: Reason { Reason.all.count(it => it == reason) == 1 } by { cases reason }
  prove every reason: Reason { totals.count(total => total.reason == reason) == 1 }
  prove every reason: Reason {
    every n in 0..=totals.size {
      totals[..n].filter(it => it.events > 0).count(total => total.reason == reason)
        == if accepted_for(reason, explanations) > 0 {
          totals[..n].count(total => total.reason == reason)
        } else {
          0
        }
    }
  }

  prove every reason: Reason {
    totals.filter(it => it.events > 0).count(total => total.reason == reason)
      == Int(accepted_for(reason, explanations) > 0)
  }

  totals.filter(it => it.events > 0).sorted_by(it => -it.events)
}

fn events_for(reason: Reason, explanations: [Explanation]) -> Int {
  claim result == accepted_for(reason, explanations)

  explanations
    .filter(it => it.status is :accepted and it.details.reason == reason)
    .sum(it => Int(it.details.amount))
}
