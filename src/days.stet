// One day along the whole pipeline.
import calls { Seen }
import time { Date }
import server/backend { Now, Tx, User }
import ../share/remainder { Remainder }
import ./access
import ./chart { Chart, chart_of, is_chart_of }
import ./closing { Standing }
import ./figures { ShownStep }
import ./history
import ./ledger { Ledger }
import ./stage { StageId }
import ./state { State }
import ./tally { Counts }

pub data ShownStage { key id: StageId, name: Text, team: Text, counts: Counts, may_count: Bool }

// The pipeline as it is now, for a day that has other stages.
pub data NewRoute { day: Date, route: Text }

// Step 2n is inside stage n, and the step after it is the handover to the next stage.
pub data DayReport {
  stages: List<ShownStage>,
  steps: List<ShownStep>,
  first_count: Int?,
  last_count: Int?,
  difference: Int?,
  missing_counts: Int,
  remainder: Remainder,
  is_reconciled: Bool,
  chart: Chart,
  new_route: NewRoute?,
  may_restage: Bool,
  standing: Standing,
  may_close: Bool,
}

export query today(_: User, now: Now) -> Date { time.date(now) }

export query report(user: User, db: State, now: Now, day: Date) -> DayReport {
  spec tally = db.ledger_for(day).tally
  claim if succeeds {
    figures.are_steps_of(
      result.steps,
      db.ledger_for(day),
      db.tolerances_for(day, db.ledger_for(day)),
    )
      and figures.is_remainder_of(result.remainder, result.steps)
      and is_chart_of(result.chart, result.steps)
      and result.missing_counts == tally.missing_counts()
      and result.stages.size == tally.stages.size
      and every at, id in tally.stages { result.stages[at].counts == tally.counts_of(id) }
  }

  claim if succeeds {
    result.is_reconciled
      == (result.missing_counts == 0
        and every step in result.steps { step.judgment?.verdict is not some(:over) })
  }

  // The gaps on the screen add up to the difference between the counts on the screen.
  claim if succeeds {
    result.first_count == result.stages.first()?.counts.received
      and result.last_count == result.stages.last()?.counts.sent
      and if result.first_count is some(first) and result.last_count is some(last) {
        result.difference == some(first - last)
          and result.steps.sum(figures.signed_change) == first - last
      } else {
        result.difference is none
      }
  }

  access.check_has_begun(day, now)
  ledger = db.ledger_for(day)
  tolerances = db.tolerances_for(day, ledger)
  steps = figures.shown_steps(db, ledger, tolerances)
  DayReport {
    stages: ledger.tally.stages.map(id => shown_stage(db, user, ledger, id)),
    first_count: ledger.tally.first_count(),
    last_count: ledger.tally.last_count(),
    difference: ledger.tally.difference(),
    missing_counts: ledger.tally.missing_counts(),
    remainder: figures.remainder_of(steps),
    is_reconciled: ledger.is_reconciled(tolerances),
    chart: chart_of(steps),
    new_route: if ledger.tally.stages == db.pipeline { none } else { new_route(db, day) },
    may_restage: access.may_change_pipeline(user.role) and not ledger.is_closed(),
    standing: closing.standing(db, day, ledger, tolerances, now),
    may_close: access.may_close_days(user.role),
    steps,
  }
}

fn shown_stage(db: State, user: User, ledger: Ledger, id: StageId) -> ShownStage {
  stage = db.stage(id)
  ShownStage {
    id,
    name: stage.name,
    team: stage.team,
    counts: ledger.tally.counts_of(id),
    may_count: access.may_count(user.id, stage) and not ledger.is_closed(),
  }
}

fn new_route(db: State, day: Date) -> NewRoute {
  NewRoute { day, route: figures.route_text(db, db.pipeline) }
}

// This is for a day that kept its stages before the pipeline was put right.
export mutation use_current_pipeline(edit db: State, edit tx: Tx, seen: Seen<NewRoute>) {
  claim if succeeds {
    seen.value.route == figures.route_text(old db, (old db).pipeline)
      and db.days.row(seen.value.day)?.tally.stages == (old db).pipeline
  }

  access.check_may_change_pipeline(tx)
  day = seen.value.day
  var ledger = access.ledger_to_restage(db, tx, day)
  seen.check_unchanged(new_route(db, day))
  if db.pipeline.is_empty() { fail calls.invalid("The pipeline has no stages.") }
  ledger.set_stages(db.pipeline)
  history.save_day(edit db, edit tx, day, ledger)
}
