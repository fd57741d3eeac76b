// What `State.rules` asks of each change to a day. Each function compares its ledger as it `was`
// with how it is `now`. They're written apart from the mutations, so that one slip can't fool both.
import time { Date }
import ./explanation { Explanation, Stamp, Status }
import ./gap_limits { DayTolerances, Setting, tolerance_on }
import ./ledger { Ledger }
import ./stage { StageId }
import ./state { State }
import ./tally { Counts, Place, Tally, is_step }

pub fn only_own_counts(was: Ledger, now: Ledger, db: State, user_id: Str) -> Bool {
  was.tally.counts.all((stage, _) => now.tally.counts.has(stage))
    and now.tally.counts.all((stage, counts) => {
      was.tally.counts.get(stage) == counts
        or (db.stages.get(stage) is some(saved) and saved.member_ids.has(user_id))
    })
}

pub fn reopens_changed_gaps(was: Ledger, now: Ledger) -> Bool {
  now.explanations.all(one => {
    one.status is not :accepted or now.tally.gap(one.place) == was.tally.gap(one.place)
  })
}

// A lead may reopen any explanation by hand, but not along with a count, even their own team's.
pub fn reopens_no_others(was: Ledger, now: Ledger) -> Bool {
  now.tally.counts == was.tally.counts or all_changed_explanations(was, now, (_, one) => {
    one.status is not :reopened or now.tally.gap(one.place) != was.tally.gap(one.place)
  })
}

pub fn has_no_repeats(stages: [StageId]) -> Bool {
  every i, stage in stages {
    every j in 0..i { stages[j] != stage }
  }
}

// A withdrawn explanation needs none.
pub fn has_place_for_everything(ledger: Ledger) -> Bool {
  ledger.explanations.all(
    one => one.status is :withdrawn or is_step(ledger.tally.stages, one.place)
  )
    and ledger.tally.counts.all(
      (stage, counts) => ledger.tally.stages.has(stage) or counts == Counts {}
    )
}

pub fn only_authors_write(was: Ledger, now: Ledger, user_id: Str) -> Bool {
  all_changed_explanations(was, now, (earlier, one) => {
    previous = earlier else return one.author_id == user_id and one.status is :waiting
    is_same_claim = one.author_id == previous.author_id and one.place == previous.place
    is_same_wording = one.details == previous.details and one.direction == previous.direction
    if one.status is :waiting | :withdrawn {
      is_same_claim and one.author_id == user_id and previous.status is not :accepted
    } else {
      is_same_claim and is_same_wording
    }
  })
}

pub fn only_leads_decide(was: Ledger, now: Ledger, user_id: Str, is_lead: Bool) -> Bool {
  all_changed_explanations(was, now, (_, one) => match one.status {
    :accepted | :rejected => is_lead and one.author_id != user_id and one.changed.user_id == user_id
    :reopened => is_lead or now.tally.gap(one.place) != was.tally.gap(one.place)
    :waiting | :withdrawn => true
  })
}

// The first row that matches wins. A revision makes an explanation wait again.
table may_move(from: Status, to: Status) -> Bool {
  :withdrawn            | _                      => false
  :accepted             | :reopened              => true
  :accepted             | _                      => false
  _                     | :waiting or :withdrawn => true
  :waiting or :reopened | :accepted or :rejected => true
  _                     | _                      => false
}

pub fn moves_in_order(was: Ledger, now: Ledger) -> Bool {
  all_changed_explanations(was, now, (earlier, one) => {
    may_move(earlier?.status else :waiting, one.status)
  })
}

// An outdated screen is known by its revision, so a change that kept it would go unnoticed.
pub fn marks_each_change(was: Ledger, now: Ledger, user_id: Str) -> Bool {
  all_changed_explanations(was, now, (earlier, one) => {
    one.revision > (earlier?.revision else 0) and one.changed.user_id == user_id
  })
}

pub fn claims_fit_known_gaps(was: Ledger, now: Ledger) -> Bool {
  all_changed_explanations(was, now, (_, one) => {
    one.status is not :waiting
      or (now.tally.gap(one.place) is some(gap)
        and (one.direction is :extra) == (gap < 0)
        and one.details.amount <= gap.abs() - was.explained(one.place))
  })
}

// The change that closes a day or reopens it does nothing else either.
pub fn leaves_closed_days_alone(was: Ledger, now: Ledger) -> Bool {
  is_same = now.tally == was.tally and now.explanations == was.explanations
  match (was.closure, now.closure) {
    (:closed(_), :reopened(_)) => is_same
    (:closed(_), _) => is_same and now.closure == was.closure
    (_, :closed(_)) => is_same
    else => now.closure == was.closure
  }
}

pub fn closes_fairly(before: State, day: Date, now: Ledger, caller: Stamp) -> Bool {
  :closed(closing) = now.closure else return true
  before.ledger_for(day).is_closed()
    or (day < time.date(caller.at)
      and closing.stamp == caller
      and are_in_force(closing.tolerances, before.settings.all().values(), day, now.tally.stages))
}

fn are_in_force(
  tolerances: DayTolerances,
  settings: [Setting],
  day: Date,
  stages: [StageId],
) -> Bool {
  claim result == every place: Place {
    if is_step(stages, place) { tolerances.at(place) == tolerance_on(settings, day, place) }
  }

  Tally { stages: copy stages }.places()
    .all(place => { tolerances.at(place) == tolerance_on(settings, day, place) })
}

// Whether no explanation was removed, and `rule` is true of each one that was added or changed.
inline fn all_changed_explanations(
  was: Ledger,
  now: Ledger,
  rule: fn(Explanation?, Explanation) -> Bool,
) -> Bool {
  for number, one in now.explanations {
    earlier: Explanation? = was.explanations.get(number)
    if earlier != one and not rule(earlier, one) { return false }
  }

  now.explanations.size >= was.explanations.size
}
