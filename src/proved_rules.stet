// The rules that `stet prove` shows no mutation can break. All but `past_days_keep_stages` are
// checked on every change too. They're written apart from the mutations, so that one slip can't
// fool both.
//
// In each, `keeps_rule` does the checking, and `proved require` asks every mutation for the proof.
import time { Date }
import unicode
import server/saved_state { Tx }
import ./checked_rules { has_place_for_everything }
import ./explanation { Explanation, Stamp, Status }
import ./gap_limits { DayTolerances, Setting, tolerance_on }
import ./ledger { Ledger }
import ./roles { Role }
import ./stage { StageId }
import ./state { State }
import ./tally { Place, Tally, is_step }

// ## People

// This isn't an invariant, since accounts that already share a name have to go on working.
pub fn names_are_free(before: State, after: State, edit tx: Tx) {
  holds = after.names.all_changes(before.names, (member_id, _, given) => {
    name = given else return true
    after.names.all().to_list().all(((other_id, other)) => {
      other_id == member_id or unicode.name_key(other) != unicode.name_key(name)
    })
  })

  kept = tx.keeps_rule("no account is given another's name", holds)
  proved require kept
}

pub fn invitations_name_their_sender(before: State, after: State, edit tx: Tx) {
  holds = after.inviters.all_new_values(before.inviters, it => it, id => id == tx.user_id)
  kept = tx.keeps_rule("an invitation is in its sender's name", holds)
  proved require kept
}

// ## The pipeline

pub fn only_admins_change_pipeline(before: State, after: State, edit tx: Tx) {
  is_same = after.pipeline == before.pipeline
    and after.old_pipelines == before.old_pipelines
    and after.stages.all_changes(before.stages, (_, _, _) => false)
    and all_days(before, after, (was, now) => was.tally.stages == now.tally.stages)
  holds = is_same or tx.role >= Role.admin.rank()
  kept = tx.keeps_rule("only an admin can change the pipeline or its teams", holds)
  proved require kept
}

// This covers the days that aren't saved too, so it's only proved, and isn't run.
pub spec fn past_days_keep_stages(before: State, after: State, now: Moment) -> Bool {
  every day: Date {
    if day < time.date(now) and before.ever_had_count_by(day) {
      after.ledger_for(day).tally.stages == before.ledger_for(day).tally.stages
        or is_given_current_pipeline(before, after, day)
    }
  }
}

// Other rules say that only an admin can do this, and that it's in the day's history.
spec fn is_given_current_pipeline(before: State, after: State, day: Date) -> Bool {
  after.pipeline == before.pipeline and after.days.row(day)?.tally.stages == before.pipeline
}

pub fn no_stage_is_deleted(before: State, after: State, edit tx: Tx) {
  holds = after.stages.all_changes(before.stages, (_, _, saved) => saved is not none)
  kept = tx.keeps_rule("a stage is never deleted", holds)
  proved require kept
}

// A proof starts from any rows at all. `State.invariants` refuses those that fail this already.
pub fn nothing_loses_its_place(before: State, after: State, edit tx: Tx) {
  holds = all_days(before, after, (was, now) => {
    has_place_for_everything(now) or not has_place_for_everything(was)
  })

  kept = tx.keeps_rule("every count and explanation has a place in its day's stages", holds)
  proved require kept
}

// ## Tolerances

pub fn only_admins_set_tolerances(before: State, after: State, edit tx: Tx) {
  holds = after.settings.all_changes(before.settings, (_, _, _) => tx.role >= Role.admin.rank())
  kept = tx.keeps_rule("only an admin sets a tolerance", holds)
  proved require kept
}

pub fn settings_are_only_added_to(before: State, after: State, edit tx: Tx) {
  holds = after.settings.all_changes(before.settings, (_, was, now) => {
    was is none and now?.stamp.user_id == tx.user_id and now?.stamp.at == tx.now
  })

  kept = tx.keeps_rule("the settings are only added to, with the caller and the time", holds)
  proved require kept
}

// ## Closed days
// A claim on Ledger says that each is reconciled.

// The change that closes a day or reopens it does nothing else either.
pub fn closed_days_stay_as_they_are(before: State, after: State, edit tx: Tx) {
  holds = all_days(before, after, (was, now) => {
    is_same = now.tally == was.tally and now.explanations == was.explanations
    match (was.closure, now.closure) {
      (:closed(_), :reopened(_)) => is_same
      (:closed(_), _) => is_same and now.closure == was.closure
      (_, :closed(_)) => is_same
      else => now.closure == was.closure
    }
  })

  kept = tx.keeps_rule("a closed day doesn't change until it's reopened", holds)
  proved require kept
}

pub fn only_leads_close_or_reopen(before: State, after: State, edit tx: Tx) {
  is_same = all_days(before, after, (was, now) => now.closure == was.closure)
  holds = is_same or tx.role >= Role.lead.rank()
  kept = tx.keeps_rule("only a lead or an admin closes or reopens a day", holds)
  proved require kept
}

pub fn days_are_closed_fairly(before: State, after: State, edit tx: Tx) {
  holds = after.days.all_changes(before.days, (day, _, saved) => {
    now = saved else return true
    :closed(closing) = now.closure else return true
    before.ledger_for(day).is_closed()
      or (day < time.date(tx.now)
        and closing.stamp == Stamp { user_id: tx.user_id, at: tx.now }
        and are_in_force(closing.tolerances, before.settings.all().values(), day, now.tally.stages))
  })

  kept = tx.keeps_rule(
    "a day is closed once it has ended, by the caller, with the tolerances that it had",
    holds,
  )
  proved require kept
}

fn are_in_force(
  tolerances: DayTolerances,
  settings: [Setting],
  day: Date,
  stages: [StageId],
) -> Bool {
  claim result == every place: Place {
    if is_step(stages, place) { tolerances.at(place) == tolerance_on(settings, day, place) }
  }

  Tally { stages: copy stages }.places()
    .all(place => { tolerances.at(place) == tolerance_on(settings, day, place) })
}

// ## Counts

pub fn only_teams_count(before: State, after: State, edit tx: Tx) {
  holds = all_days(before, after, (was, now) => {
    was.tally.counts.all((stage, _) => now.tally.counts.has(stage))
      and now.tally.counts.all((stage, counts) => {
        was.tally.counts.get(stage) == counts
          or (before.stages.get(stage) is some(saved) and saved.member_ids.has(tx.user_id))
      })
  })

  kept = tx.keeps_rule("only a stage's team can change its counts", holds)
  proved require kept
}

pub fn changed_gaps_are_reopened(before: State, after: State, edit tx: Tx) {
  holds = all_days(before, after, (was, now) => {
    now.explanations.all(one => {
      one.status is not :accepted or now.tally.gap(one.place) == was.tally.gap(one.place)
    })
  })

  kept = tx.keeps_rule("no explanation stays accepted when its gap changes", holds)
  proved require kept
}

// A lead may reopen any explanation by hand, but not along with a count, even their own team's.
pub fn counts_reopen_no_others(before: State, after: State, edit tx: Tx) {
  holds = all_days(before, after, (was, now) => {
    now.tally.counts == was.tally.counts or all_changed_explanations(was, now, (_, one) => {
      one.status is not :reopened or now.tally.gap(one.place) != was.tally.gap(one.place)
    })
  })

  kept = tx.keeps_rule("a new count reopens nothing on a gap that it leaves alone", holds)
  proved require kept
}

// ## Explanations

pub fn only_authors_write(before: State, after: State, edit tx: Tx) {
  holds = all_days(before, after, (was, now) => {
    all_changed_explanations(was, now, (earlier, one) => {
      previous = earlier else return one.author_id == tx.user_id and one.status is :waiting
      is_same_claim = one.author_id == previous.author_id and one.place == previous.place
      is_same_wording = one.details == previous.details and one.direction == previous.direction
      if one.status is :waiting | :withdrawn {
        is_same_claim and one.author_id == tx.user_id and previous.status is not :accepted
      } else {
        is_same_claim and is_same_wording
      }
    })
  })

  kept = tx.keeps_rule("only its author can word an explanation, until it's accepted", holds)
  proved require kept
}

pub fn only_leads_decide(before: State, after: State, edit tx: Tx) {
  is_lead = tx.role >= Role.lead.rank()
  holds = all_days(before, after, (was, now) => {
    all_changed_explanations(was, now, (_, one) => match one.status {
      :accepted | :rejected =>
        is_lead and one.author_id != tx.user_id and one.changed.user_id == tx.user_id
      :reopened => is_lead or now.tally.gap(one.place) != was.tally.gap(one.place)
      :waiting | :withdrawn => true
    })
  })

  kept = tx.keeps_rule("only a lead decides on an explanation, and never their own", holds)
  proved require kept
}

pub fn statuses_move_in_order(before: State, after: State, edit tx: Tx) {
  holds = all_days(before, after, (was, now) => {
    all_changed_explanations(was, now, (earlier, one) => {
      may_move(earlier?.status else :waiting, one.status)
    })
  })

  kept = tx.keeps_rule(
    "a withdrawal is final, and only an explanation in review is accepted or rejected",
    holds,
  )
  proved require kept
}

// The first row that matches wins. A revision makes an explanation wait again.
table may_move(from: Status, to: Status) -> Bool {
  :withdrawn            | _                      => false
  :accepted             | :reopened              => true
  :accepted             | _                      => false
  _                     | :waiting or :withdrawn => true
  :waiting or :reopened | :accepted or :rejected => true
  _                     | _                      => false
}

// An outdated screen is known by its revision, so a change that kept it would go unnoticed.
pub fn each_change_is_a_revision(before: State, after: State, edit tx: Tx) {
  holds = all_days(before, after, (was, now) => {
    all_changed_explanations(was, now, (earlier, one) => {
      one.revision > (earlier?.revision else 0) and one.changed.user_id == tx.user_id
    })
  })

  kept = tx.keeps_rule("each change to an explanation is a new revision, by the caller", holds)
  proved require kept
}

pub fn claims_fit_known_gaps(before: State, after: State, edit tx: Tx) {
  holds = all_days(before, after, (was, now) => {
    all_changed_explanations(was, now, (_, one) => {
      one.status is not :waiting
        or (now.tally.gap(one.place) is some(gap)
          and (one.direction is :extra) == (gap < 0)
          and one.details.amount <= gap.abs() - was.explained(one.place))
    })
  })

  kept = tx.keeps_rule("an explanation claims no more than is left of a known gap", holds)
  proved require kept
}

// ## Days and their history

pub fn saved_days_have_begun(before: State, after: State, edit tx: Tx) {
  holds = after.days.all_changes(before.days, (day, was, _) => {
    was is not none or day <= time.date(tx.now)
  })

  kept = tx.keeps_rule("a day that hasn't begun has no counts", holds)
  proved require kept
}

pub fn changes_are_in_history(before: State, after: State, edit tx: Tx) {
  holds = after.days.all_changes(before.days, (day, _, _) => {
    after.history.count_under(day) > before.history.count_under(day)
  })

  kept = tx.keeps_rule("every change to a day is in its history", holds)
  proved require kept
}

pub fn history_is_only_added_to(before: State, after: State, edit tx: Tx) {
  holds = after.history.all_changes(before.history, (_, was, now) => {
    was is none and now?.stamp.user_id == tx.user_id and now?.stamp.at == tx.now
  })

  kept = tx.keeps_rule("the history is only added to, with the caller and the time", holds)
  proved require kept
}

// ## Going through what changed

// Whether no day was removed, and `rule` is true of each one that was added or changed. It's given
// the day's ledger as it was, and as it is now.
inline fn all_days(before: State, after: State, rule: fn(Ledger, Ledger) -> Bool) -> Bool {
  after.days.all_changes(before.days, (day, _, saved) => {
    saved is some(now) and rule(before.ledger_for(day), now)
  })
}

// Whether no explanation was removed, and `rule` is true of each one that was added or changed.
inline fn all_changed_explanations(
  was: Ledger,
  now: Ledger,
  rule: fn(Explanation?, Explanation) -> Bool,
) -> Bool {
  for number, one in now.explanations {
    earlier: Explanation? = was.explanations.get(number)
    if earlier != one and not rule(earlier, one) { return false }
  }

  now.explanations.size >= was.explanations.size
}
