// What the server saves, and the rules that it follows. Rows are held in memory, and each change is
// synced to a log on disk before the reply is sent.
import calls
import time { Date }
import unicode
import server/members
import server/saved_state
import server/store
import ./explanation { Stamp }
import ./gap_limits { DayTolerances, Setting, in_force, tolerance_on }
import ./history_entry { Entry }
import ./ledger { Ledger }
import ./roles { Role }
import ./rules as day_rules
import ./stage { Stage, StageId }
import ./tally { Place, is_step }

// A form shows the message that follows each `where`.
pub type UserName = Text
  where not it.is_blank() and it.char_count() <= 100, "Enter a name of up to 100 characters."

// A day is unsettled while one of its explanations waits for a lead or for its author. On a
// closed day, a rejected one waits for nobody. It's counted while it has a count.
pub data DayIndexes { unsettled: store.Index<Date>, counted: store.Index<Date> }

pub DayIndexes is store.Indexes<Date, Ledger> {
  fn add_keys(edit self, day: Date, ledger: Ledger) {
    if ledger.tally.has_count() { @counted.add(day) }
    if ledger.is_closed() { return }
    if ledger.explanations.any(one => one.status.is_unsettled()) { @unsettled.add(day) }
  }
}

// Nothing is ever removed from the log, so one account could otherwise add more than the screens
// can load.
const daily_allowance = 2_000

// By who made a change and on which date, whichever day it's about.
pub data HistoryIndexes { allowance_used: store.Index<(Text, Date)> }

pub HistoryIndexes is store.Indexes<(Date, Text), Entry> {
  fn add_keys(edit self, _key: (Date, Text), entry: Entry) {
    @allowance_used.add_amount((entry.stamp.user_id, time.date(entry.stamp.at)), entry.weight())
  }
}

// The stages that the pipeline had just before a change. They're kept by the days from `first_day`,
// which was then the first day ever counted, up to the day before the change. A count can be for
// any past year, so those days don't each get a row.
pub data OldPipeline { stages: List<StageId>, first_day: Date, replaced_on: Date }

pub type State {
  // By user id. Show these to others, and not email addresses.
  pub names: store.Table<Text, UserName> = store.Table(),

  // Who last sent each open invitation, by the id of whoever it's for. One that was sent before
  // these were recorded has no row.
  pub inviters: store.Table<Text, Text> = store.Table(),
  pub stages: store.Table<StageId, Stage> = store.Table(),

  // The stages that requests pass through now, in order. Any other stage is retired.
  pub pipeline: List<StageId> = [],

  // The oldest comes first. Only an admin's change to the pipeline adds one, so it stays short.
  pub old_pipelines: List<OldPipeline> = [],

  // The steps' tolerances, numbered in the order that they were set.
  pub settings: store.Table<Int, Setting> = store.Table(),
  pub days: store.Table<Date, Ledger, store.InMemory, DayIndexes> = store.Table(),

  // By day, and then in order.
  pub history: store.Table<(Date, Text), Entry, store.InMemory, HistoryIndexes> = store.Table(),
}

pub fn State.stage(self, id: StageId) -> Stage {
  @stages.get(id) else fail calls.not_found("There's no such stage.")
}

// A day is saved at its first count, or when an admin changes its stages. Until then it follows the
// pipeline, unless it has kept an old one.
pub fn State.ledger_for(self, day: Date) -> Ledger {
  @days.get(day) else Ledger(stages_kept_by(@old_pipelines, day) else @pipeline)
}

pub fn State.started_ledger(self, day: Date) -> Ledger {
  @days.get(day) else fail calls.not_found("That day has no counts yet.")
}

// The oldest wins, since the day had already kept that one when the others were replaced.
fn stages_kept_by(old_pipelines: [OldPipeline], day: Date) -> List<StageId>? {
  old_pipelines.first_where(it => it.first_day <= day < it.replaced_on)?.stages
}

// `ledger` is that day's.
pub fn State.tolerances_for(self, day: Date, ledger: Ledger) -> DayTolerances {
  // No setting reaches a closed day.
  claim match ledger.closure {
    :closed(closing) => identical(result, closing.tolerances)
    else => every place: Place {
      if is_step(ledger.tally.stages, place) {
        result.at(place) == tolerance_on(@settings.all().values(), day, place)
      }
    }
  }

  if ledger.closure is :closed(closing) { return closing.tolerances }
  in_force(@settings.all().values(), day, ledger.tally.places())
}

// Whatever an admin sets later, the screens show a closed day as reconciled.
pub proof fn closed_days_are_reconciled(db: State, day: Date) {
  spec ledger = db.ledger_for(day)
  claim if ledger.is_closed() { ledger.is_reconciled(db.tolerances_for(day, ledger)) }
}

// The first day that has had a count, even if that was cleared. Days keep their stages from here
// on, so no earlier one has old stages for an admin to change.
pub fn State.first_day_ever_counted(self) -> Date? {
  claim every day: Date {
    @ever_had_count_by(day) == (result is some(first) and first <= day)
  }

  @days.all().limit(1).keys().first()
}

// The first day that has a count now, which is where the overview starts.
pub fn State.first_day_still_counted(self) -> Date? {
  claim every day: Date {
    @still_has_count_by(day) == (result is some(first) and first <= day)
  }

  @days.all_by(it => it.counted).limit(1).keys().first()
}

// The rules and the screens' claims all start from `ledger_for`, so they'd share a mistake in it.
pub proof fn ledger_is_as_saved(db: State, day: Date) {
  spec ledger = db.ledger_for(day)
  claim match db.days.row(day) {
    some(saved) => ledger == saved
    none => ledger.tally.stages == (stages_kept_by(db.old_pipelines, day) else db.pipeline)
      and ledger.tally.counts.size == 0
      and ledger.explanations.is_empty()
  }
}

pub State is store.Tables

pub const database = saved_state.Database<State>.new()

// Users sign in with an email address that they've shown is theirs. Their session is in a cookie.
pub const store_options: saved_state.Options = saved_state.Options {
  members: members.Options {
    token_transport: :cookie,
    names: :confirmed_emails,
    // So that an admin who leaves can be removed by another.
    top_role: Role.admin.rank(),
  },
}

pub State is saved_state.Stored {
  keeps_members = true
  keeps_jobs = true
  staff_role = Role.lead.rank()  // The lowest rank for an export that takes `Staff`.

  // This runs after every change. If a rule is broken, nothing is saved. A rule that has a
  // `proved require` is also proved never to be broken, by any mutation.
  fn rules(before: State, after: State, edit tx: saved_state.Tx) {
    State { names, inviters, stages, pipeline, old_pipelines, settings, days, history } = after

    // People and the pipeline.
    only_own_name = names.all_changes(before.names, (member_id, _, _) => member_id == tx.user_id)
    tx.guard_rule(
      "only an admin can set someone else's name",
      only_own_name or tx.role >= Role.admin.rank(),
    )

    // This isn't an invariant, since accounts that already share a name have to go on working.
    are_names_free = names.all_changes(before.names, (member_id, _, given) => {
      name = given else return true
      names.all().to_list().all(((other_id, other)) => {
        other_id == member_id or unicode.name_key(other) != unicode.name_key(name)
      })
    })

    kept_names = tx.keeps_rule("no account is given another's name", are_names_free)
    proved require kept_names

    is_sent_by_caller = inviters.all_new_values(before.inviters, it => it, id => id == tx.user_id)
    kept_senders = tx.keeps_rule("an invitation is in its sender's name", is_sent_by_caller)
    proved require kept_senders

    // Accounts aren't part of the State, so this can't look at just those that changed.
    are_senders_admins = inviters.all().values().all(id => {
      tx.members.get(id) is some(sender)
        and sender.role >= Role.admin.rank()
        and not sender.disabled
    })

    tx.guard_rule("an open invitation's sender is an admin who can sign in", are_senders_admins)

    is_same_pipeline = pipeline == before.pipeline
      and old_pipelines == before.old_pipelines
      and stages.all_changes(before.stages, (_, _, _) => false)
      and all_days(before, after, (was, now) => was.tally.stages == now.tally.stages)
    kept_pipeline = tx.keeps_rule(
      "only an admin can change the pipeline or its teams",
      is_same_pipeline or tx.role >= Role.admin.rank(),
    )
    proved require kept_pipeline

    // A past day keeps its stages. This covers the days that aren't saved too, so it's only proved,
    // and isn't run.
    if not tx.skips_proof {
      proved require every day: Date {
        if day < time.date(tx.now) and before.ever_had_count_by(day) {
          after.ledger_for(day).tally.stages == before.ledger_for(day).tally.stages
            or is_given_current_pipeline(before, after, day)
        }
      }
    }

    keeps_stages = stages.all_changes(before.stages, (_, _, saved) => saved is not none)
    kept_stages = tx.keeps_rule("a stage is never deleted", keeps_stages)
    proved require kept_stages

    // A proof starts from any rows at all. `invariants` refuses those that fail this already.
    keeps_places = all_days(before, after, (was, now) => {
      day_rules.has_place_for_everything(now) or not day_rules.has_place_for_everything(was)
    })

    kept_places =
      tx.keeps_rule("every count and explanation has a place in its day's stages", keeps_places)
    proved require kept_places

    // Tolerances.
    only_admins_set =
      settings.all_changes(before.settings, (_, _, _) => tx.role >= Role.admin.rank())
    kept_tolerances = tx.keeps_rule("only an admin sets a tolerance", only_admins_set)
    proved require kept_tolerances

    keeps_settings = settings.all_changes(before.settings, (_, was, now) => {
      was is none and now?.stamp.user_id == tx.user_id and now?.stamp.at == tx.now
    })

    kept_settings =
      tx.keeps_rule("the settings are only added to, with the caller and the time", keeps_settings)
    proved require kept_settings

    // Closed days. A claim on Ledger says that each is reconciled.
    is_frozen = all_days(before, after, day_rules.leaves_closed_days_alone)
    kept_closed = tx.keeps_rule("a closed day doesn't change until it's reopened", is_frozen)
    proved require kept_closed

    only_leads_close = all_days(before, after, (was, now) => now.closure == was.closure)
    kept_closers = tx.keeps_rule(
      "only a lead or an admin closes or reopens a day",
      only_leads_close or tx.role >= Role.lead.rank(),
    )
    proved require kept_closers

    closes_fairly = days.all_changes(before.days, (day, _, saved) => {
      now = saved else return true
      day_rules.closes_fairly(before, day, now, Stamp { user_id: tx.user_id, at: tx.now })
    })

    kept_closings = tx.keeps_rule(
      "a day is closed once it has ended, by the caller, with the tolerances that it had",
      closes_fairly,
    )
    proved require kept_closings

    // Counts and explanations.
    only_own_counts = all_days(before, after, (was, now) => {
      day_rules.only_own_counts(was, now, before, tx.user_id)
    })

    kept_counts = tx.keeps_rule("only a stage's team can change its counts", only_own_counts)
    proved require kept_counts

    is_reopened = all_days(before, after, day_rules.reopens_changed_gaps)
    kept_reopening =
      tx.keeps_rule("no explanation stays accepted when its gap changes", is_reopened)
    proved require kept_reopening

    reopens_no_others = all_days(before, after, day_rules.reopens_no_others)
    kept_others =
      tx.keeps_rule("a new count reopens nothing on a gap that it leaves alone", reopens_no_others)
    proved require kept_others

    only_authors_write =
      all_days(before, after, (was, now) => { day_rules.only_authors_write(was, now, tx.user_id) })
    kept_wording = tx.keeps_rule(
      "only its author can word an explanation, until it's accepted",
      only_authors_write,
    )
    proved require kept_wording

    only_leads_decide = all_days(before, after, (was, now) => {
      day_rules.only_leads_decide(was, now, tx.user_id, is_lead: tx.role >= Role.lead.rank())
    })

    kept_decisions =
      tx.keeps_rule("only a lead decides on an explanation, and never their own", only_leads_decide)
    proved require kept_decisions

    moves_in_order = all_days(before, after, day_rules.moves_in_order)
    kept_order = tx.keeps_rule(
      "a withdrawal is final, and only an explanation in review is accepted or rejected",
      moves_in_order,
    )
    proved require kept_order

    is_marked =
      all_days(before, after, (was, now) => day_rules.marks_each_change(was, now, tx.user_id))
    kept_marks =
      tx.keeps_rule("each change to an explanation is a new revision, by the caller", is_marked)
    proved require kept_marks

    claims_fit = all_days(before, after, day_rules.claims_fit_known_gaps)
    kept_claims =
      tx.keeps_rule("an explanation claims no more than is left of a known gap", claims_fit)
    proved require kept_claims

    has_begun = days.all_changes(before.days, (day, was, _) => {
      was is not none or day <= time.date(tx.now)
    })

    kept_dates = tx.keeps_rule("a day that hasn't begun has no counts", has_begun)
    proved require kept_dates

    // The history.
    is_recorded = days.all_changes(before.days, (day, _, _) => {
      history.count_under(day) > before.history.count_under(day)
    })

    kept_record = tx.keeps_rule("every change to a day is in its history", is_recorded)
    proved require kept_record

    is_only_added_to = history.all_changes(before.history, (_, was, now) => {
      was is none and now?.stamp.user_id == tx.user_id and now?.stamp.at == tx.now
    })

    kept_history =
      tx.keeps_rule("the history is only added to, with the caller and the time", is_only_added_to)
    proved require kept_history

    // The change that goes over is allowed, so that a count is saved whatever it reopens.
    used = before.history.sum_by(it => it.allowance_used, (tx.user_id, time.date(tx.now)))
    tx.guard_rule(
      "nobody adds to the history once their daily allowance is used",
      used < daily_allowance or history.size() == before.history.size(),
      message: "You've made as many changes as anyone may in one day. You can go on at midnight UTC.",
    )
  }

  // This runs after every change too, and at a start on the rows that another release saved.
  fn invariants(before: State, after: State, edit checks: saved_state.Checks) {
    has_places =
      after.days.all_new_values(before.days, it => it, day_rules.has_place_for_everything)
    checks.guard_rule("no saved count or explanation is out of place", has_places)

    has_each_once = day_rules.has_no_repeats(after.pipeline)
      and after.old_pipelines.all(it => day_rules.has_no_repeats(it.stages))
      and after.days.all_new_values(
        before.days,
        it => it.tally.stages,
        it => day_rules.has_no_repeats(it),
      )
    checks.guard_rule("no stage is in the pipeline twice, now or on any day", has_each_once)
  }
}

// Whether the first day ever counted is no later than this one.
pub spec fn State.ever_had_count_by(self, day: Date) -> Bool {
  any earlier: Date { earlier <= day and @days.row(earlier) is not none }
}

// The same for the first day still counted. Zero is a count, and one that was cleared isn't.
pub spec fn State.still_has_count_by(self, day: Date) -> Bool {
  any earlier: Date {
    earlier <= day and @days.row(earlier) is some(ledger) and any _, counts in ledger.tally.counts {
      counts.received is not none or counts.sent is not none
    }
  }
}

// Other rules say that only an admin can do this, and that it's in the day's history.
spec fn is_given_current_pipeline(before: State, after: State, day: Date) -> Bool {
  after.pipeline == before.pipeline and after.days.row(day)?.tally.stages == before.pipeline
}

// Whether no day was removed, and `rule` is true of each one that was added or changed.
inline fn all_days(before: State, after: State, rule: fn(Ledger, Ledger) -> Bool) -> Bool {
  after.days.all_changes(before.days, (day, _, saved) => {
    saved is some(now) and rule(before.ledger_for(day), now)
  })
}
