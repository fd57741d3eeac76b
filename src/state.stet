// What the server saves, and the rules that it follows. Rows are held in memory, and each change is
// synced to a log on disk before the reply is sent.
import calls
import time { Date }
import server/members
import server/saved_state
import server/store
import ./checked_rules
import ./explanation { Stamp }
import ./gap_limits { DayTolerances, Setting, in_force, tolerance_on }
import ./history_entry { Entry }
import ./ledger { Ledger }
import ./proved_rules
import ./roles { Role }
import ./stage { Stage, StageId }
import ./tally { Place, is_step }

// A form shows the message that follows each `where`.
pub type UserName = Text
  where not it.is_blank() and it.char_count() <= 100, "Enter a name of up to 100 characters."

// A day is unsettled while one of its explanations waits for a lead or for its author. On a
// closed day, a rejected one waits for nobody. It's counted while it has a count.
pub data DayIndexes { unsettled: store.Index<Date>, counted: store.Index<Date> }

pub DayIndexes is store.Indexes<Date, Ledger> {
  fn add_keys(edit self, day: Date, ledger: Ledger) {
    if ledger.tally.has_count() { @counted.add(day) }
    if ledger.is_closed() { return }
    if ledger.explanations.any(one => one.status.is_unsettled()) { @unsettled.add(day) }
  }
}

// By who made a change and on which date, whichever day it's about.
pub data HistoryIndexes { allowance_used: store.Index<(Text, Date)> }

pub HistoryIndexes is store.Indexes<(Date, Text), Entry> {
  fn add_keys(edit self, _key: (Date, Text), entry: Entry) {
    @allowance_used.add_amount((entry.stamp.user_id, time.date(entry.stamp.at)), entry.weight())
  }
}

// The stages that the pipeline had just before a change. They're kept by the days from `first_day`,
// which was then the first day ever counted, up to the day before the change. A count can be for
// any past year, so those days don't each get a row.
pub data OldPipeline { stages: List<StageId>, first_day: Date, replaced_on: Date }

pub type State {
  // By user id. Show these to others, and not email addresses.
  pub names: store.Table<Text, UserName> = store.Table(),

  // Who last sent each open invitation, by the id of whoever it's for. One that was sent before
  // these were recorded has no row.
  pub inviters: store.Table<Text, Text> = store.Table(),
  pub stages: store.Table<StageId, Stage> = store.Table(),

  // The stages that requests pass through now, in order. Any other stage is retired.
  pub pipeline: List<StageId> = [],

  // The oldest comes first. Only an admin's change to the pipeline adds one, so it stays short.
  pub old_pipelines: List<OldPipeline> = [],

  // The steps' tolerances, numbered in the order that they were set.
  pub settings: store.Table<Int, Setting> = store.Table(),
  pub days: store.Table<Date, Ledger, store.InMemory, DayIndexes> = store.Table(),

  // By day, and then in order.
  pub history: store.Table<(Date, Text), Entry, store.InMemory, HistoryIndexes> = store.Table(),
}

pub fn State.stage(self, id: StageId) -> Stage {
  @stages.get(id) else fail calls.not_found("There's no such stage.")
}

// A day is saved at its first count, or when an admin changes its stages. Until then it follows the
// pipeline, unless it has kept an old one.
pub fn State.ledger_for(self, day: Date) -> Ledger {
  @days.get(day) else Ledger(stages_kept_by(@old_pipelines, day) else @pipeline)
}

pub fn State.started_ledger(self, day: Date) -> Ledger {
  @days.get(day) else fail calls.not_found("That day has no counts yet.")
}

// The oldest wins, since the day had already kept that one when the others were replaced.
fn stages_kept_by(old_pipelines: [OldPipeline], day: Date) -> List<StageId>? {
  old_pipelines.first_where(it => it.first_day <= day < it.replaced_on)?.stages
}

// `ledger` is that day's.
pub fn State.tolerances_for(self, day: Date, ledger: Ledger) -> DayTolerances {
  // No setting reaches a closed day.
  claim match ledger.closure {
    :closed(closing) => identical(result, closing.tolerances)
    else => every place: Place {
      if is_step(ledger.tally.stages, place) {
        result.at(place) == tolerance_on(@settings.all().values(), day, place)
      }
    }
  }

  if ledger.closure is :closed(closing) { return closing.tolerances }
  in_force(@settings.all().values(), day, ledger.tally.places())
}

// Whatever an admin sets later, the screens show a closed day as reconciled.
pub proof fn closed_days_are_reconciled(db: State, day: Date) {
  spec ledger = db.ledger_for(day)
  claim if ledger.is_closed() { ledger.is_reconciled(db.tolerances_for(day, ledger)) }
}

// The first day that has had a count, even if that was cleared. Days keep their stages from here
// on, so no earlier one has old stages for an admin to change.
pub fn State.first_day_ever_counted(self) -> Date? {
  claim every day: Date {
    @ever_had_count_by(day) == (result is some(first) and first <= day)
  }

  @days.all().limit(1).keys().first()
}

// The first day that has a count now, which is where the overview starts.
pub fn State.first_day_still_counted(self) -> Date? {
  claim every day: Date {
    @still_has_count_by(day) == (result is some(first) and first <= day)
  }

  @days.all_by(it => it.counted).limit(1).keys().first()
}

// The rules and the screens' claims all start from `ledger_for`, so they'd share a mistake in it.
pub proof fn ledger_is_as_saved(db: State, day: Date) {
  spec ledger = db.ledger_for(day)
  claim match db.days.row(day) {
    some(saved) => ledger == saved
    none => ledger.tally.stages == (stages_kept_by(db.old_pipelines, day) else db.pipeline)
      and ledger.tally.counts.size == 0
      and ledger.explanations.is_empty()
  }
}

pub State is store.Tables

pub const database = saved_state.Database<State>.new()

// Users sign in with an email address that they've shown is theirs. Their session is in a cookie.
pub const store_options: saved_state.Options = saved_state.Options {
  members: members.Options {
    token_transport: :cookie,
    names: :confirmed_emails,
    // So that an admin who leaves can be removed by another.
    top_role: Role.admin.rank(),
  },
}

pub State is saved_state.Stored {
  keeps_members = true
  keeps_jobs = true
  staff_role = Role.lead.rank()  // The lowest rank for an export that takes `Staff`.

  // This runs after every change. If a rule is broken, nothing is saved, and the log names the
  // first that was. Those in proved_rules are also proved never to be broken, by any mutation.
  fn rules(before: State, after: State, edit tx: saved_state.Tx) {
    // A new table won't compile until it's listed here, so that its rules aren't forgotten.
    State {
      names: _,
      inviters: _,
      stages: _,
      pipeline: _,
      old_pipelines: _,
      settings: _,
      days: _,
      history: _,
    } = after

    // People.
    checked_rules.only_admins_name_others(before, after, edit tx)
    proved_rules.names_are_free(before, after, edit tx)
    proved_rules.invitations_name_their_sender(before, after, edit tx)
    checked_rules.senders_are_still_admins(after, edit tx)

    // The pipeline.
    proved_rules.only_admins_change_pipeline(before, after, edit tx)
    proved_rules.no_stage_is_deleted(before, after, edit tx)
    proved_rules.nothing_loses_its_place(before, after, edit tx)

    // This one is never run. Its `proved require` has to be here, since a function only passes its
    // callees' on to the mutations if it has one of its own.
    if not tx.skips_proof {
      proved require proved_rules.past_days_keep_stages(before, after, tx.now)
    }

    // Tolerances.
    proved_rules.only_admins_set_tolerances(before, after, edit tx)
    proved_rules.settings_are_only_added_to(before, after, edit tx)

    // Closed days.
    proved_rules.closed_days_stay_as_they_are(before, after, edit tx)
    proved_rules.only_leads_close_or_reopen(before, after, edit tx)
    proved_rules.days_are_closed_fairly(before, after, edit tx)

    // Counts.
    proved_rules.only_teams_count(before, after, edit tx)
    proved_rules.changed_gaps_are_reopened(before, after, edit tx)
    proved_rules.counts_reopen_no_others(before, after, edit tx)

    // Explanations.
    proved_rules.only_authors_write(before, after, edit tx)
    proved_rules.only_leads_decide(before, after, edit tx)
    proved_rules.statuses_move_in_order(before, after, edit tx)
    proved_rules.each_change_is_a_revision(before, after, edit tx)
    proved_rules.claims_fit_known_gaps(before, after, edit tx)

    // Days and their history.
    proved_rules.saved_days_have_begun(before, after, edit tx)
    proved_rules.changes_are_in_history(before, after, edit tx)
    proved_rules.history_is_only_added_to(before, after, edit tx)
    checked_rules.history_is_within_allowance(before, after, edit tx)
  }

  // This runs after every change too, and at a start on the rows that another release saved.
  fn invariants(before: State, after: State, edit checks: saved_state.Checks) {
    checked_rules.everything_has_a_place(before, after, edit checks)
    checked_rules.no_stage_comes_twice(before, after, edit checks)
  }
}

// Whether the first day ever counted is no later than this one.
pub spec fn State.ever_had_count_by(self, day: Date) -> Bool {
  any earlier: Date { earlier <= day and @days.row(earlier) is not none }
}

// The same for the first day still counted. Zero is a count, and one that was cleared isn't.
pub spec fn State.still_has_count_by(self, day: Date) -> Bool {
  any earlier: Date {
    earlier <= day and @days.row(earlier) is some(ledger) and any _, counts in ledger.tally.counts {
      counts.received is not none or counts.sent is not none
    }
  }
}
