// A line in a day's history.
import ./explanation { Explanation, Note, Stamp }
import ./ledger { Ledger }
import ./stage { StageId }
import ./tally { Counts }

pub data Recount { stage: StageId, was: Counts, now: Counts }

// An explanation is kept whole, as it was just after the change, so no earlier wording is lost.
pub type Change =
  | counted(Recount)
  | explained(Explanation)
  | restaged(List<StageId>)
  | closed
  | reopened(Note)

pub data Entry { stamp: Stamp, change: Change }

// How much of its maker's daily allowance this uses: one, and another for each 1,000 bytes of text.
pub fn Entry.weight(self) -> Size {
  match @change {
    :explained(one) => 1 + (one.details.note.size + one.comment.size) / 1_000
    :reopened(reason) => 1 + reason.size / 1_000
    :counted(_) | :restaged(_) | :closed => 1
  }
}

// Comparing the two ledgers finds side effects too, such as what a new count has reopened.
pub fn changes_between(was: Ledger, now: Ledger) -> List<Change> {
  // Every difference is listed.
  claim now.tally.stages == was.tally.stages or result.has(:restaged(now.tally.stages))
  claim every stage in now.tally.stages {
    was.tally.counts_of(stage) == now.tally.counts_of(stage) or result.has(:counted(Recount {
      stage,
      was: was.tally.counts_of(stage),
      now: now.tally.counts_of(stage),
    }))
  }

  claim every number, one in now.explanations {
    was.explanations.get(number) == one or result.has(:explained(one))
  }

  claim if now.explanations.size > was.explanations.size { result.size > 0 }
  claim if now.closure != was.closure {
    match now.closure {
      :closed(_) => result.has(:closed)
      :reopened(reason) => result.has(:reopened(reason))
      :never_closed => true
    }
  }

  // Nothing is listed that didn't happen.
  claim every change in result {
    match change {
      :restaged(stages) => stages == now.tally.stages and stages != was.tally.stages
      :counted(recount) => recount.was == was.tally.counts_of(recount.stage)
        and recount.now == now.tally.counts_of(recount.stage)
        and recount.was != recount.now
      :explained(one) => any number, saved in now.explanations {
        saved == one and was.explanations.get(number) != one
      }
      :closed => now.closure != was.closure and now.is_closed()
      :reopened(reason) => now.closure != was.closure and now.closure == :reopened(reason)
    }
  }

  var changes = List<Change>()
  if now.tally.stages != was.tally.stages { changes.push(:restaged(now.tally.stages)) }
  for stage in now.tally.stages {
    recount = Recount { stage, was: was.tally.counts_of(stage), now: now.tally.counts_of(stage) }
    if recount.was != recount.now { changes.push(:counted(recount)) }
  }

  for number, one in now.explanations {
    if was.explanations.get(number) != one { changes.push(:explained(one)) }
  }

  if now.closure != was.closure {
    if now.is_closed() { changes.push(:closed) }
    if now.closure is :reopened(reason) { changes.push(:reopened(reason)) }
  }

  changes
}
