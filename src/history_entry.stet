// A line in a day's history.
import ./explanation { Explanation, Stamp }
import ./ledger { Ledger }
import ./stage { StageId }
import ./tally { Counts }

pub data Recount { stage: StageId, was: Counts, now: Counts }

// An explanation is kept whole, as it was just after the change, so no earlier wording is lost.
pub type Change = counted(Recount) | explained(Explanation) | restaged(List<StageId>)

pub data Entry { stamp: Stamp, change: Change }

// Comparing the two ledgers finds side effects too, such as what a new count has reopened.
pub fn changes_between(was: Ledger, now: Ledger) -> List<Change> {
  var changes = List<Change>()
  if now.tally.stages != was.tally.stages { changes.push(:restaged(now.tally.stages)) }
  for stage in now.tally.stages {
    recount = Recount { stage, was: was.tally.counts_of(stage), now: now.tally.counts_of(stage) }
    if recount.was != recount.now { changes.push(:counted(recount)) }
  }

  for number, one in now.explanations {
    if was.explanations.get(number) != one { changes.push(:explained(one)) }
  }

  changes
}
