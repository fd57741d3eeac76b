// What `State.rules` asks of each change to a day. Each function compares its ledger as it `was`
// with how it is `now`. They're written apart from the mutations, so that one slip can't fool both.
import ./ledger { Ledger }
import ./state { State }

pub fn only_own_counts(was: Ledger, now: Ledger, db: State, user_id: Str) -> Bool {
  was.tally.counts.all((stage, _) => now.tally.counts.has(stage))
    and now.tally.counts.all((stage, counts) => {
      was.tally.counts.get(stage) == counts
        or (db.stages.get(stage) is some(saved) and saved.member_ids.has(user_id))
    })
}

pub fn reopens_changed_gaps(was: Ledger, now: Ledger) -> Bool {
  now.explanations.all(one => {
    one.status is not :accepted or now.tally.gap(one.place) == was.tally.gap(one.place)
  })
}
