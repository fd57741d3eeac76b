// Plain values, which need no server.
import time { Date }
import ../explanation { Amount, Details, Stamp }
import ../gap_limits { DayTolerances, Setting, Tolerance, in_force }
import ../ledger { Ledger }
import ../tally { Count, Counts, Tally }

// Every scene starts on this Monday.
pub const today = Date { year: 2027, month: 3, day: 1 }
pub const sunday = february(28)
pub const saturday = february(27)
pub const friday = february(26)

pub fn february(day: Int) -> Date { Date.of(2027, 2, day) else never }

pub fn duplicates(amount: Amount) -> Details {
  Details { amount, reason: :duplicates, note: "Seen in the logs." }
}

// Gives each of a day's steps the same tolerance.
pub fn everywhere(ledger: Ledger, tolerance: Tolerance) -> DayTolerances {
  (places, stamp) = (ledger.tally.places(), Stamp { user_id: "admin", at: Moment.epoch() })
  in_force(places.map(place => Setting { place, tolerance, start: today, stamp }), today, places)
}

// Numbers the stages from 1. Each pair is what one received and sent.
pub fn tally_of(pairs: [(Count?, Count?)]) -> Tally {
  var tally = Tally { stages: [] }
  for i, (received, sent) in pairs {
    tally.stages.push(i + 1)
    tally.counts[i + 1] = Counts { received, sent }
  }

  tally
}
