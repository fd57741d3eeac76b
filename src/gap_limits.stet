// How much of a gap may stay unexplained. Two teams' logs never quite agree.
import time { Date }
import ./explanation { Stamp }
import ./tally { Count, Place }

// A percentage of a gap's earlier count.
pub type Tolerance = Decimal(3)
  where 0 <= it <= 10, "Enter a percentage from 0 to 10, with up to three decimals."

// An admin's choice of a step's tolerance, from the day `start` on.
pub data Setting { place: Place, tolerance: Tolerance, start: Date, stamp: Stamp }

// `settings` are in the order that they were made, which decides, and not that of their starts.
pub fn tolerance_on(settings: [Setting], day: Date, place: Place) -> Tolerance {
  claim every at, setting in settings {
    if setting.applies(day, place)
        and every later in settings[at + 1..] { not later.applies(day, place) } {
      result == setting.tolerance
    }
  }

  claim result == 0 or any setting in settings { setting.applies(day, place) }

  settings.last_where(it => it.place == place and it.start <= day)?.tolerance else 0
}

spec fn Setting.applies(self, day: Date, place: Place) -> Bool {
  @place == place and not @start > day
}

// The tolerance of each of a day's steps.
pub data DayTolerances { by_place: Map<Place, Tolerance> }

pub fn DayTolerances.at(self, place: Place) -> Tolerance { @by_place.get(place) else 0 }

pub fn in_force(settings: [Setting], day: Date, places: [Place]) -> DayTolerances {
  claim every place in places { result.at(place) == tolerance_on(settings, day, place) }

  DayTolerances { by_place: Map.of(places, place => (place, tolerance_on(settings, day, place))) }
}

pub type Verdict = clear | within | over

// `earlier` is the count that the limit is a share of.
pub data Judgment { earlier: Count, limit: Int, verdict: Verdict }

// A tolerance's units are thousandths of a percent.
const units_in_whole = 100_000

pub fn judge(unexplained: Int, earlier: Count, tolerance: Tolerance) -> Judgment {
  claim result.earlier == earlier

  // The limit is that percentage of the earlier count, rounded down.
  claim result.limit * 100_000 <= earlier * tolerance.units < (result.limit + 1) * 100_000
  claim (result.verdict is :clear) == (unexplained == 0)
  claim (result.verdict is :over) == (unexplained > result.limit or -unexplained > result.limit)

  // Rounding never lets more pass than the admin chose, and nothing excuses over a tenth.
  claim result.verdict is :over or unexplained.abs() * 100_000 <= earlier * tolerance.units
  claim result.verdict is :over or unexplained.abs() * 10 <= earlier

  limit = Int(i128(earlier) * tolerance.units / units_in_whole)
  verdict: Verdict = match unexplained.abs() {
    0 => :clear
    size if size <= limit => :within
    else => :over
  }

  Judgment { earlier, limit, verdict }
}
