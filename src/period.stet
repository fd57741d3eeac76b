// A run of days that a screen covers.
import time { Date }

// The limit keeps a query's work from growing with the log.
pub type Length = Int where 1 <= it <= 92, "Choose a period of up to 92 days."
pub type Days = List<Date> where it.size <= 92, "Choose up to 92 days."

// With no `until`, a period runs up to now.
pub data Period { length: Length, until: Date? = none }

// `latest` is a number of days since 1970.
pub spec fn Period.covers(self, day: Date, latest: Int) -> Bool {
  last = if @until is some(chosen) { min(time.epoch_day(chosen), latest) } else { latest }
  last - @length < time.epoch_day(day) <= last
}

pub spec fn is_newest_first(days: [Date]) -> Bool {
  every i, day in days {
    every j in 0..i { days[j] > day }
  }
}

// None is later than `latest`, which is where the period ends by default.
pub fn Period.days(self, latest: Date) -> List<Date> {
  claim every day: Date { result.has(day) == @covers(day, time.epoch_day(latest)) }
  claim is_newest_first(result)

  last = if @until is some(chosen) and chosen < latest { chosen } else { latest }
  by_age = List.filled_by(@length, age => last.plus_days(-age))
  prove every day: Date {
    if @covers(day, time.epoch_day(latest)) {
      by_age[time.epoch_day(last) - time.epoch_day(day)] == some(day)
    }
  } by {
    time.epoch_day_round_trip(day)
  }

  by_age.filter_map(day => day)
}
