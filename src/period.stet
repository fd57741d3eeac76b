// A run of days that a screen covers.
import time { Date }

// The limit keeps a query's work from growing with the log.
pub type Length = Int where 1 <= it <= 92, "Choose a period of up to 92 days."

// With no `until`, a period runs up to now.
pub data Period { length: Length, until: Date? = none }

// The newest comes first. None is later than `latest`, which is where the period ends by default.
pub fn Period.days(self, latest: Date) -> List<Date> {
  last = if @until is some(chosen) and chosen < latest { chosen } else { latest }
  List.filled_by(@length, age => last.plus_days(-age)).filter_map(day => day)
}
