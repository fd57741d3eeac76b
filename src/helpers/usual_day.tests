// Days on which the teams' logs nearly agree, for the scenes about tolerances and closing.
import time { Date }
import server/scenarios { TestClient }
import ../gaps { Version }
import ../tolerances
import ./actions { accept, enter, propose }
import ./exchange { Exchange, arrival, billing, set_up }
import ./values { february, sunday }

pub const filtering = 2

// Bo runs Filtering.
pub fn set_up_with_filtering() -> Exchange { set_up(second_stage: "Filtering") }

pub fn enter_usual_day_counts(us: Exchange, day: Date = sunday) {
  enter(us.ann, arrival, 1_000_000, 900_000, day: day)
  enter(us.bo, filtering, 899_550, 800_000, day: day)
  enter(us.cy, billing, 800_400, 800_400, day: day)
}

// Returns Bo's explanations of the losses inside stages, which are in review.
pub fn enter_unreviewed_day(us: Exchange, day: Date = sunday) -> List<Version> {
  enter_usual_day_counts(us, day: day)
  [propose(us.bo, "1-1", 100_000, day: day), propose(us.bo, "2-2", 99_550, day: day)]
}

// The losses inside stages are explained, which leaves handovers of 450 lost and 400 extra.
pub fn enter_usual_day(us: Exchange, day: Date = sunday) {
  for seen in enter_unreviewed_day(us, day: day) { accept(us.lena, seen) }
}

// These make the handovers' limits just 450 and 400.
pub fn set_usual_tolerances(admin: TestClient) {
  for step_id in ["1-2", "2-3"] {
    admin.send(Server.tolerances.set(step_id, 0.05, february(1)))
  }
}

// Sunday is reconciled, and ready to close.
pub fn usual_sunday() -> Exchange {
  us = set_up_with_filtering()
  enter_usual_day(us)
  set_usual_tolerances(us.admin)
  us
}

// February's last days are usual, from this one on, and their explanations are in review.
pub fn backlog_since(first_day: Int) -> Exchange {
  us = set_up_with_filtering()
  set_usual_tolerances(us.admin)
  for day in first_day..=28 { _ = enter_unreviewed_day(us, day: february(day)) }
  us
}

pub const usual_lines: List<Text> = [
  "accepted an explanation of 100,000 lost (Inside Arrival)",
  "accepted an explanation of 99,550 lost (Inside Filtering)",
]
