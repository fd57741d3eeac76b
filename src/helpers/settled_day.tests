// On a settled day the teams' logs nearly agree, and the losses inside stages are explained and
// accepted. The scenes about tolerances, batches and closing start from these.
import time { Date }
import server/scenarios { TestClient }
import ../gaps { Version }
import ../tolerances
import ./actions { accept, enter, propose }
import ./exchange { Exchange, arrival, billing, set_up }
import ./values { february, sunday }

pub const filtering = 2

// Bo runs Filtering.
pub fn set_up_with_filtering() -> Exchange { set_up(second_stage: "Filtering") }

pub fn enter_settled_counts(us: Exchange, day: Date = sunday) {
  enter(us.ann, arrival, 1_000_000, 900_000, day: day)
  enter(us.bo, filtering, 899_550, 800_000, day: day)
  enter(us.cy, billing, 800_400, 800_400, day: day)
}

// Returns Bo's explanations of the losses inside stages, which are in review.
pub fn enter_unreviewed_day(us: Exchange, day: Date = sunday) -> List<Version> {
  enter_settled_counts(us, day: day)
  [propose(us.bo, "1-1", 100_000, day: day), propose(us.bo, "2-2", 99_550, day: day)]
}

// This leaves handovers of 450 lost and 400 extra, which are over until they have tolerances.
pub fn enter_settled_day(us: Exchange, day: Date = sunday) {
  for seen in enter_unreviewed_day(us, day: day) { accept(us.lena, seen) }
}

// These make the handovers' limits just 450 and 400.
pub fn set_handover_tolerances(admin: TestClient) {
  for step_id in ["1-2", "2-3"] {
    admin.send(Server.tolerances.set(step_id, 0.05, february(1)))
  }
}

// Sunday is reconciled, and ready to close.
pub fn settled_sunday() -> Exchange {
  us = set_up_with_filtering()
  enter_settled_day(us)
  set_handover_tolerances(us.admin)
  us
}

// From this day of February on, each would be settled, but that its explanations are in review.
pub fn backlog_since(start: Int) -> Exchange {
  us = set_up_with_filtering()
  set_handover_tolerances(us.admin)
  for day in start..=28 { _ = enter_unreviewed_day(us, day: february(day)) }
  us
}

// What a day's history says of whoever settled it.
pub const both_acceptances: List<Text> = [
  "accepted an explanation of 100,000 lost (Inside Arrival)",
  "accepted an explanation of 99,550 lost (Inside Filtering)",
]
