// A small exchange, which most scenes start from.
import calls { Edit, Seen }
import time { Date }
import server/scenarios { TestClient }
import ./counts
import ./days
import ./explain
import ./explanation { Amount }
import ./gaps { GapReport, Version }
import ./helpers/accounts { invited, signed_in }
import ./ledger { duplicates }
import ./pipeline { StageDetails }
import ./review
import ./tally { Count, Counts }

pub const today = Date { year: 2027, month: 3, day: 1 }
pub const sunday = Date { year: 2027, month: 2, day: 28 }

pub fn february(day: Int) -> Date { Date.of(2027, 2, day) else never }

pub const arrival = 1
pub const auction = 2
pub const billing = 3

// Ann runs Arrival, Bo runs Auction and Cy runs Billing. Lena is a lead, and is on no team.
pub data Exchange {
  admin: TestClient,
  lena: TestClient,
  ann: TestClient,
  bo: TestClient,
  cy: TestClient,
}

pub fn set_up(second_stage: Str = "Auction") -> Exchange {
  Exchange {
    admin: signed_in("admin"),
    lena: invited("lena", :lead).0,
    ann: engineer_of("Arrival", "Edge", "ann"),
    bo: engineer_of(second_stage, "Marketplace", "bo"),
    cy: engineer_of("Billing", "Finance", "cy"),
  }
}

// Adds a stage, whose team is one new engineer.
pub fn engineer_of(stage_name: Str, team: Str, name: Str) -> TestClient {
  (engineer, id) = invited(name)
  details = StageDetails { name: stage_name, team, member_ids: [id] }
  signed_in("admin").send(Server.pipeline.add_stage(details))
  engineer
}

pub fn enter(engineer: TestClient, stage: Int, received: Count?, sent: Count?, day: Date = sunday) {
  shown = engineer.send(Server.days.report(day)).stages.first_where(it => it.id == stage)?.counts
  change = Edit.of(shown else Counts {}, Counts { received, sent })
  _ = engineer.send(Server.counts.save(day, stage, change))
}

// The gaps are 1,000 lost, 200 extra, 2,200 lost, none, and 500 lost.
pub fn enter_usual_counts(us: Exchange, day: Date = sunday) {
  enter(us.ann, arrival, 10_000, 9_000, day: day)
  enter(us.bo, auction, 9_200, 7_000, day: day)
  enter(us.cy, billing, 7_000, 6_500, day: day)
}

// A step's id is its two stages' numbers, as in "1-1" inside Arrival, or "1-2" for its handover.
pub fn gap_at(viewer: TestClient, step_id: Str, day: Date = sunday) -> GapReport {
  viewer.send(Server.gaps.report(day, step_id))
}

pub fn propose(author: TestClient, step_id: Str, amount: Amount, day: Date = sunday) -> Version {
  gap = gap_at(author, step_id, day: day)
  author.send(Server.explain.propose(Seen.of(gap.version), duplicates(amount)))
  gap_at(author, step_id, day: day).explanations[gap.explanations.size].version
}

pub fn accept(lead: TestClient, seen: Version) { lead.send(Server.review.accept(Seen.of(seen))) }
