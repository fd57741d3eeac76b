// A small exchange, which most scenes start from.
import calls { Edit, Seen }
import time { Date }
import server/scenarios { TestClient }
import ../explain
import ../explanation { Details }
import ../history
import ../pipeline { StageDetails }
import ./accounts { invited, signed_in }
import ./actions { accept, enter, gap_at, propose }
import ./values { duplicates, february, sunday }

pub const arrival = 1
pub const auction = 2
pub const billing = 3

// Ann runs Arrival, Bo runs Auction and Cy runs Billing. Lena is a lead, and is on no team.
pub data Exchange {
  admin: TestClient,
  lena: TestClient,
  ann: TestClient,
  bo: TestClient,
  cy: TestClient,
}

pub fn set_up(second_stage: Str = "Auction") -> Exchange {
  Exchange {
    admin: signed_in("admin"),
    lena: invited("lena", :lead).0,
    ann: engineer_of("Arrival", "Edge", "ann"),
    bo: engineer_of(second_stage, "Marketplace", "bo"),
    cy: engineer_of("Billing", "Finance", "cy"),
  }
}

// Adds a stage, whose team is one new engineer.
pub fn engineer_of(stage_name: Str, team: Str, name: Str) -> TestClient {
  (engineer, id) = invited(name)
  details = StageDetails { name: stage_name, team, member_ids: [id] }
  signed_in("admin").send(Server.pipeline.add_stage(details))
  engineer
}

// The gaps are 1,000 lost, 200 extra, 2,200 lost, none, and 500 lost.
pub fn enter_usual_counts(us: Exchange, day: Date = sunday) {
  enter(us.ann, arrival, 10_000, 9_000, day: day)
  enter(us.bo, auction, 9_200, 7_000, day: day)
  enter(us.cy, billing, 7_000, 6_500, day: day)
}

// Sunday the 28th has the usual counts, and Saturday has none. Friday has a surplus inside Arrival,
// and Thursday is reconciled.
pub fn enter_four_days(us: Exchange) {
  enter_usual_counts(us)
  accept(us.lena, propose(us.ann, "1-1", 600))
  _ = propose(us.bo, "2-2", 2_000)

  for day in [february(25), february(26)] {
    enter(us.bo, auction, 500, 500, day: day)
    enter(us.cy, billing, 500, 500, day: day)
  }

  enter(us.ann, arrival, 430, 500, day: february(26))
  enter(us.ann, arrival, 1_300, 500, day: february(25))
  gap = gap_at(us.ann, "1-1", day: february(25)).version
  us.ann.send(Server.explain.propose(Seen.of(gap), Details {
    amount: 800,
    reason: :outage,
    note: "Power cut.",
  }))

  accept(us.lena, gap_at(us.ann, "1-1", day: february(25)).explanations[0].version)
}

// What Lena has done to a day, with the oldest first.
pub fn lenas_lines(us: Exchange, day: Date) -> List<Text> {
  us.bo.send(Server.history.of_day(day))
    .reversed()
    .filter(it => it.who == "lena")
    .map(it => it.what)
}
