// A small exchange, which most scenes start from.
import server/scenarios { TestClient }
import ./account { signed_in }
import ./people { invited }
import ./pipeline { StageDetails }

pub const arrival = 1
pub const auction = 2
pub const billing = 3

// Ann runs Arrival, Bo runs Auction and Cy runs Billing. Lena is a lead, and is on no team.
pub data Exchange {
  admin: TestClient,
  lena: TestClient,
  ann: TestClient,
  bo: TestClient,
  cy: TestClient,
}

pub fn set_up() -> Exchange {
  Exchange {
    admin: signed_in("admin"),
    lena: invited("lena", :lead).0,
    ann: engineer_of("Arrival", "Edge", "ann"),
    bo: engineer_of("Auction", "Marketplace", "bo"),
    cy: engineer_of("Billing", "Finance", "cy"),
  }
}

// Adds a stage, whose team is one new engineer.
pub fn engineer_of(stage_name: Str, team: Str, name: Str) -> TestClient {
  (engineer, id) = invited(name)
  details = StageDetails { name: stage_name, team, member_ids: [id] }
  signed_in("admin").send(Server.pipeline.add_stage(details))
  engineer
}
