// An exchange of a realistic size, for checking layouts and for taking screenshots.
import calls { Seen }
import time { Date }
import server/scenarios { TestClient }
import ../../share/reasons { Reason }
import ../explain
import ../explanation { Amount, Details }
import ../gaps { Version }
import ./accounts { invited, signed_in }
import ./actions { accept, enter, gap_at }
import ./exchange { engineer_of }
import ./values { sunday }

pub data BusyExchange { lead: TestClient, engineers: List<TestClient> }

// Each stage loses this many events in a thousand, and usually explains them in this way.
table BusyStage | title: Str | team: Str | engineer: Str | losses: Int | reason: Reason
    | note: Str {
  arrival   | "Arrival"   | "Edge"            | "Amara" | 8   | :duplicates      | "The same request id came twice within 2s. See the dedupe job's report."
  filtering | "Filtering" | "Traffic Quality" | "Tomas" | 61  | :invalid_traffic | "Data-center addresses and known bots, by the IAB list."
  auction   | "Auction"   | "Marketplace"     | "Priya" | 240 | :no_bid          | "No bid above the floor price."
  delivery  | "Delivery"  | "Ad Serving"      | "Jonas" | 33  | :timeouts        | "The creative didn't render before the page closed."
  billing   | "Billing"   | "Revenue Systems" | "Mei"   | 4   | :duplicates      | "Impression beacons that fired twice."
}

// The latest day is Sunday, and Delivery hasn't entered Saturday's counts.
pub fn busy_exchange(day_count: Int) -> BusyExchange {
  us = BusyExchange {
    lead: invited("Lena", :lead).0,
    engineers: BusyStage.all.map(it => engineer_of(it.title, it.team, it.engineer)),
  }

  for age in reverse 0..day_count { fill_day(us, sunday.plus_days(-age) else never, age) }
  us
}

fn fill_day(us: BusyExchange, day: Date, age: Int) {
  var count = 2_418_530_112 + age * 7_919_311 % 90_000_000
  for i, stage in BusyStage.all {
    if i > 0 and (age + i) % 3 == 0 {
      count -= (i * 1_310_471 + age * 86_243) * (if i == 3 { -1 } else { 1 })
    }

    lost = count * stage.losses / 1_000
    if age != 1 or stage is not :delivery {
      enter(us.engineers[i], i + 1, count, count - lost, day: day)
      amount = if (age + i) % 4 == 1 { lost - 1_204_113 * (i + 1) } else { lost }
      seen = explain_loss(us.engineers[i], day, stage, amount)
      if age > 1 or (age + i) % 4 != 0 { accept(us.lead, seen) }
    }

    count -= lost
  }
}

fn explain_loss(author: TestClient, day: Date, stage: BusyStage, amount: Amount) -> Version {
  step_id = "{Int(stage) + 1}-{Int(stage) + 1}"
  details = Details { amount, reason: stage.reason, note: stage.note }
  author.send(Server.explain.propose(Seen.of(gap_at(author, step_id, day: day).version), details))
  gap_at(author, step_id, day: day).explanations[0].version
}
