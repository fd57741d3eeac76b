// What people do and read, as calls to the server. Each is about Sunday, unless it's given a day.
import calls { Edit, Seen }
import time { Date }
import server/scenarios { TestClient }
import ../closing { DayVersion, Standing }
import ../counts
import ../days
import ../explain
import ../explanation { Amount, Note }
import ../gaps { GapReport, Version }
import ../inbox
import ../overview
import ../period { Period }
import ../review
import ../spreadsheet
import ../tally { Count, Counts }
import ./values { duplicates, sunday }

// ## Counts and stages

pub fn enter(engineer: TestClient, stage: Int, received: Count?, sent: Count?, day: Date = sunday) {
  shown = engineer.send(Server.days.report(day)).stages.first_where(it => it.id == stage)?.counts
  change = Edit.of(shown else Counts {}, Counts { received, sent })
  _ = engineer.send(Server.counts.save(day, stage, change))
}

pub fn restage(caller: TestClient, day: Date = sunday) {
  route = caller.send(Server.days.report(day)).new_route else never
  caller.send(Server.days.use_current_pipeline(Seen.of(route)))
}

// ## Explanations

// A step's id is its two stages' numbers, as in "1-1" inside Arrival, or "1-2" for its handover.
pub fn gap_at(viewer: TestClient, step_id: Str, day: Date = sunday) -> GapReport {
  viewer.send(Server.gaps.report(day, step_id))
}

pub fn propose(author: TestClient, step_id: Str, amount: Amount, day: Date = sunday) -> Version {
  gap = gap_at(author, step_id, day: day)
  author.send(Server.explain.propose(Seen.of(gap.version), duplicates(amount)))
  gap_at(author, step_id, day: day).explanations[gap.explanations.size].version
}

pub fn revise_to(author: TestClient, seen: Version, amount: Int) {
  shown = gap_at(author, "1-1", day: seen.day).explanations[0].details
  _ = author.send(Server.explain.revise(Seen.of(seen), Edit.of(shown, duplicates(amount))))
}

pub fn accept(lead: TestClient, seen: Version) { lead.send(Server.review.accept(Seen.of(seen))) }

pub fn in_review(viewer: TestClient) -> List<Version> {
  viewer.send(Server.inbox.current()).in_review.map(it => it.explanation.version)
}

pub fn batch_as_seen(versions: [Version]) -> Seen<List<Version>> {
  Seen<List<Version>>.of(versions)
}

pub fn accept_together(caller: TestClient, versions: [Version]) {
  caller.send(Server.review.accept_batch(batch_as_seen(versions)))
}

// ## Closing

pub fn standing_of(viewer: TestClient, day: Date = sunday) -> Standing {
  viewer.send(Server.days.report(day)).standing
}

pub fn days_as_seen(viewer: TestClient, days: [Date]) -> Seen<List<DayVersion>> {
  Seen.of(days.map(day => standing_of(viewer, day: day).version))
}

pub fn close_days(caller: TestClient, days: [Date]) {
  caller.send(Server.closing.close(days_as_seen(caller, days)))
}

pub fn reopen_day(caller: TestClient, day: Date = sunday, reason: Note = "Billing has new logs.") {
  caller.send(Server.closing.reopen(Seen.of(standing_of(caller, day: day).version), reason))
}

pub fn is_closed(viewer: TestClient, day: Date = sunday) -> Bool {
  standing_of(viewer, day: day).closing is not none
}

// ## The CSV

// The CSV of that period's overview, without the quotes that it may put round any cell.
pub fn sheet_of(viewer: TestClient, period: Period) -> Text {
  days = viewer.send(Server.overview.of_period(period)).days.map(it => it.day)
  viewer.send(Server.spreadsheet.of_days(days)).replace("\"", "")
}

// The last week's rows, without their headings.
pub fn sheet_rows(viewer: TestClient) -> List<Text> {
  sheet_of(viewer, Period { length: 7 }).lines()[1..].map(line => Text(line))
}
