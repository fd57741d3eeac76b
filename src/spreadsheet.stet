// A period's gaps as CSV.
import csv
import time { Date }
import server/backend { User }
import ./figures
import ./gap_limits { Judgment }
import ./ledger { Ledger }
import ./period { Days }
import ./state { State }
import ./tally { Place, Step }

const headings: List<Text> = [
  "Day", "Step", "Earlier count", "Later count", "Gap", "Unexplained", "Limit", "Verdict", "Closed",
]

// The page sends the days that it shows, since a period may have others by the time that it asks.
// The oldest comes first, and what isn't known is left blank.
export query of_days(_: User, db: State, days: Days) -> Text {
  var sheet = csv.Writer.for_people(',', [:general, :words])
  sheet.write_row(headings)
  for day in days.sorted() {
    ledger = db.ledger_for(day)
    tolerances = db.tolerances_for(day, ledger)
    for step in ledger.tally.steps() {
      write_step(edit sheet, db, day, ledger, step, ledger.judgment(step.place, tolerances))
    }
  }

  sheet.take_text()
}

// A blind spot gets a row of its own, so that each day's Gap column adds up.
fn write_step(
  edit sheet: csv.Writer,
  db: State,
  day: Date,
  ledger: Ledger,
  step: Step,
  judgment: Judgment?,
) {
  unexplained = figures.gap_figures(ledger, step.place)?.unexplained
  sheet.write_row(
    row(day, figures.title_of(db, step.place), ledger, step.place, unexplained, judgment)
  )
  if step.blind_spot is some(spot) {
    title = "Across missing counts since {figures.point_name(db, spot.since)}"
    sheet.write_row(
      row(day, title, ledger, Place { from: spot.since, to: step.place.to }, spot.size, none)
    )
  }
}

fn row(
  day: Date,
  title: Str,
  ledger: Ledger,
  place: Place,
  unexplained: Int?,
  judgment: Judgment?,
) -> List<Text> {
  tally = ledger.tally
  [
    "{day}",
    title,
    cell(tally.count(place.from)),
    cell(tally.count(place.to)),
    cell(tally.gap(place)),
    cell(unexplained),
    cell(judgment?.limit),
    judgment?.verdict.name else "",
    if ledger.is_closed() { "yes" } else { "no" },
  ]
}

fn cell(number: Int?) -> Text {
  if number is some(known) { "{known}" } else { "" }
}
