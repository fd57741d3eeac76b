// Reading back what a screen shows.
import test_tabs { BrowserTab, css }
import time { Date }
import server/scenarios { TestClient, becomes_true }
import ./values { sunday }

// ## A day and the overview

pub const sunday_path = "/days/2027-02-28"

pub fn stats(tab: BrowserTab) -> List<Text> { tab.texts(css(".stats dd:first-of-type")) }

// The "Unexplained" total on a day's screen or the overview, and whether it's red.
pub fn total_at(viewer: TestClient, path: Str) -> (Text, Bool) {
  tab = viewer.open_tab(path)
  total = stats(tab)[if path.starts_with("/days/") { 3 } else { 0 }]
  is_red = tab.texts(css(".stats .danger")).has(total)
  tab.close()
  (total, is_red)
}

pub fn gap_sizes(tab: BrowserTab) -> List<Text> { tab.texts(css(".gap .size")) }

pub fn verdicts(tab: BrowserTab) -> List<Text> { tab.texts(css(".gap .verdict")) }

// A gap's tolerance, limit and verdict, as its drawer shows them.
pub fn drawer(viewer: TestClient, step_id: Str, day: Date = sunday) -> List<Text> {
  tab = viewer.open_tab("/days/{day}/gaps/{step_id}")
  figures = tab.texts(css(".against-limit dd"))
  tab.close()
  figures
}

// Downloads the overview's CSV, and returns the day of each of its rows. A tab that's offline comes
// back just after the press.
pub fn download_days(tab: BrowserTab) -> List<Text> {
  earlier = tab.downloads().size
  tab.click("Download as CSV")
  tab.set_network(:ok)
  expect becomes_true(30s, () => tab.downloads().size > earlier)
  [file] = tab.downloads()[earlier..] else never
  file.text().replace("\"", "").lines()[1..].map(row => Text(row.cut(',').0))
}

// ## The chart

pub fn readings(tab: BrowserTab) -> List<Text> { tab.texts(css(".chart .amount")) }

// Where a bar starts and ends, in whole percents of the room that it has.
pub fn extent_in(tab: BrowserTab, track_selector: Str, bar_selector: Str) -> (Int, Int) {
  (track, bar) = (tab.bounding_box(css(track_selector)), tab.bounding_box(css(bar_selector)))
  edges = [bar.x, bar.x + bar.width].map(
    x => ((x - track.x) / track.width * 100.0).round().to_int() else never
  )
  (edges[0], edges[1])
}

// ## The review queue

pub fn box_of_card(position: Int) -> Text {
  css(".queue > li:nth-child({position + 1}) input[type=checkbox]")
}

// A letter for each card: "x" if it's ticked, "o" if it isn't, and "-" if it has no box.
pub fn ticks(tab: BrowserTab) -> Text {
  List
    .filled_by(tab.count(css(".queue > li")), at => {
      if tab.count(box_of_card(at)) == 0 {
        "-"
      } else if tab.is_checked(box_of_card(at)) {
        "x"
      } else {
        "o"
      }
    })
    .join("")
}

pub fn batch_buttons(tab: BrowserTab) -> List<Text> { tab.texts(css(".batch button")) }
