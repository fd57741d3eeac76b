// Where the overview starts once counts have been cleared.
import test_tabs { css }
import time { Date }
import server/scenarios
import ./helpers/actions { enter, gap_at, propose, sheet_rows }
import ./helpers/exchange { Exchange, arrival, auction, billing, set_up }
import ./helpers/screens { stats }
import ./helpers/values { february, friday, sunday, today }
import ./main { play }
import ./tally { Count }

with scenarios, test_tabs

fn enter_everywhere(us: Exchange, count: Count?, day: Date) {
  enter(us.ann, arrival, count, count, day: day)
  enter(us.bo, auction, count, count, day: day)
  enter(us.cy, billing, count, count, day: day)
}

// How many days are reconciled, and how many counts are missing.
fn progress(us: Exchange) -> List<Text> { stats(us.lena.open_tab("/"))[2..] }

test "a count on the wrong date stops affecting the overview once it's cleared, even a zero" {
  play(() => {
    (us, wrong_day) = (set_up(), Date { year: 2026, month: 2, day: 28 })
    enter_everywhere(us, 100, sunday)
    enter(us.ann, arrival, 0, 5, day: wrong_day)
    expect progress(us) == ["1 of 14", "78"]
    enter(us.ann, arrival, 0, none, day: wrong_day)
    expect progress(us) == ["1 of 14", "78"]
    enter(us.ann, arrival, none, none, day: wrong_day)
    expect progress(us) == ["1 of 1", "0"]
    expect sheet_rows(us.bo).map(row => Text(row.cut(',').0)) == List.filled(5, "{sunday}")
    expect us.bo.open_tab("/days/2026-02-28").texts(css(".history .detail"))
      == ["Received 0 → missing.", "Sent 5 → missing.", "Received 0. Sent 5."]
  })
}

test "a cleared day is missing its counts only while an earlier one has some" {
  play(() => {
    us = set_up()
    for day in 26..=28 { enter_everywhere(us, 100, february(day)) }
    enter_everywhere(us, none, february(27))
    expect progress(us) == ["2 of 3", "6"]
    enter_everywhere(us, none, february(26))
    expect progress(us) == ["1 of 1", "0"]
    enter_everywhere(us, none, sunday)
    expect us.lena.open_tab("/").is_visible("There are no counts for these days.")
  })
}

test "a cleared day keeps its explanations, and the overview still ends on a cleared today" {
  play(() => {
    us = set_up()
    enter_everywhere(us, 100, sunday)
    for day in [friday, today] { enter(us.ann, arrival, 9, 5, day: day) }
    _ = propose(us.bo, "1-1", 4, day: friday)
    for day in [friday, today] { enter(us.ann, arrival, none, none, day: day) }

    tab = us.lena.open_tab("/")
    expect tab.is_visible("Feb 28, 2027 to Mar 1, 2027")
    tab.visit("/explanations")
    expect tab.texts(css(".explanation h3")) == ["4 lost: Duplicates removed"]
    expect gap_at(us.lena, "1-1", day: friday).explanations.size == 1
  })
}
