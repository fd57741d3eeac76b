import calls { Seen }
import test_tabs { css }
import server/scenarios
import ./explain
import ./helpers/actions { accept, enter, gap_at, propose, restage }
import ./helpers/exchange {
  Exchange, arrival, auction, billing, enter_four_days, enter_usual_counts, set_up,
}
import ./helpers/screens { download_days, extent_in, readings, stats }
import ./helpers/settled_day { enter_settled_day, set_handover_tolerances, set_up_with_filtering }
import ./helpers/values { february, today }
import ./main { play }
import ./pipeline
import ./review
import ./tolerances

with scenarios, test_tabs

test "the overview adds up a period, without letting a surplus cancel a loss" {
  play(() => {
    us = set_up()
    enter_four_days(us)
    tab = us.lena.open_tab("/")
    expect tab.is_visible("Feb 25, 2027 to Feb 28, 2027")

    // 1,400 is explained and 3,370 isn't, so that's 29.35%.
    expect stats(tab) == ["at least 3,370", "29.3%", "1 of 4", "6"]
    expect tab.is_visible("3,100 lost, 270 extra")
    expect readings(tab) == ["400 lost, 70 extra", "200 extra", "2,200 lost", "0", "500 lost"]
    expect tab.texts(css(".chart small")) == List.filled(5, Text("unknown on 1 day"))
    expect tab.texts(css(".reasons span:not(.share)"))
      == ["Outage", "800", "Duplicates removed", "600"]
    expect extent_in(tab, ".reasons li:nth-child(2)", ".reasons li:nth-child(2) .share") == (0, 75)
  })
}

test "only what's accepted counts as explained, so a corrected count takes its share back" {
  play(() => {
    us = set_up()
    enter_four_days(us)
    us.lena.send(Server.review.reject(Seen.of(propose(us.cy, "3-3", 20)), "No."))
    us.cy.send(Server.explain.withdraw(Seen.of(propose(us.cy, "3-3", 30))))
    enter(us.ann, arrival, 10_030, 9_000)
    tab = us.lena.open_tab("/")

    // Sunday's 600 was reopened, which leaves Thursday's 800 of 4,800.
    expect stats(tab)[..2] == ["at least 4,000", "16.6%"]
    expect tab.texts(css(".reasons span:not(.share)")) == ["Outage", "800"]
  })
}

test "the grid has each day's steps, and leads to their gaps" {
  play(() => {
    us = set_up()
    enter_four_days(us)
    tab = us.lena.open_tab("/")
    expect tab.texts(css(".day-total")) == ["3,300", "unknown", "70", "0"]
    expect tab.texts(css(".heat")).chunks(5).map(row => row.join(" | ")) == [
      "400 | 200 extra | 2.2K | · | 500",
      "? | ? | ? | ? | ?",
      "70 extra | · | · | · | ·",
      " | · | · | · | ·",
    ]
    tab.click("Inside Arrival, Thu, Feb 25: fully explained")
    expect tab.address() == "/days/2027-02-25/gaps/1-1"
  })
}

test "a period has just the days that were chosen, and today once it has a count" {
  play(() => {
    us = set_up()
    tab = us.lena.open_tab("/")
    expect tab.is_visible("There are no counts for these days.")
    enter_four_days(us)
    enter(us.ann, arrival, 9, 0, day: february(1))
    tab.click("7 days")
    expect tab.is_visible("Feb 22, 2027 to Feb 28, 2027")
    enter(us.ann, arrival, 1, 0, day: today)
    tab.visit("/?length=7&until=2099-01-01")
    expect tab.is_visible("Feb 23, 2027 to Mar 1, 2027")
    tab.type("Up to", "2027-02-03")
    tab.press("tab")
    expect stats(tab) == ["at least 9", "0.0%", "0 of 3", "16"]
  })
}

test "a period in which the pipeline changed has the steps of both" {
  play(() => {
    us = set_up()
    enter_usual_counts(us, day: february(27))
    us.admin.send(Server.pipeline.set_retired(auction, true))
    restage(us.admin)
    enter(us.ann, arrival, 100, 100)
    enter(us.cy, billing, 90, 90)
    tab = us.lena.open_tab("/")
    expect tab.texts(css(".chart .step"))[1] == "Arrival → Billing"
    expect readings(tab) == ["1,000 lost", "10 lost", "500 lost", "200 extra", "2,200 lost", "0"]
    expect tab.count(css(".heat")) == 8
  })
}

test "the largest counts add up exactly on the page" {
  play(() => {
    us = set_up()
    for day in 18..=28 {
      enter(us.ann, arrival, 999_999_999_999_999, 0, day: february(day))
    }

    tab = us.lena.open_tab("/")
    expect stats(tab)[0] == "at least 10,999,999,999,999,989"
  })
}

test "a day is reconciled only with every count in and every gap accepted" {
  play(() => {
    us = set_up()
    enter(us.ann, arrival, 100, 90)
    enter(us.cy, billing, 90, 90)
    accept(us.lena, propose(us.ann, "1-1", 10))

    // Nothing changed across Auction, but its own counts may still disagree.
    expect stats(us.lena.open_tab("/days/2027-02-28"))[3] == "unknown"
    expect stats(us.lena.open_tab("/")) == ["unknown", "100%", "0 of 1", "2"]

    // They do, by a surplus and a loss that cancel.
    enter(us.bo, auction, 95, 90)
    accept(us.lena, propose(us.bo, "1-2", 5))
    last = propose(us.bo, "2-2", 5)
    expect stats(us.lena.open_tab("/")) == ["5", "75.0%", "0 of 1", "0"]
    accept(us.lena, last)
    expect stats(us.lena.open_tab("/")) == ["0", "100%", "1 of 1", "0"]
  })
}

test "a day whose total is unknown isn't sorted among those with nothing unexplained" {
  play(() => {
    us = set_up()
    enter_four_days(us)
    tab = us.lena.open_tab("/")
    tab.click("In all")
    expect tab.texts(css(".day-total")) == ["0", "70", "3,300", "unknown"]
  })
}

test "the overview and the CSV have every day that's due once, however long it's had no counts" {
  play(() => {
    us = set_up()
    enter_usual_counts(us, day: today.plus_days(-60) else never)
    due = List.filled_by(60, age => today.plus_days(-1 - age) else never)
    shown = us.lena.send(Server.overview.of_period(Period { length: 90 }))
    expect shown.days.map(it => it.day) == due
    expect shown.days.map(it => it.missing_counts) == List.filled(59, 6) + [0]

    tab = us.lena.open_tab("/")
    tab.click("90 days")
    expect stats(tab)[2..] == ["0 of 60", "354"]
    expect tab.texts(css(".chart small")) == List.filled(5, Text("unknown on 59 days"))

    rows = download_days(tab)
    expect rows.size == 300 and rows == due.reversed().flat_map(day => List.filled(5, "{day}"))
  })
}

test "the share that's explained counts the change across missing counts, and says so" {
  play(() => {
    us = set_up()
    enter(us.ann, arrival, 1_000, 900)
    enter(us.cy, billing, 800, 800)
    accept(us.lena, propose(us.bo, "1-1", 100))
    tab = us.lena.open_tab("/")
    expect stats(tab) == ["at least 100", "50.0%", "0 of 1", "2"]
    expect tab.is_visible("of known gaps and changes across missing counts")
  })
}

test "a day is reconciled once no gap is over, and its other figures stay as they were" {
  play(() => {
    us = set_up_with_filtering()
    enter_settled_day(us)
    tab = us.lena.open_tab("/")
    expect stats(tab) == ["850", "99.5%", "0 of 1", "0"] and tab.count(css(".heat.within")) == 0

    set_handover_tolerances(us.admin)
    tab.reload()
    expect stats(tab) == ["850", "99.5%", "1 of 1", "0"]
    expect tab.texts(css(".heat.within")) == ["450", "400 extra"]
    expect tab.is_visible(
      "Arrival → Filtering, Sun, Feb 28: 450 lost unexplained, within tolerance"
    )

    enter(us.cy, billing, 800_401, 800_401)
    tab.reload()
    expect stats(tab)[2] == "0 of 1" and tab.texts(css(".heat.within")) == ["450"]

    // No gap is over now, but no tolerance excuses a missing count.
    for id in ["2-3", "3-3"] { us.admin.send(Server.tolerances.set(id, 10, february(1))) }
    enter(us.cy, billing, none, 800_401)
    tab.reload()
    expect stats(tab)[2..] == ["0 of 1", "1"]
  })
}
