import test_tabs { BrowserTab, css }
import server/scenarios
import ./helpers/actions { accept, enter, propose }
import ./helpers/exchange { arrival, billing, enter_usual_counts, set_up }
import ./helpers/screens { extent_in, readings, sunday_path }
import ./helpers/settled_day { enter_settled_day, settled_sunday }
import ./helpers/values { february }
import ./main { play }

with scenarios, test_tabs

fn extent(tab: BrowserTab, row: Int, selector: Str) -> (Int, Int) {
  extent_in(tab, ".chart li:nth-child({row}) .track", ".chart li:nth-child({row}) {selector}")
}

test "the chart draws what's unexplained at every step, to one scale" {
  play(() => {
    us = set_up()
    enter_usual_counts(us)
    accept(us.lena, propose(us.bo, "2-2", 1_400))
    accept(us.lena, propose(us.cy, "3-3", 500))
    _ = propose(us.ann, "1-1", 250)
    accept(us.lena, propose(us.ann, "1-1", 400))
    _ = propose(us.bo, "1-2", 50)
    tab = us.ann.open_tab(sunday_path)
    expect tab.texts(css(".chart .step")) == [
      "Inside Arrival", "Arrival → Auction", "Inside Auction", "Auction → Billing",
      "Inside Billing",
    ]
    expect readings(tab) == ["600 lost", "200 extra", "800 lost", "0", "0"]

    // The scale runs from 200 extra to 800 lost, so zero is a fifth of the way along.
    expect extent(tab, 1, ".bar") == (20, 80) and extent(tab, 1, ".in-review") == (55, 80)
    expect extent(tab, 2, ".bar") == (0, 20) and extent(tab, 3, ".bar") == (20, 100)
    expect extent(tab, 2, ".in-review") == (0, 5) and tab.count(css(".chart .bar")) == 3

    // Of the 1,000 lost inside Arrival, 400 is explained and 250 is in review.
    meter = ".gap[href$='1-1'] .meter"
    expect extent_in(tab, meter, "{meter} .explained") == (0, 40)
    expect extent_in(tab, meter, "{meter} .in-review") == (40, 65)
  })
}

test "a step with a missing count is unknown and not zero, and the loss across it is drawn apart" {
  play(() => {
    us = set_up()
    enter(us.ann, arrival, 10_000, 9_000)
    enter(us.cy, billing, 7_000, 7_000)
    tab = us.ann.open_tab(sunday_path)
    expect readings(tab) == ["1,000 lost", "unknown", "unknown", "unknown", "0", "2,000 lost"]
    expect tab.texts(css(".chart .step"))[5] == "Across missing counts"
  })
}

test "both charts grey a gap that's within, apart from what's in review, and none that's over" {
  play(() => {
    us = settled_sunday()
    tab = us.lena.open_tab(each("/", sunday_path))
    expect readings(tab) == ["0", "450 lost", "0", "400 extra", "0"]
    expect tab.texts(css(".chart small")) == ["450 within", "400 within"]
    expect extent(tab, 2, ".bar") == (47, 100) and extent(tab, 2, ".within") == (47, 100)
    expect extent(tab, 4, ".bar") == (0, 47) and extent(tab, 4, ".within") == (0, 47)

    _ = propose(us.bo, "1-2", 170)
    _ = propose(us.bo, "2-3", 85)
    tab.reload()
    expect extent(tab, 2, ".within") == (47, 80) and extent(tab, 2, ".in-review") == (80, 100)
    expect extent(tab, 4, ".within") == (10, 47) and extent(tab, 4, ".in-review") == (0, 10)

    enter(us.cy, billing, 800_401, 800_401)
    tab.reload()
    expect readings(tab)[3] == "401 extra" and tab.count(css(".chart li:nth-child(4) .within")) == 0
  })
}

test "a period's bar is grey for just the days on which its gap is within" {
  play(() => {
    us = settled_sunday()
    enter_settled_day(us, day: february(27))
    enter(us.cy, billing, 800_700, 800_700, day: february(27))
    tab = us.lena.open_tab("/")
    expect readings(tab) == ["0", "900 lost", "0", "1,100 extra", "0"]
    expect extent(tab, 4, ".bar") == (0, 55) and extent(tab, 4, ".within") == (0, 20)
  })
}
