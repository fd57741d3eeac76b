import calls { Edit, Seen }
import test_tabs { BrowserTab, css }
import server/scenarios { becomes_true, wait }
import ./explain
import ./helpers/actions { close_days, enter, gap_at, is_closed, propose, reopen_day, sheet_rows }
import ./helpers/exchange { Exchange, billing, engineer_of }
import ./helpers/screens { stats, sunday_path }
import ./helpers/settled_day { enter_settled_day, filtering, settled_sunday }
import ./helpers/values { duplicates, february, sunday, today }
import ./history
import ./main { play }
import ./review

with scenarios, test_tabs

fn standing_text(tab: BrowserTab) -> Text { tab.texts(css(".closing > p")).join(" ") }

test "a lead closes a day, everyone sees who did and when, and reopening it needs a reason" {
  set_time_limit(120s)
  play(() => {
    us = settled_sunday()
    (tab, bo_tab) = (us.lena.open_tab(sunday_path), us.bo.open_tab(sunday_path))
    expect standing_text(bo_tab) == "This day is reconciled, and ready to close."
    expect bo_tab.count(css(".closing button")) == 0

    tab.click("Close the day")
    wait(1h)
    expect standing_text(bo_tab) == "Closed by lena on Mar 1, 2027, 9:00 AM."
    expect bo_tab.count(css(".closing button")) == 0

    tab.click("Reopen the day")
    for typed in ["", "  ", "x".repeat(2_001)] {
      tab.type("Why?", typed)
      tab.click("Reopen it")
      expect tab.count(css(".field-error")) == 1 and is_closed(us.bo)
    }

    tab.type("Why?", "Billing has new logs.")
    tab.click("Reopen it")
    expect tab.texts(css(".history .what"))[..2] == ["lena reopened the day", "lena closed the day"]
    expect tab.texts(css(".history .detail"))[0] == "Billing has new logs."

    tab.click("Close the day")
    expect is_closed(us.bo) and tab.count(css("dialog")) == 0
  })
}

test "a day that can't be closed says why" {
  play(() => {
    us = settled_sunday()
    enter_settled_day(us, day: today)
    _ = propose(us.bo, "1-2", 50)
    expect stats(us.lena.open_tab("/?until=2027-02-28"))[2] == "1 of 1"
    for (day, why) in [
      (today, "It hasn't ended in UTC."),
      (february(27), "6 counts are missing."),
      (sunday, "1 explanation is in review."),
    ] {
      tab = us.lena.open_tab("/days/{day}")
      expect standing_text(tab) == "This day can't be closed yet. {why}"
      expect tab.count(css(".closing button")) == 0
      expect close_days(us.lena, [day]) fails e and e.message.ends_with(why)
      tab.close()
    }
  })
}

test "a day that changes on the screen isn't closed by the next press" {
  play(() => {
    us = settled_sunday()
    tab = us.lena.open_tab(sunday_path)
    enter(us.cy, billing, 800_399, 800_399)
    expect becomes_true(5s, () => tab.is_visible("399 extra"))
    tab.click("Close the day")
    expect not is_closed(us.bo)
    tab.click("Close the day")
    expect is_closed(us.bo)
  })
}

test "a closed day's rejected explanation waits for nobody, until the day is reopened" {
  play(() => {
    us = settled_sunday()
    us.lena.send(Server.review.reject(Seen.of(propose(us.bo, "1-2", 50)), "No."))
    close_days(us.lena, [sunday])
    tab = us.bo.open_tab("/explanations")
    expect tab.is_visible("Sent back to you (0)") and tab.count(css("nav .badge")) == 0

    seen = Seen.of(gap_at(us.bo, "1-2").explanations[0].version)
    revision = Server.explain.revise(seen, Edit.of(duplicates(50), duplicates(40)))
    expect us.bo.send(revision) fails e and e.message.contains("closed")
    expect us.bo.send(Server.explain.withdraw(seen)) fails e and e.message.contains("closed")

    reopen_day(us.lena)
    tab.reload()
    expect tab.is_visible("Sent back to you (1)") and tab.texts(css("nav .badge")) == ["1"]
  })
}

test "a closed day's screens offer no change" {
  play(() => {
    us = settled_sunday()
    us.lena.send(Server.review.reject(Seen.of(propose(us.bo, "1-2", 50)), "No."))
    _ = engineer_of("Payout", "Treasury", "di")
    offers = [
      (us.bo, sunday_path, "Enter counts for Filtering"),
      (us.bo, "/counts", "Enter Filtering's counts for Sun, Feb 28"),
      (us.bo, "{sunday_path}/gaps/1-2", "Revise 50 lost"),
      (us.bo, "{sunday_path}/gaps/1-2", "Withdraw 50 lost"),
      (us.bo, "{sunday_path}/gaps/1-2", "Send for review"),
      (us.lena, "{sunday_path}/gaps/1-1", "Reopen 100,000 lost"),
      (us.admin, sunday_path, "Use the current pipeline"),
    ]

    for is_open in [true, false] {
      if not is_open { close_days(us.lena, [sunday]) }
      for (person, path, button) in offers {
        tab = person.open_tab(path)
        expect tab.is_visible(button) == is_open
        tab.close()
      }
    }
  })
}

// Thursday to Sunday are ready, apart from Saturday, whose second handover is just over.
fn four_days() -> Exchange {
  us = settled_sunday()
  for day in 25..=27 { enter_settled_day(us, day: february(day)) }
  enter(us.cy, billing, 800_401, 800_401, day: february(27))
  us
}

fn history_sizes(us: Exchange) -> List<Int> {
  [25, 26, 27, 28].map(day => Int(us.bo.send(Server.history.of_day(february(day))).size))
}

test "the overview closes its ready days together, and none if one changed before the confirmation" {
  play(() => {
    us = four_days()
    tab = us.lena.open_tab("/")
    expect standing_text(tab) == "0 of 4 days closed, and 3 ready to close."
    expect us.bo.open_tab("/").count(css(".closing button")) == 0
    tab.click("Close 3 ready days")
    expect tab.has_text(css("dialog"), "Thu, Feb 25; Fri, Feb 26; Sun, Feb 28.")

    // The page stops the call if it has heard of the change, and otherwise the server does.
    has_heard = each(true, false)
    if not has_heard { tab.set_network(:offline) }
    enter(us.bo, filtering, 899_551, 800_001, day: february(26))
    if has_heard { wait(5s) }
    tab.set_network(:ok)
    tab.click("Close")
    wait(5s)
    expect tab.screen().contains("changed") and history_sizes(us) == [7, 8, 8, 7]
    expect standing_text(tab) == "0 of 4 days closed, and 3 ready to close."

    tab.click("Close 3 ready days")
    tab.click("Close")
    expect standing_text(tab) == "3 of 4 days closed, and 0 ready to close."
    expect stats(tab)[2] == "3 of 4" and tab.count(css(".closing button")) == 0
    expect tab.texts(css("td:has(.closed-mark) a, th:has(.closed-mark) a"))
      == ["Sun, Feb 28", "Fri, Feb 26", "Thu, Feb 25"]
    expect history_sizes(us) == [8, 9, 8, 8]
    expect sheet_rows(us.bo).map(row => Text(row.cut_last(',').1 else never))
      == ["yes", "yes", "no", "yes"].flat_map(closed => List.filled(5, Text(closed)))
  })
}

test "the overview closes only its own period's days, and none unless that's confirmed" {
  play(() => {
    us = four_days()
    tab = us.admin.open_tab("/")
    tab.click("Close 3 ready days")
    tab.click("Cancel")
    tab.type("Up to", "2027-02-27")
    tab.press("tab")
    tab.click("Close 2 ready days")
    tab.click("Close")
    expect [25, 26, 27, 28].map(day => is_closed(us.bo, day: february(day)))
      == [true, true, false, false]
  })
}

test "a day that becomes ready while the question is open isn't closed unseen" {
  play(() => {
    us = four_days()
    tab = us.lena.open_tab("/")
    tab.click("Close 3 ready days")
    enter(us.cy, billing, 800_400, 800_400, day: february(27))
    wait(each(5s, 15m))
    tab.click("Close")
    expect standing_text(tab) == "0 of 4 days closed, and 4 ready to close."
  })
}

test "the question goes away if the period moves on at midnight, and nothing is closed" {
  play(() => {
    us = four_days()
    tab = us.lena.open_tab("/")
    tab.click("Close 3 ready days")
    expect tab.is_visible("Close 3 days?")
    wait(15h)
    enter(us.bo, filtering, 899_551, 800_001, day: february(26))
    wait(5s)
    expect tab.is_visible("This page changed before you could answer “Close 3 days?”")
    expect standing_text(tab) == "0 of 5 days closed, and 3 ready to close."
  })
}
