// Ticking explanations in the review queue, and accepting them together.
import calls { Seen }
import test_tabs { BrowserTab, css }
import server/scenarios { becomes_true, wait }
import ./explain
import ./helpers/actions { accept, accept_together, enter, gap_at, in_review, propose, revise_to }
import ./helpers/exchange { arrival, lenas_lines }
import ./helpers/screens {
  batch_buttons, box_of_card, stats, sunday_path, ticks, total_at, verdicts,
}
import ./helpers/settled_day {
  backlog_since, both_acceptances, enter_settled_counts, enter_unreviewed_day,
  set_handover_tolerances, set_up_with_filtering, settled_sunday,
}
import ./helpers/values { duplicates, february, saturday, sunday }
import ./main { play }
import ./review

with scenarios, test_tabs

const queue_path = "/explanations"
const box = ".queue input[type=checkbox]"

test "a lead selects a backlog and accepts it, which closes no day" {
  play(() => {
    us = backlog_since(26)
    tab = us.lena.open_tab(queue_path)
    expect batch_buttons(tab) == ["Select all", "Select none", "Accept 0 selected"]
    expect tab.is_disabled("Accept 0 selected") and ticks(tab) == "oooooo"
    tab.click("Select all")
    tab.click("Accept 6 selected")
    expect tab.is_visible("Accepted 6 explanations.")
    expect tab.is_visible("Nothing is waiting for a lead.") and batch_buttons(tab) == []
    for day in 26..=28 { expect lenas_lines(us, february(day)) == both_acceptances }

    tab.visit("/")
    expect tab.is_visible("0 of 3 days closed, and 3 ready to close.")
    expect total_at(us.lena, "/") == ("2,550", false)
  })
}

test "one that's unticked stays in review" {
  play(() => {
    us = backlog_since(26)
    tab = us.lena.open_tab(queue_path)
    tab.click("Select all")
    tab.click("Select 99,550 lost, Inside Filtering, Sat, Feb 27")
    expect ticks(tab) == "xxxoxx"
    tab.click("Accept 5 selected")
    expect tab.is_visible("Accepted 5 explanations.") and ticks(tab) == "o"
    expect in_review(us.lena).map(it => (it.day, it.number)) == [(saturday, 1)]

    tab.visit("/")
    expect stats(tab)[2] == "2 of 3" and total_at(us.lena, "/") == ("102,100", true)
    expect total_at(us.lena, "/days/2027-02-26") == ("850", false)
    expect total_at(us.lena, "/days/2027-02-27") == ("100,400", true)
  })
}

test "an engineer is offered no batch, and a lead can't send an empty one" {
  play(() => {
    us = backlog_since(28)
    bo_tab = us.bo.open_tab(queue_path)
    expect ticks(bo_tab) == "--" and batch_buttons(bo_tab) == []
    expect accept_together(us.bo, in_review(us.bo)) fails e and e.kind is :forbidden

    tab = us.lena.open_tab(queue_path)
    tab.click("Select all")
    expect ticks(tab) == "xx"
    tab.click("Select none")
    expect ticks(tab) == "oo" and tab.is_disabled("Accept 0 selected")
    expect accept_together(us.lena, []) fails e and e.kind is :invalid
    expect in_review(us.lena).size == 2

    tab.resize(each(320, 390), 800)
    expect not tab.overflows_horizontally(css("html"))
  })
}

test "a revision takes its tick away, and stops a batch that's sent before the screen shows it" {
  play(() => {
    us = backlog_since(27)
    tab = us.lena.open_tab(queue_path)
    for at in reverse 0..4 { tab.click(box_of_card(at)) }
    has_heard = each(true, false)
    if not has_heard { tab.set_network(:offline) }
    revise_to(us.bo, in_review(us.bo)[2], 90_000)
    wait(5s)
    if not has_heard {
      tab.click("Accept 4 selected")
      tab.set_network(:ok)
      wait(5s)
      expect tab.screen().contains(
        "Nothing was accepted. 2027-02-28, Inside Arrival: This explanation or its gap has changed"
      )
    }

    expect tab.is_visible("90,000 lost: Duplicates removed") and ticks(tab) == "xxox"
    expect lenas_lines(us, saturday) == [] and lenas_lines(us, sunday) == []
    tab.click("Accept 3 selected")
    expect tab.texts(css(".explanation h3")) == ["90,000 lost: Duplicates removed"]
  })
}

test "one that a new count has reopened can be ticked" {
  play(() => {
    us = settled_sunday()
    enter(us.ann, arrival, 1_000_010, 900_000)
    tab = us.lena.open_tab(queue_path)
    tab.click(css(box))
    tab.click("Accept 1 selected")
    expect tab.is_visible("Accepted 1 explanation.")

    tab.visit(sunday_path)
    expect tab.texts(css(".gap .left"))[0] == "10 unexplained"
    expect verdicts(tab)
      == ["over at 0.001%", "within at 0.050%", "clear", "within at 0.050%", "clear"]
  })
}

test "no more than 200 can be ticked or accepted at once" {
  set_time_limit(2m)
  play(() => {
    us = set_up_with_filtering()
    set_handover_tolerances(us.admin)
    enter_settled_counts(us)
    gap = Seen.of(gap_at(us.bo, "1-1").version)
    for _ in 0..201 { us.bo.send(Server.explain.propose(gap, duplicates(1))) }
    expect accept_together(us.lena, in_review(us.lena)) fails e
      and e.message == "Select from 1 to 200 explanations."

    tab = us.lena.open_tab(queue_path)
    tab.click(box_of_card(200))
    tab.click("Select all")
    expect ticks(tab) == "{"x".repeat(200)}o" and tab.is_disabled(box_of_card(200))
    tab.click(box_of_card(0))
    expect tab.is_enabled(box_of_card(200))
    tab.click(box_of_card(0))

    tab.click("Accept 200 selected")
    expect tab.is_visible("Accepted 200 explanations.") and ticks(tab) == "o"
    expect gap_at(us.bo, "1-1").step.gap?.unexplained == 99_800
    expect in_review(us.lena).map(it => it.number) == [200]
  })
}

test "a card has a box just when its Accept button can be pressed" {
  play(() => {
    us = backlog_since(28)
    _ = propose(us.lena, "1-2", 50)
    _ = propose(us.ann, "1-1", 50)
    tab = us.lena.open_tab(queue_path)
    tab.click("Select all")
    expect ticks(tab) == "xx-x"
    tab.click("Accept 3 selected")
    expect tab.screen().contains("2027-02-28, Inside Arrival: Together, those that you selected")
    expect ticks(tab) == "xx-x"

    // Ann's no longer fits once Bo's is accepted.
    tab.click("Accept 100,000 lost")
    expect ticks(tab) == "x--"
    tab.click("Accept 1 selected")
    expect ticks(tab) == "--" and batch_buttons(tab) == []
  })
}

test "a tick doesn't come back when its gap does, or when its explanation returns to the queue" {
  play(() => {
    us = backlog_since(28)
    tab = us.lena.open_tab(queue_path)
    tab.click("Select all")
    tab.click(each("In review (2)", "All"))
    if each(true, false) {
      enter(us.ann, arrival, 1_000_010, 900_000)
      wait(5s)
      enter(us.ann, arrival, 1_000_000, 900_000)
    } else {
      accept(us.admin, in_review(us.admin)[0])
      wait(5s)
      us.admin.send(Server.review.reopen(Seen.of(gap_at(us.admin, "1-1").explanations[0].version)))
    }

    wait(5s)
    tab.click("In review (2)")
    expect ticks(tab) == "ox" and tab.is_enabled("Accept 1 selected")
  })
}

test "a newcomer isn't ticked, and a change that leaves a gap's size alone leaves its tick" {
  play(() => {
    us = backlog_since(28)
    tab = us.lena.open_tab(queue_path)
    tab.click("Select all")
    _ = enter_unreviewed_day(us, day: saturday)
    enter(us.ann, arrival, 1_000_010, 900_010)
    expect becomes_true(5s, () => ticks(tab) == "ooxx")
    wait(1s)
    tab.click("Accept 2 selected")
    expect lenas_lines(us, saturday) == [] and lenas_lines(us, sunday) == both_acceptances
  })
}

test "no tick is put back on an explanation that was revised while the person was away" {
  play(() => {
    us = backlog_since(28)
    tab = us.lena.open_tab(queue_path)
    for at in 0..2 { tab.click(box_of_card(at)) }
    tab.click("Overview")
    revise_to(us.bo, in_review(us.bo)[0], 90_000)
    tab.back()
    if each(true, false) { tab.reload() }
    wait(5s)
    expect ticks(tab) == "oo" and tab.is_disabled("Accept 0 selected")
  })
}

test "a batch whose reply is lost is accepted once, and says so" {
  play(() => {
    us = backlog_since(28)
    tab = us.lena.open_tab(queue_path)
    tab.click("Select all")
    tab.set_network(:lost_reply(1))
    tab.click("Accept 2 selected")
    expect becomes_true(30s, () => tab.is_visible("Accepted 2 explanations."))
    expect lenas_lines(us, sunday) == both_acceptances
  })
}

test "a card has no box while its rejection form is open, and a batch leaves that form alone" {
  play(() => {
    us = backlog_since(28)
    tab = us.lena.open_tab(queue_path)
    for at in 0..2 { tab.click(box_of_card(at)) }
    tab.click("Reject 100,000 lost")
    expect ticks(tab) == "-x" and tab.is_enabled("Accept 1 selected")
    tab.click("Cancel")
    expect ticks(tab) == "ox"

    tab.click("Reject 100,000 lost")
    tab.type("Why not?", "Those weren't duplicates.")
    tab.click("Select all")
    tab.click("Accept 1 selected")
    expect lenas_lines(us, sunday) == both_acceptances[1..] and in_review(us.lena).size == 1
    expect ticks(tab) == "-" and tab.value("Why not?") == "Those weren't duplicates."
  })
}

test "a card can't be rejected while a batch that has it is on its way" {
  play(() => {
    us = backlog_since(28)
    tab = us.lena.open_tab(queue_path)
    tab.click(box_of_card(0))
    tab.set_network(:late_request(5s))
    tab.click("Accept 1 selected")
    expect tab.is_disabled("Reject 100,000 lost") and tab.is_enabled("Reject 99,550 lost")

    // A new count has the batch refused.
    enter(us.ann, arrival, 1_000_010, 900_000)
    wait(10s)
    expect lenas_lines(us, sunday) == [] and tab.is_enabled("Reject 100,000 lost")
  })
}
