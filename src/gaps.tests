import test_tabs { BrowserTab, css }
import server/scenarios { becomes_true, wait }
import ./helpers/actions { accept, enter, gap_at, propose }
import ./helpers/exchange { arrival, enter_usual_counts, set_up }
import ./helpers/screens { stats, sunday_path }
import ./main { play }
import ./review

with scenarios, test_tabs

// Inside Arrival, where the usual counts lose 1,000.
const gap_path = "/days/2027-02-28/gaps/1-1"

fn workings(tab: BrowserTab) -> List<Text> { tab.texts(css(".workings dd")) }
fn badges(tab: BrowserTab) -> List<Text> { tab.texts(css(".explanation .badge")) }

fn fill_in(tab: BrowserTab, amount: Str) {
  tab.type("Events lost", amount)
  tab.type("Reason", "duplicates")
  tab.type("Evidence", "The dedupe job's log.")
}

test "an explanation counts once it's accepted, and stops counting when its gap changes" {
  play(() => {
    us = set_up()
    enter_usual_counts(us)
    (ann, lena) = (us.ann.open_tab(sunday_path), us.lena.open_tab(gap_path))
    ann.click(css(".gap[href$='1-1']"))
    fill_in(ann, "600")
    ann.click("Send for review")
    expect workings(ann) == ["10,000", "9,000", "1,000 lost", "0", "1,000 lost", "600"]
    expect ann.value("Evidence") == "" and not ann.is_visible("Accept 600 lost")

    wait(2s)
    lena.click("Accept 600 lost")
    expect workings(lena) == ["10,000", "9,000", "1,000 lost", "600", "400 lost"]
    ann.click("Close")
    expect becomes_true(3s, () => stats(ann)[3] == "3,300") and ann.is_visible("400 unexplained")

    ann.click("Enter counts for Arrival")
    ann.type("Received", "9500")
    expect ann.is_visible("Saving reopens 1 accepted explanation.")
    ann.click("Save")
    expect ann.is_visible("500 unexplained")
    expect becomes_true(3s, () => badges(lena) == ["Reopened"])
    expect lena.is_visible("The gap went from 1,000 lost to 500 lost.")
    expect lena.is_disabled("Accept 600 lost")
  })
}

test "a rejected explanation shows why, and its author revises it and then withdraws it" {
  play(() => {
    us = set_up()
    enter_usual_counts(us)
    _ = propose(us.bo, "1-1", 600)
    lena = us.lena.open_tab(gap_path)
    lena.click("Reject 600 lost")
    lena.type("Why not?", "The log says 550.")
    lena.click("Reject it")

    bo = us.bo.open_tab(gap_path)
    expect badges(bo) == ["Rejected"] and bo.is_visible("The log says 550.")
    expect bo.texts(css(".byline")) == ["By bo. Rejected by lena now"]
    bo.click("Revise 600 lost")
    bo.type(css(".revision input"), "550")
    bo.click("Send again")
    expect badges(bo) == ["In review"] and workings(bo)[5] == "550"
    bo.click("Withdraw 550 lost")
    bo.click("Withdraw")
    expect badges(bo) == ["Withdrawn"] and workings(bo).size == 5
  })
}

test "claiming too much is refused, and the form offers what nobody has claimed" {
  play(() => {
    us = set_up()
    enter_usual_counts(us)
    accept(us.lena, propose(us.bo, "1-1", 600))
    _ = propose(us.bo, "1-1", 150)
    tab = us.ann.open_tab(gap_path)
    fill_in(tab, "401")
    tab.click("Send for review")
    expect tab.is_visible("Only 400 of this gap is left to explain.")
    tab.click("Fill in the unclaimed 250")
    tab.click("Send for review")
    expect workings(tab)[3..] == ["600", "400 lost", "400"]

    // Competing claims can't put more in review than is left.
    _ = propose(us.bo, "1-1", 300)
    expect gap_at(us.bo, "1-1").step.gap?.in_review == 400
  })
}

test "a surplus is explained toward zero, and an unknown gap has no form" {
  play(() => {
    us = set_up()
    enter_usual_counts(us)
    accept(us.lena, propose(us.bo, "1-2", 150))
    tab = us.bo.open_tab("{sunday_path}/gaps/1-2")
    expect workings(tab) == ["9,000", "9,200", "200 extra", "150", "50 extra"]
    expect tab.is_visible("Extra events")

    enter(us.ann, arrival, 10_000, none)
    expect becomes_true(3s, () => workings(tab) == ["missing", "9,200", "unknown"])
    expect badges(tab) == ["Reopened"] and not tab.is_visible("Extra events")
  })
}

test "an explanation is sent once, whatever the network does" {
  play(() => {
    us = set_up()
    enter_usual_counts(us)
    tab = us.ann.open_tab(gap_path)
    fill_in(tab, "600")
    tab.set_network(each(:lost_request(1), :lost_reply(1), :repeat(5s)))
    tab.click("Send for review")
    wait(45s)
    expect badges(tab) == ["In review"] and tab.value("Evidence") == ""
  })
}

test "Accept is stopped once if the gap changed while the lead was looking away" {
  play(() => {
    us = set_up()
    enter_usual_counts(us)
    _ = propose(us.bo, "1-1", 600)
    tab = us.lena.open_tab(gap_path)
    enter(us.ann, arrival, 12_000, 9_000)
    wait(5s)
    tab.click("Accept 600 lost")
    expect badges(tab) == ["In review"] and tab.has_text(css("body"), "changed since")
    tab.click("Accept 600 lost")
    expect badges(tab) == ["Accepted"]
  })
}

test "the form counts only the explanations that it would reopen" {
  play(() => {
    us = set_up()
    enter_usual_counts(us)
    for step_id in ["1-1", "1-2", "2-2"] { accept(us.lena, propose(us.bo, step_id, 100)) }
    tab = us.ann.open_tab(sunday_path)
    tab.click("Enter counts for Arrival")
    tab.type("Sent", "9001")
    expect tab.is_visible("Saving reopens 2 accepted explanations.")
  })
}

test "an explanation of a loss doesn't count as in review once its gap is a surplus" {
  play(() => {
    us = set_up()
    enter_usual_counts(us)
    _ = propose(us.bo, "1-1", 600)
    enter(us.ann, arrival, 8_000, 9_000)
    tab = us.lena.open_tab(gap_path)
    expect workings(tab) == ["8,000", "9,000", "1,000 extra", "0", "1,000 extra"]
    expect tab.is_disabled("Accept 600 lost")
  })
}

test "a lead reopens an explanation by hand, and it stops counting" {
  play(() => {
    us = set_up()
    enter_usual_counts(us)
    accept(us.lena, propose(us.bo, "1-1", 600))
    tab = us.lena.open_tab(gap_path)
    tab.click("Reopen 600 lost")
    expect badges(tab) == ["Reopened"] and workings(tab)[3..] == ["0", "1,000 lost", "600"]
  })
}

test "Send again is stopped once if a lead rejected the explanation while it was being revised" {
  play(() => {
    us = set_up()
    enter_usual_counts(us)
    seen = propose(us.bo, "1-1", 600)
    tab = us.bo.open_tab(gap_path)
    tab.click("Revise 600 lost")
    tab.type(css(".revision textarea"), "With a link this time.")
    us.lena.send(Server.review.reject(Seen.of(seen), "That log is for Saturday."))
    tab.click("Send again")
    expect badges(tab) == ["Rejected"] and tab.is_visible("That log is for Saturday.")

    wait(2s)
    tab.click("Send again")
    expect badges(tab) == ["In review"] and tab.texts(css(".note")) == ["With a link this time."]
  })
}

test "someone can close the drawer to look at the day's counts, and go on with their explanation" {
  play(() => {
    us = set_up()
    enter_usual_counts(us)
    tab = us.bo.open_tab(gap_path)
    fill_in(tab, "600")
    tab.click("Close")
    tab.click(css(".gap[href$='1-1']"))
    expect tab.value("Evidence") == "The dedupe job's log."
    tab.click("Send for review")
    expect tab.texts(css(".explanation h3")) == ["600 lost: Duplicates removed"]
  })
}

test "a rejection is stopped once if the gap changed while its reason was being written" {
  play(() => {
    us = set_up()
    enter_usual_counts(us)
    _ = propose(us.bo, "1-1", 600)
    tab = us.lena.open_tab(gap_path)
    tab.click("Reject 600 lost")
    tab.type("Why not?", "Too many.")
    enter(us.ann, arrival, 12_000, 9_000)
    wait(5s)
    tab.click("Reject it")
    expect badges(tab) == ["In review"] and tab.has_text(css("body"), "changed since")
    tab.click("Reject it")
    expect badges(tab) == ["Rejected"] and tab.texts(css(".comment")) == ["Too many."]
  })
}

test "a rejection form belongs to its card, and lasts for as long as that's on the screen" {
  play(() => {
    us = set_up()
    enter_usual_counts(us)
    seen = propose(us.bo, "1-1", 600)
    tab = us.lena.open_tab("/explanations")
    tab.click("Reject 600 lost")
    tab.click("Inside Arrival")
    expect tab.address() == gap_path and not tab.is_visible("Reject it")

    tab.click("Reject 600 lost")
    accept(us.admin, seen)
    expect becomes_true(3s, () => badges(tab) == ["Accepted"]) and not tab.is_visible("Reject it")
    us.admin.send(Server.review.reopen(Seen.of(gap_at(us.admin, "1-1").explanations[0].version)))
    expect becomes_true(3s, () => tab.is_visible("Reject it"))
  })
}
