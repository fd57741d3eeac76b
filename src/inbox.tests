import calls { Seen }
import test_tabs { BrowserTab, css }
import server/scenarios { TestClient, wait }
import ./helpers/actions { accept, enter, propose }
import ./helpers/exchange { arrival, enter_four_days, enter_usual_counts, set_up }
import ./helpers/values { today }
import ./main { play }
import ./review

with scenarios, test_tabs

fn headings(tab: BrowserTab) -> List<Text> { tab.texts(css(".explanation h3")) }
fn waiting_for(person: TestClient) -> Int { person.send(Server.inbox.waiting_for_me()) }

test "a lead works through what's in review, oldest day first" {
  play(() => {
    us = set_up()
    enter(us.ann, arrival, 50, 20, day: today)
    _ = propose(us.ann, "1-1", 30, day: today)
    enter_usual_counts(us)
    accept(us.lena, propose(us.ann, "1-1", 600))
    _ = propose(us.bo, "1-1", 100)
    _ = propose(us.lena, "1-2", 200)

    tab = us.lena.open_tab("/explanations")
    expect headings(tab) == [
      "100 lost: Duplicates removed",
      "200 extra: Duplicates removed",
      "30 lost: Duplicates removed",
    ]
    expect tab.texts(css(".gap-context small"))[0] == "1,000 lost, 400 unexplained"

    // Her own is in review, but isn't hers to decide.
    expect tab.texts(css("nav .badge")) == ["2"] and tab.is_visible("In review (3)")
    tab.click("Accept 100 lost")
    wait(1s)
    tab.click("Accept 30 lost")
    expect headings(tab) == ["200 extra: Duplicates removed"] and tab.count(css("nav .badge")) == 0
  })
}

test "an author is shown what was rejected or no longer fits, even weeks later" {
  play(() => {
    us = set_up()
    enter_usual_counts(us)
    accept(us.lena, propose(us.bo, "1-1", 600))
    accept(us.lena, propose(us.bo, "1-1", 100))
    us.lena.send(Server.review.reject(Seen.of(propose(us.bo, "3-3", 70)), "No."))
    expect [waiting_for(us.bo), waiting_for(us.ann), waiting_for(us.lena)] == [1, 0, 0]

    enter(us.ann, arrival, 9_500, 9_000)
    expect [waiting_for(us.bo), waiting_for(us.ann), waiting_for(us.lena)] == [2, 0, 2]
    wait(480h)
    tab = us.bo.open_tab("/explanations")
    tab.click("Sent back to you (2)")
    expect headings(tab) == ["600 lost: Duplicates removed", "70 lost: Duplicates removed"]
  })
}

test "the table lists a period's explanations, and finds one by its evidence" {
  play(() => {
    us = set_up()
    enter_four_days(us)
    tab = us.cy.open_tab("/explanations?tab=everything")
    expect tab.texts(css("td .events")) == ["600 lost", "2,000 lost", "800 lost"]
    expect tab.texts(css("td .badge")) == ["Accepted", "In review", "Accepted"]
    tab.type(css("input[type=search]"), "power")
    wait(1s)
    expect tab.texts(css("td .events")) == ["800 lost"]
    tab.click("Thu, Feb 25")
    expect tab.address() == "/days/2027-02-25/gaps/1-1"
  })
}

test "the queue and the header's number have everything that's waiting, however old" {
  play(() => {
    us = set_up()
    oldest_first = List.filled_by(100, i => today.plus_days(i - 100) else never)
    for day in reverse oldest_first {
      enter(us.ann, arrival, 50, 20, day: day)
      _ = propose(us.bo, "1-1", 30, day: day)
    }

    expect us.lena.send(Server.inbox.current()).in_review.map(it => it.explanation.version.day)
      == oldest_first
    tab = us.lena.open_tab("/explanations")
    expect tab.texts(css("nav .badge")) == ["100"] and tab.is_visible("In review (100)")
    days = tab.texts(css(".gap-context .muted"))
    expect days.size == 100
    expect days[0] == "Saturday, November 21, 2026" and days[99] == "Sunday, February 28, 2027"
  })
}
