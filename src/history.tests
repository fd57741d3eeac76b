import calls { Edit, Seen }
import test_tabs { css }
import server/scenarios
import ./explain
import ./helpers/actions { accept, enter, gap_at, propose }
import ./helpers/exchange { arrival, set_up }
import ./helpers/screens { sunday_path }
import ./helpers/values { duplicates, today }
import ./main { play }

with scenarios, test_tabs

test "a day's history has each change and what it reopened, newest first" {
  play(() => {
    us = set_up()
    enter(us.ann, arrival, 10_000, none)
    enter(us.ann, arrival, 10_000, 9_000)
    enter(us.ann, arrival, 10_000, 9_000)
    enter(us.ann, arrival, 5, 5, day: today)
    seen = Seen.of(propose(us.bo, "1-1", 600))
    _ = us.bo.send(Server.explain.revise(seen, Edit.of(duplicates(600), duplicates(550))))
    accept(us.lena, gap_at(us.lena, "1-1").explanations[0].version)
    enter(us.ann, arrival, none, 9_000)

    tab = us.cy.open_tab(sunday_path)
    tab.click("Show all 7")
    expect tab.texts(css(".history .what")) == [
      "ann reopened an explanation of 550 lost (Inside Arrival)",
      "ann corrected Arrival's counts",
      "lena accepted an explanation of 550 lost (Inside Arrival)",
      "bo revised an explanation of 550 lost (Inside Arrival)",
      "bo explained 600 lost (Inside Arrival)",
      "ann entered Arrival's counts",
      "ann entered Arrival's counts",
    ]
    expect tab.texts(css(".history .detail")) == [
      "The gap went from 1,000 lost to unknown.",
      "Received 10,000 → missing.",
      "Duplicates removed: Seen in the logs.",
      "Duplicates removed: Seen in the logs.",
      "Sent 9,000.",
      "Received 10,000.",
    ]
  })
}
