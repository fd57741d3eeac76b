import tasks
import test_tabs { css }
import server/scenarios { anonymous, kill, start, wait }
import ./days
import ./helpers/actions { accept, enter, propose }
import ./helpers/exchange { arrival, auction, billing, enter_usual_counts, set_up }
import ./helpers/values { sunday, today }
import ./inbox
import ./main { play }
import ./pipeline

with scenarios

const some_counts = Edit.of(Counts {}, Counts { received: 10, sent: 9 })

test "only a stage's team can enter its counts, whatever their role" {
  play(() => {
    us = set_up()
    saving = Server.counts.save(sunday, arrival, some_counts)
    for outsider in [copy us.bo, copy us.lena, copy us.admin] {
      expect outsider.send(saving) fails e and e.message == "Only Edge can enter Arrival's counts."
    }

    expect anonymous().send(saving) fails e and e.kind is :signed_out
    _ = us.ann.send(saving)
    stages = us.ann.send(Server.days.report(sunday)).stages
    expect stages.map(it => it.may_count) == [true, false, false]
    expect stages.map(it => it.counts.sent) == [9, none, none]
  })
}

test "someone who is taken off a team can no longer change its counts" {
  play(() => {
    us = set_up()
    was = copy us.admin.send(Server.pipeline.current()).stages[0].details
    var nobody = copy was
    nobody.member_ids.clear()
    _ = us.admin.send(Server.pipeline.update_stage(arrival, Edit.of(was, nobody)))
    expect us.ann.send(Server.counts.save(sunday, arrival, some_counts)) fails e
      and e.kind is :forbidden
  })
}

test "a day takes counts once it has begun in UTC" {
  play(() => {
    ann = set_up().ann
    saving = Server.counts.save(today.plus_days(1) else never, arrival, some_counts)
    wait(14h)
    expect ann.send(saving) fails e and e.message == "That day hasn't begun yet. Days run on UTC."
    wait(1h)
    _ = ann.send(saving)
  })
}

test "teams that save a new day at once all keep their counts, but a team's second save is refused" {
  play(() => {
    us = set_up()
    saves = [(us.ann, arrival), (us.bo, auction), (us.cy, billing), (us.cy, billing)]
    replies = tasks.map_index(saves.size, i => {
      change = Edit.of(Counts {}, Counts { received: 100 + i })
      saves[i].0.post_call(Server.counts.save(sunday, saves[i].1, change))
    })

    expect replies.count(reply => reply.status() == 200) == 3
    received = us.ann.send(Server.days.report(sunday)).stages.map(it => it.counts.received)
    expect received == [100, 101, if replies[2].status() == 200 { 102 } else { 103 }]
  })
}

test "a day keeps the stages that it had at its first count, through a restart" {
  play(() => {
    us = set_up()
    enter(us.ann, arrival, 1000, 900)
    us.admin.send(Server.pipeline.set_retired(auction, true))
    kill()
    start([])
    enter(us.bo, auction, 880, 700)
    expect us.bo.send(Server.days.report(sunday)).steps.map(it => it.gap?.size)
      == [100, 20, 180, none, none]
    expect us.bo.send(Server.days.report(today)).steps.map(it => it.title)
      == ["Inside Arrival", "Arrival → Billing", "Inside Billing"]
    expect us.bo.send(Server.counts.save(today, auction, some_counts)) fails e
      and e.message == "Auction isn't in the pipeline on that day."
  })
}

test "an engineer sees their own stage's days, and fills in one that they missed" with test_tabs {
  play(() => {
    us = set_up()
    enter_usual_counts(us)
    tab = us.bo.open_tab("/counts")
    expect tab.texts(css("h2")) == ["Auction"] and tab.count(css("tbody tr")) == 7
    tab.click("Enter Auction's counts for Sat, Feb 27")
    tab.type("Received", "80")
    tab.type("Sent", "50")
    tab.click("Save")
    expect tab.texts(css(".figure"))[..15].chunks(5).map(row => row.join(" | ")) == [
      "missing | missing | — | — | —",
      "9,200 | 7,000 | 200 extra | 2,200 lost | 0",
      "80 | 50 | — | 30 lost | —",
    ]
    expect us.lena.open_tab("/counts").has_text(css("main"), "Ask an admin to put you on yours.")
  })
}

test "a preview warns of the explanations that saving then reopens, and not of those in review" {
  play(() => {
    us = set_up()
    enter_usual_counts(us)
    for step_id in ["1-1", "1-2", "1-2", "2-2"] { accept(us.lena, propose(us.bo, step_id, 50)) }
    _ = propose(us.bo, "1-2", 50)

    // Both of Auction's counts go up by 10, which leaves the gap inside it as it was.
    changes =
      us.bo.send(Server.counts.preview(sunday, auction, Counts { received: 9_210, sent: 7_010 }))
    expect changes == [
      GapChange { title: "Arrival → Auction", was: -200, now: -210, reopened: 2 },
      GapChange { title: "Auction → Billing", was: 0, now: 10, reopened: 0 },
    ]

    enter(us.bo, auction, 9_210, 7_010)
    expect us.bo.send(Server.inbox.of_period(Period { length: 7 })).map(it => it.status)
      == [:accepted, :reopened, :reopened, :accepted, :waiting]
  })
}
