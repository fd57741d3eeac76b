// Which stages a day has once the pipeline has changed.
import calls { Edit, Seen }
import tasks
import test_tabs { css }
import time { Date }
import server/scenarios { TestClient, kill, start, wait }
import ./counts
import ./days
import ./explain
import ./helpers/actions { enter, gap_at, propose, restage }
import ./helpers/exchange { Exchange, arrival, billing, engineer_of, enter_usual_counts, set_up }
import ./helpers/screens { gap_sizes, stats, sunday_path }
import ./helpers/settled_day { filtering, set_up_with_filtering }
import ./helpers/values { february, friday, today }
import ./main { play }
import ./overview
import ./period { Period }
import ./pipeline
import ./review
import ./tally { Counts }

with scenarios, test_tabs

const payout = 4
const three_stages = "Arrival, Filtering, Billing"
const four_stages = "Arrival, Filtering, Billing, Payout"

fn with_only_thursday_counted() -> Exchange {
  us = set_up_with_filtering()
  enter_usual_counts(us, day: february(25))
  us
}

fn stages_on(viewer: TestClient, day: Date) -> Text {
  viewer.send(Server.days.report(day)).stages.map(it => it.name).join(", ")
}

test "a stage that's retired on Monday can still enter Sunday's counts" {
  play(() => {
    us = with_only_thursday_counted()
    us.admin.send(Server.pipeline.set_retired(filtering, true))
    enter(us.ann, arrival, 1_000, 900)
    enter(us.bo, filtering, 900, 800)
    enter(us.cy, billing, 800, 800)
    expect gap_sizes(us.lena.open_tab(sunday_path))
      == ["100 lost", "counts agree", "100 lost", "counts agree", "counts agree"]
    expect stages_on(us.lena, today) == "Arrival, Billing"
  })
}

test "a past day with no counts keeps its stages, through a restart and a second change" {
  play(() => {
    us = with_only_thursday_counted()
    di = engineer_of("Payout", "Treasury", "di")
    kill()
    start([])
    expect stages_on(di, friday) == three_stages
    expect di.open_tab("/days/2027-02-26").is_visible("6 counts are missing.")
    shown = di.send(Server.overview.of_period(Period { length: 7 })).days
    expect shown.map(it => (it.day.day, it.missing_counts)) == [(28, 6), (27, 6), (26, 6), (25, 0)]
    expect enter(di, payout, 5, 5, day: friday) fails e
      and e.message == "Payout isn't in the pipeline on that day."
    expect stages_on(di, each(today, february(24))) == four_stages

    wait(24h)
    us.admin.send(Server.pipeline.set_retired(filtering, true))
    expect stages_on(di, friday) == three_stages and stages_on(di, today) == four_stages
    expect stages_on(di, today.plus_days(1) else never) == "Arrival, Billing, Payout"
  })
}

test "an admin gives the current pipeline to a day that has no counts" {
  play(() => {
    us = with_only_thursday_counted()
    di = engineer_of("Payout", "Treasury", "di")
    expect stages_on(di, friday) == three_stages
    expect restage(us.lena, day: friday) fails e and e.kind is :forbidden

    tab = us.admin.open_tab("/days/2027-02-26")
    tab.click("Use the current pipeline")
    tab.click("Change them")
    expect tab.is_visible("8 counts are missing.")
    expect tab.texts(css(".history .what")) == ["Admin changed the day's stages"]
    expect tab.texts(css(".history .detail")) == ["Arrival → Filtering → Billing → Payout"]
    enter(di, payout, 5, 5, day: friday)
    expect stages_on(di, february(27)) == three_stages
  })
}

test "an admin gives the current pipeline to a day that kept an empty one" {
  play(() => {
    us = with_only_thursday_counted()
    for stage in [arrival, filtering, billing] {
      us.admin.send(Server.pipeline.set_retired(stage, true))
    }

    wait(24h)
    us.admin.send(Server.pipeline.set_retired(billing, false))
    tab = us.admin.open_tab("/days/2027-03-01")
    expect tab.is_visible("The pipeline had no stages on this day.")
    tab.click("Use the current pipeline")
    tab.click("Change them")
    expect tab.is_visible("2 counts are missing.")
  })
}

test "today takes the new stages once its counts are cleared, unless an explanation needs the old" {
  play(() => {
    us = set_up_with_filtering()
    enter(us.bo, filtering, 9, 5, day: today)
    is_explained = each(false, true)
    if is_explained { _ = propose(us.bo, "2-2", 4, day: today) }
    enter(us.bo, filtering, none, none, day: today)
    us.admin.send(Server.pipeline.set_retired(filtering, true))
    expect stages_on(us.bo, today) == if is_explained { three_stages } else { "Arrival, Billing" }
  })
}

test "a count for the year 1 keeps every day since then from taking new stages" {
  play(() => {
    us = set_up_with_filtering()
    enter(us.ann, arrival, 5, 5, day: Date { year: 1, month: 1, day: 1 })
    us.admin.send(Server.pipeline.set_retired(filtering, true))
    expect stages_on(us.ann, each(Date { year: 1, month: 1, day: 2 }, friday)) == three_stages
  })
}

test "a first count that races a retirement is either refused or keeps its stage" {
  play(() => {
    us = set_up_with_filtering()
    counts = Edit.of(Counts {}, Counts { received: 9, sent: 5 })
    simulate(only: [], () => {
      replies = tasks.map_index(2, i => {
        if i == 0 {
          us.bo.post_call(Server.counts.save(friday, filtering, counts))
        } else {
          us.admin.post_call(Server.pipeline.set_retired(filtering, true))
        }
      })

      expected = if replies[0].status() == 200 { three_stages } else { "Arrival, Billing" }
      expect stages_on(us.bo, friday) == expected and stages_on(us.bo, february(27)) == expected
      expect stages_on(us.bo, today) == "Arrival, Billing"
    })
  })
}

test "a withdrawn explanation doesn't keep a day from taking new stages, and is still listed" {
  play(() => {
    us = set_up_with_filtering()
    us.admin.send(Server.pipeline.set_retired(filtering, true))
    enter(us.ann, arrival, 1_000, 900)
    enter(us.cy, billing, 800, 800)
    us.admin.send(Server.pipeline.set_retired(filtering, false))
    us.admin.send(Server.pipeline.move_stage(filtering, billing))

    us.lena.send(Server.review.reject(Seen.of(propose(us.bo, "1-3", 100)), "No."))
    expect restage(us.admin) fails e and e.message.contains("a gap that has an explanation")
    us.bo.send(Server.explain.withdraw(Seen.of(gap_at(us.bo, "1-3").explanations[0].version)))
    restage(us.admin)

    kill()
    start([])
    tab = us.lena.open_tab("/explanations?tab=everything")
    expect tab.texts(css("td .badge")) == ["Withdrawn"] and tab.is_visible("Arrival → Billing")

    // Its gap has gone, so its link leads to the day.
    tab.click("Sun, Feb 28")
    expect tab.address() == sunday_path and tab.is_visible("2 counts are missing.")
    expect tab.texts(css(".blind-spot"))
      == ["100 lost somewhere since Arrival sent. The missing counts would show where."]
    expect stats(tab) == ["1,000", "800", "200 lost", "at least 200"]
    expect tab.texts(css(".history .what"))[1]
      == "bo withdrew an explanation of 100 lost (Arrival → Billing)"
  })
}
