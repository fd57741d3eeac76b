import calls { CallError, Edit }
import tasks
import server/scenarios { TestClient, kill, start }
import ./counts
import ./explanation { Status }
import ./helpers/actions {
  accept, close_days, days_as_seen, enter, gap_at, is_closed, propose, reopen_day, restage,
  standing_of,
}
import ./helpers/exchange { Exchange, arrival, billing, engineer_of }
import ./helpers/settled_day { enter_settled_day, filtering, set_up_with_filtering, settled_sunday }
import ./helpers/values { february, sunday, today }
import ./main { play }
import ./pipeline { StageDetails }
import ./review
import ./tally { Counts }
import ./tolerances

with scenarios

fn is_for_being_closed(error: CallError) -> Bool {
  error.message.starts_with("That day is closed.")
}

fn inside_statuses(viewer: TestClient) -> List<Status> {
  ["1-1", "2-2"].flat_map(id => gap_at(viewer, id).explanations.map(it => it.status))
}

test "a closed day refuses every change and keeps its limits, until a lead reopens it" {
  play(() => {
    us = settled_sunday()
    expect close_days(us.bo, [sunday]) fails e and e.kind is :forbidden
    close_days(us.lena, [sunday])
    _ = engineer_of("Payout", "Treasury", "di")
    kill()
    start([])

    accepted = Seen.of(gap_at(us.lena, "1-1").explanations[0].version)
    expect enter(us.ann, arrival, 1_000_001, 900_000) fails e and is_for_being_closed(e)
    expect enter(us.ann, arrival, none, 900_000) fails e and is_for_being_closed(e)
    expect propose(us.admin, "1-2", 1) fails e and is_for_being_closed(e)
    expect us.lena.send(Server.review.reopen(accepted)) fails e and is_for_being_closed(e)
    expect restage(us.admin) fails e and is_for_being_closed(e)
    expect close_days(us.admin, [sunday]) fails e and e.message.contains("already closed")

    us.admin.send(Server.tolerances.set("1-2", 0, february(1)))
    expect gap_at(us.bo, "1-2").step.judgment?.limit == 450
    expect reopen_day(us.bo) fails e and e.kind is :forbidden

    reopen_day(us.lena)
    expect gap_at(us.bo, "1-2").step.judgment?.verdict is some(:over)
    expect close_days(us.lena, [sunday]) fails e and e.message.contains("1 gap is over its limit.")
    expect reopen_day(us.lena) fails e and e.message == "That day isn't closed."
    expect inside_statuses(us.bo) == [:accepted, :accepted]
    expect us.bo.send(Server.history.of_day(sunday))[..3]
        .map(it => "{it.who} {it.what}. {it.detail}")
      == [
        "lena reopened the day. Billing has new logs.",
        "lena closed the day. ",
        "lena accepted an explanation of 99,550 lost (Inside Filtering). ",
      ]
  })
}

fn rename_arrival(admin: TestClient) {
  was = admin.send(Server.pipeline.current()).stages[0].details
  _ = admin.send(Server.pipeline.update_stage(arrival, Edit.of(was, StageDetails {
    ..was,
    name: "Intake",
  })))
}

test "renaming a stage reaches a closed day" {
  play(() => {
    us = settled_sunday()
    close_days(us.admin, [sunday])
    rename_arrival(us.admin)
    expect gap_at(us.bo, "1-2").step.title == "Intake → Filtering" and is_closed(us.bo)
  })
}

// Each of these leaves Sunday ready, so only the check of what was seen can stop a closing.
table Meanwhile    | is_a_change: Bool {
  recount          | true
  recount_and_back | true
  explanation      | true
  new_limit        | true
  close_and_reopen | true
  same_limit       | false
  new_name         | false
  another_day      | false
}

fn happen(us: Exchange, what: Meanwhile) {
  match what {
    :recount => enter(us.bo, filtering, 899_551, 800_001)
    :recount_and_back => for count in [800_399, 800_400] { enter(us.cy, billing, count, count) }
    :explanation => accept(us.lena, propose(us.bo, "1-2", 1))
    :new_limit => us.admin.send(Server.tolerances.set("3-3", 0.001, sunday))
    :close_and_reopen => {
      close_days(us.admin, [sunday])
      reopen_day(us.admin)
    }
    :same_limit => us.admin.send(Server.tolerances.set("1-2", 0.05, sunday))
    :new_name => rename_arrival(us.admin)
    :another_day => us.admin.send(Server.tolerances.set("1-2", 0, today))
  }
}

test "no day is closed if any of them has changed since the person saw it" {
  play(() => {
    us = settled_sunday()
    enter_settled_day(us, day: february(27))
    (seen, what) = (days_as_seen(us.lena, [february(27), sunday]), each(Meanwhile.all))
    happen(us, what)
    if what.is_a_change {
      expect us.lena.send(Server.closing.close(seen)) fails e and e.code == "changed_elsewhere"
      expect not is_closed(us.bo, day: february(27)) and not is_closed(us.bo)
      close_days(us.lena, [february(27), sunday])
    } else {
      us.lena.send(Server.closing.close(seen))
    }

    expect is_closed(us.bo, day: february(27)) and is_closed(us.bo)
  })
}

test "a day isn't closed with stages that the person hasn't seen, though its limits are the same" {
  play(() => {
    us = set_up_with_filtering()
    for stage, engineer in [us.ann, us.bo, us.cy] { enter(engineer, stage + 1, 5, 5) }
    seen = days_as_seen(us.lena, [sunday])
    us.admin.send(Server.pipeline.move_stage(billing, arrival))
    restage(us.admin)
    expect us.lena.send(Server.closing.close(seen)) fails e and e.code == "changed_elsewhere"
    close_days(us.lena, [sunday])
  })
}

test "a day that isn't ready keeps the others that are sent with it from closing" {
  play(() => {
    us = settled_sunday()
    enter_settled_day(us, day: today)
    other = each(today, february(27), sunday)
    expect close_days(us.lena, [sunday, other]) fails e and e.kind is :invalid
    expect not is_closed(us.bo) and us.bo.send(Server.history.of_day(sunday)).size == 7
  })
}

test "a late reopening doesn't undo a newer closing" {
  play(() => {
    us = settled_sunday()
    close_days(us.lena, [sunday])
    seen = Seen.of(standing_of(us.lena).version)
    reopen_day(us.admin)
    close_days(us.admin, [sunday])
    expect us.lena.send(Server.closing.reopen(seen, "Why.")) fails e
      and e.code == "changed_elsewhere"
  })
}

test "of a closing and a change that race, one is refused" {
  play(() => {
    us = settled_sunday()
    closing = Server.closing.close(days_as_seen(us.lena, [sunday]))
    was = Counts { received: 800_400, sent: 800_400 }
    recount =
      Server.counts.save(sunday, billing, Edit.of(was, Counts { received: 800_399, sent: 800_399 }))
    simulate(only: [], () => {
      _ = tasks.map_index(3, i => match i {
        0 => us.lena.post_call(closing)
        1 => us.admin.post_call(closing)
        else => us.cy.post_call(recount)
      })

      expect is_closed(us.bo) == (gap_at(us.bo, "3-3").from.count == 800_400)
      expect us.bo.send(Server.history.of_day(sunday)).size == 8
    })
  })
}

test "days that are closed together stay together, even if the server crashes or its disk fails" {
  play(() => {
    us = settled_sunday()
    enter_settled_day(us, day: february(27))
    closing = Server.closing.close(days_as_seen(us.lena, [february(27), sunday]))
    same_call = us.lena.with_header("idempotency-key", "both-days")
    _ = simulate(() => same_call.post_call(closing))
    expect is_closed(us.bo, day: february(27)) == is_closed(us.bo)
    same_call.send(closing)
    for day in [february(27), sunday] { expect us.bo.send(Server.history.of_day(day)).size == 8 }
  })
}
