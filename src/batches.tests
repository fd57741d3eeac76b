// What the server makes of several explanations that are sent to be accepted together.
import calls { Edit, Seen }
import tasks
import server/scenarios { TestClient }
import ./explain
import ./gaps { Version }
import ./helpers/actions {
  accept, accept_together, batch_as_seen, enter, gap_at, in_review, propose, revise_to,
}
import ./helpers/exchange { Exchange, arrival, lenas_lines }
import ./helpers/settled_day {
  backlog_since, both_acceptances, enter_unreviewed_day, set_handover_tolerances,
  set_up_with_filtering,
}
import ./helpers/values { duplicates, february, saturday, sunday }
import ./main { play }
import ./review

with scenarios

test "a batch accepts just its own explanations, in whatever order their days come" {
  play(() => {
    us = backlog_since(27)
    queue = in_review(us.lena)
    accept_together(us.lena, [queue[3], queue[0], queue[2]])
    expect in_review(us.lena) == [queue[1]]
    expect lenas_lines(us, saturday) == both_acceptances[..1]
      and lenas_lines(us, sunday) == both_acceptances
  })
}

// Each of these happens to Sunday's explanation inside Arrival, after Lena has seen it.
type Meanwhile = revised | sent_again | withdrawn | accepted | rejected | recounted | cleared

fn happen(us: Exchange, what: Meanwhile, seen: Version) {
  match what {
    :revised => revise_to(us.bo, seen, 90_000)
    :sent_again => revise_to(us.bo, seen, 100_000)
    :withdrawn => us.bo.send(Server.explain.withdraw(Seen.of(seen)))
    :accepted => accept(us.admin, seen)
    :rejected => us.admin.send(Server.review.reject(Seen.of(seen), "No."))
    :recounted => enter(us.ann, arrival, 1_000_010, 900_000)
    :cleared => enter(us.ann, arrival, none, 900_000)
  }
}

test "nothing is accepted if one of them has changed since the person saw it" {
  play(() => {
    us = backlog_since(27)
    seen = in_review(us.lena)
    happen(us, each(Meanwhile.all), seen[2])
    queue = in_review(us.lena)

    expect accept_together(us.lena, seen) fails e
      and e.code == "changed_elsewhere"
      and e.message.starts_with("Nothing was accepted. 2027-02-28, Inside Arrival: ")
      and e.message.contains("has changed since you saw it")
    expect in_review(us.lena) == queue
    expect lenas_lines(us, saturday) == [] and lenas_lines(us, sunday) == []
  })
}

test "a refusal names the first explanation that stands in the way, and says why" {
  play(() => {
    us = backlog_since(27)
    backlog = in_review(us.lena)
    own = propose(us.lena, "1-2", 50, day: saturday)
    rival = propose(us.ann, "2-2", 1)
    misfit = propose(us.ann, "2-3", 300)
    accept(us.admin, propose(us.bo, "2-3", 300))
    queue = in_review(us.lena)
    (caller, others, why) = each(
      (us.bo, [own, rival], "2027-02-27, Inside Arrival: Only a lead can review an explanation."),
      (
        us.lena,
        [own, rival],
        "2027-02-27, Arrival → Filtering: Another lead has to review your own explanation.",
      ),
      (
        us.lena,
        [rival, own],
        "2027-02-28, Inside Filtering: Together, those that you selected claim more than is left of this gap.",
      ),
      (
        us.lena,
        [misfit, own],
        "2027-02-28, Filtering → Billing: Only 100 of this gap is left to explain.",
      ),
    )

    expect accept_together(caller, backlog + others) fails e
      and e.message == "Nothing was accepted. {why}"
    expect in_review(us.lena) == queue
  })
}

test "a batch is refused if it's empty, has one twice, or has one that doesn't exist" {
  play(() => {
    us = backlog_since(28)
    queue = in_review(us.lena)
    first = queue[0]
    expect accept_together(us.lena, []) fails e and e.kind is :invalid
    for other in [
      first,
      Version { ..first, revision: 2 },
      Version { ..first, number: 2 },
      Version { ..first, number: -1 },
      Version { ..first, day: saturday },
    ] {
      expect accept_together(us.lena, [first, other]) fails e and e.kind is :invalid | :not_found
    }

    expect in_review(us.lena) == queue and lenas_lines(us, sunday) == []
  })
}

test "of two batches that overlap and a revision that races them, none is half done" {
  play(() => {
    us = backlog_since(27)
    queue = in_review(us.lena)
    revision = Edit.of(duplicates(100_000), duplicates(90_000))
    simulate(only: [], () => {
      _ = tasks.map_index(3, i => match i {
        0 => us.lena.post_call(Server.review.accept_batch(batch_as_seen(queue[..3])))
        1 => us.admin.post_call(Server.review.accept_batch(batch_as_seen(queue[1..])))
        else => us.bo.post_call(Server.explain.revise(Seen.of(queue[2]), revision))
      })

      // Each call needs the third explanation as it was, so just one of them works.
      revised = [queue[0], queue[1], Version { ..queue[2], revision: 2 }, queue[3]]
      outcomes: List<List<Version>> = [[queue[3]], [queue[0]], revised]
      expect outcomes.has(in_review(us.bo))
    })
  })
}

test "a batch is saved whole and once, even if the server crashes or its disk fails" {
  play(() => {
    us = backlog_since(27)
    accepting = Server.review.accept_batch(batch_as_seen(in_review(us.lena)))
    same_call = us.lena.with_header("idempotency-key", "both-days")
    _ = simulate(() => same_call.post_call(accepting))
    expect in_review(us.bo).size is 0 | 4
    same_call.send(accepting)
    expect lenas_lines(us, saturday) == both_acceptances
      and lenas_lines(us, sunday) == both_acceptances
  })
}
