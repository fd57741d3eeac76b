import calls { Edit }
import tasks
import server/scenarios { TestClient }
import ./explain
import ./explanation { Status }
import ./helpers/actions { accept, enter, gap_at, propose }
import ./helpers/exchange { arrival, enter_usual_counts, set_up }
import ./helpers/values { duplicates }
import ./main { play }

with scenarios

// Inside Arrival, where the usual counts lose 1,000.
const step = "1-1"

fn statuses(viewer: TestClient) -> List<Status> {
  gap_at(viewer, step).explanations.map(it => it.status)
}

test "each person is offered just what the server allows them" {
  play(() => {
    us = set_up()
    enter_usual_counts(us)
    (author, caller, may_reword, may_decide) = each(
      (copy us.ann, copy us.ann, true, false),
      (copy us.ann, copy us.bo, false, false),
      (copy us.ann, copy us.lena, false, true),
      (copy us.lena, copy us.lena, true, false),
      (copy us.lena, copy us.admin, false, true),
    )
    seen = [1, 2, 3, 4].map(amount => Seen.of(propose(author, step, amount)))
    gap = gap_at(caller, step)
    expect gap.explanations.all(it => it.may_reword == may_reword and it.may_decide == may_decide)

    rewording = Server.explain.revise(seen[0], Edit.of(duplicates(1), duplicates(9)))
    expect (caller.send(rewording) succeeds) == may_reword
    expect (caller.send(Server.explain.withdraw(seen[1])) succeeds) == may_reword
    expect (caller.send(Server.review.accept(seen[2])) succeeds) == may_decide
    expect (caller.send(Server.review.reject(seen[3], "No.")) succeeds) == may_decide
  })
}

test "only a lead can take back an acceptance, and a late Accept doesn't undo that" {
  play(() => {
    us = set_up()
    enter_usual_counts(us)
    first_seen = propose(us.ann, step, 600)
    accept(us.lena, first_seen)
    reopening = Server.review.reopen(Seen.of(gap_at(us.lena, step).explanations[0].version))
    expect not gap_at(us.ann, step).explanations[0].may_reopen
    expect us.ann.send(reopening) fails e and e.kind is :forbidden
    us.lena.send(reopening)
    expect accept(us.admin, first_seen) fails e and e.code == "changed_elsewhere"
    expect statuses(us.ann) == [:reopened]
  })
}

test "an explanation of a loss isn't filed against a gap that has since become a surplus" {
  play(() => {
    us = set_up()
    enter_usual_counts(us)
    seen = Seen.of(gap_at(us.bo, step).version)
    enter(us.ann, arrival, 8_000, 9_000)
    expect us.bo.send(Server.explain.propose(seen, duplicates(600))) fails e
      and e.message.contains("This gap has changed")
  })
}

test "two leads who accept competing explanations at once don't over-explain the gap" {
  play(() => {
    us = set_up()
    enter_usual_counts(us)
    decisions = [(us.lena, propose(us.ann, step, 600)), (us.admin, propose(us.bo, step, 600))]
    simulate(only: [], () => {
      replies = tasks.map_index(2, i => {
        decisions[i].0.post_call(Server.review.accept(Seen.of(decisions[i].1)))
      })

      expect replies.count(reply => reply.contains("Only 400 of this gap is left")) == 1
      expect gap_at(us.ann, step).step.gap?.unexplained == 400
    })
  })
}

test "an acceptance that races a corrected count never survives it" {
  play(() => {
    us = set_up()
    enter_usual_counts(us)
    seen = propose(us.bo, step, 600)
    simulate(only: [], () => {
      _ = tasks.map_index(2, i => {
        if i == 0 {
          enter(us.ann, arrival, 10_001, 9_000)
        } else {
          _ = us.lena.post_call(Server.review.accept(Seen.of(seen)))
        }
      })

      expect gap_at(us.ann, step).step.gap?.unexplained == 1_001
    })
  })
}

test "an explanation is saved once, even if the server crashes or its disk fails" {
  play(() => {
    us = set_up()
    enter_usual_counts(us)
    proposing = Server.explain.propose(Seen.of(gap_at(us.bo, step).version), duplicates(600))
    same_call = us.bo.with_header("idempotency-key", "first-explanation")
    _ = simulate(() => same_call.post_call(proposing))
    same_call.send(proposing)
    expect statuses(us.bo) == [:waiting]
  })
}
