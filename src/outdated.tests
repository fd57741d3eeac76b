// Each call here comes from a screen that someone else's change has left behind. The call would be
// valid if it were sent from a fresh screen, so only the check of what was seen can stop it.
import calls { CallError, Edit, Seen }
import server/scenarios { TestClient }
import ./days
import ./explain
import ./explanation { Status }
import ./gaps { GapReport, Version }
import ./helpers/actions { accept, enter, gap_at, propose }
import ./helpers/exchange { Exchange, arrival, auction, billing, enter_usual_counts, set_up }
import ./helpers/values { duplicates, sunday }
import ./history
import ./main { play }
import ./pipeline { StageDetails }
import ./review

with scenarios

// Inside Arrival, where the usual counts lose 1,000.
const step = "1-1"

fn is_outdated(error: CallError) -> Bool { error.code == "changed_elsewhere" }

fn history_size(viewer: TestClient) -> Int { viewer.send(Server.history.of_day(sunday)).size }

fn latest(viewer: TestClient) -> Version { gap_at(viewer, step).explanations[0].version }

fn reword(us: Exchange) {
  seen = Seen.of(latest(us.bo))
  _ = us.bo.send(Server.explain.revise(seen, Edit.of(duplicates(600), duplicates(900))))
}

table Decision | outcome: Status {
  accept       | :accepted
  reject       | :rejected
  withdraw     | :withdrawn
}

fn decide(us: Exchange, decision: Decision, seen: Version) {
  match decision {
    :accept => accept(us.lena, seen)
    :reject => us.lena.send(Server.review.reject(Seen.of(seen), "No."))
    :withdraw => us.bo.send(Server.explain.withdraw(Seen.of(seen)))
  }
}

test "nobody decides on an explanation that was reworded, or whose gap changed, unseen" {
  play(() => {
    us = set_up()
    enter_usual_counts(us)
    (decision, seen) = (each(Decision.all), propose(us.bo, step, 600))
    if each(true, false) { reword(us) } else { enter(us.ann, arrival, 11_000, 9_000) }

    size_before = history_size(us.bo)
    expect decide(us, decision, seen) fails e
      and is_outdated(e)
      and e.message.contains("changed since you saw it")
    expect history_size(us.bo) == size_before
    expect gap_at(us.bo, step).explanations.map(it => it.status) == [:waiting]

    decide(us, decision, latest(us.bo))
    expect gap_at(us.bo, step).explanations[0].status == decision.outcome
  })
}

// Everything that can be done to an explanation, or to its gap. Bo is its author.
type Act = revise | send_again | withdraw | accept | reject | reopen | recount

fn act_on(screen: GapReport, us: Exchange, act: Act) {
  one = screen.explanations[0]
  match act {
    :revise | :send_again => {
      details = duplicates(if act is :revise { one.details.amount - 1 } else { one.details.amount })
      change = Edit.of(one.details, details)
      _ = us.bo.send(Server.explain.revise(Seen.of(one.version), change))
    }
    :withdraw => decide(us, :withdraw, one.version)
    :accept => decide(us, :accept, one.version)
    :reject => decide(us, :reject, one.version)
    :reopen => us.lena.send(Server.review.reopen(Seen.of(one.version)))
    :recount => enter(us.ann, arrival, (screen.from.count else never) + 1, 9_000)
  }
}

test "whatever has happened since a screen was drawn, nothing on it changes the explanation" {
  play(() => {
    us = set_up()
    enter_usual_counts(us)
    _ = propose(us.bo, step, 600)

    // This goes through every status, and often comes back to one with the same wording and gap.
    life: List<Act> = [
      :send_again, :reject, :send_again, :revise, :accept, :reopen, :reject, :revise, :recount,
      :accept, :recount, :accept, :reopen, :send_again, :withdraw,
    ]

    var outdated_screens = List<GapReport>()
    for act in life {
      screen = gap_at(us.bo, step)
      act_on(screen, us, act)
      outdated_screens.push(screen)

      size_before = history_size(us.bo)
      for outdated in outdated_screens {
        for late in Act.all.filter(it => it is not :recount) {
          expect act_on(outdated, us, late) fails e and is_outdated(e)
        }
      }

      expect history_size(us.bo) == size_before
    }
  })
}

test "a late Reopen doesn't take back a newer acceptance" {
  play(() => {
    us = set_up()
    enter_usual_counts(us)
    accept(us.lena, propose(us.bo, step, 600))
    late = Server.review.reopen(Seen.of(latest(us.lena)))
    us.admin.send(late)
    accept(us.admin, latest(us.admin))

    expect us.lena.send(late) fails e and is_outdated(e)
    expect gap_at(us.lena, step).step.gap?.explained == 600
    us.lena.send(Server.review.reopen(Seen.of(latest(us.lena))))
    expect gap_at(us.lena, step).step.gap?.explained == 0
  })
}

test "a revision isn't saved if the gap has changed, or the wording has, unseen" {
  play(() => {
    us = set_up()
    enter_usual_counts(us)
    seen = Seen.of(propose(us.bo, step, 600))
    if each(true, false) { reword(us) } else { enter(us.ann, arrival, 8_000, 9_000) }

    size_before = history_size(us.bo)
    expect us.bo.send(
      Server.explain.revise(seen, Edit.of(duplicates(600), duplicates(500)))
    ) fails e and is_outdated(e)
    expect history_size(us.bo) == size_before

    fresh = copy gap_at(us.bo, step).explanations[0]
    change = Edit.of(fresh.details, duplicates(500))
    _ = us.bo.send(Server.explain.revise(Seen.of(fresh.version), change))
    expect gap_at(us.bo, step).explanations[0].details == duplicates(500)
  })
}

test "a day isn't given a pipeline that the admin hasn't seen" {
  play(() => {
    us = set_up()
    enter_usual_counts(us)
    us.admin.send(Server.pipeline.move_stage(billing, auction))
    seen = us.admin.send(Server.days.report(sunday)).new_route else never
    us.admin.send(Server.pipeline.move_stage(arrival, none))

    expect us.admin.send(Server.days.use_current_pipeline(Seen.of(seen))) fails e and is_outdated(e)
    report = us.admin.send(Server.days.report(sunday))
    expect report.stages.map(it => it.id) == [arrival, auction, billing]

    us.admin.send(Server.days.use_current_pipeline(Seen.of(report.new_route else never)))
    expect us.admin.send(Server.days.report(sunday)).stages.map(it => it.id)
      == [billing, auction, arrival]
  })
}

test "giving a day the pipeline that another admin just gave it changes nothing" {
  play(() => {
    us = set_up()
    enter_usual_counts(us)
    us.admin.send(Server.pipeline.move_stage(billing, auction))
    seen = Seen.of(us.admin.send(Server.days.report(sunday)).new_route else never)
    us.admin.send(Server.days.use_current_pipeline(seen))

    size_before = history_size(us.admin)
    us.admin.send(Server.days.use_current_pipeline(seen))
    expect history_size(us.admin) == size_before
  })
}

test "an outdated form doesn't put someone back on a team" {
  play(() => {
    admin = set_up().admin
    was = copy admin.send(Server.pipeline.current()).stages[0].details
    nobody = StageDetails { ..was, member_ids: [] }
    _ = admin.send(Server.pipeline.update_stage(arrival, Edit.of(was, nobody)))

    renaming = Edit.of(was, StageDetails { ..was, name: "Intake" })
    expect admin.send(Server.pipeline.update_stage(arrival, renaming)) fails e and is_outdated(e)
    expect admin.send(Server.pipeline.current()).stages[0].details == nobody
  })
}
