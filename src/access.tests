import calls { Edit, Seen }
import server/access_test { Customer }
import server/scenarios { TestClient, anonymous }
import server/two_worlds
import ./account { joined, signed_in }
import ./days
import ./exchange { accept, engineer_of, enter, gap_at, propose, sunday }
import ./explain
import ./ledger { duplicates }
import ./review
import ./main { play }
import ./people { invited }
import ./pipeline { StageDetails }

// This fails if a user can see or change what's another's, or use what's only for staff. It finds
// each export by itself, so keep it when you replace the example. If the app is meant to share
// something, list that here.
test "each route keeps users apart" with scenarios {
  set_time_limit(5m)
  access_test.run(play, set_up_users, [
    :shared("/_calls/account/join"),
    :shared("/_calls/reset/*"),
    :shared("/_calls/pipeline/*"),
    :shared("/_calls/days/*"),
    :shared("/_calls/counts/preview"),
    :shared("/_calls/gaps/*"),
    :shared("/_calls/history/*"),
    :shared("/_calls/inbox/*"),
    :shared("/_calls/overview/*"),
    :shared("/_calls/spreadsheet/*"),
    :shared("/_calls/explain/propose"),

    // Its refusal names the team that may save, and everyone can see the teams anyway.
    :shared_reply("/_calls/counts/save"),
  ])
}

// The test above lets a `:shared` route send anything. This one plays a scene twice, changing only
// a secret, and fails if any route then sends an outsider something different. Copy it for each
// thing that your app hides, such as a private title or a bid.
test "only leads and admins can tell what someone's email address is" with scenarios {
  set_time_limit(5m)
  two_worlds.run(play, worlds => {
    (admin, (bo, _)) = (signed_in("admin"), invited("bo"))
    _ = worlds.secretly_either(
      owner: admin,
      outsiders: [bo, anonymous()],
      () => admin.post_call(Server.people.invite("Ann", "ann@example.com", :engineer)),
      () => admin.post_call(Server.people.invite("Ann", "amy@example.com", :engineer)),
    )
  })
}

// List what a lower role may use after `except`, so that a route that's added later is refused too.
const only_for_leads = "/_calls/review/*"

const only_for_admins = """
  /_calls/people/* /_calls/pipeline/* /_calls/days/use_current_pipeline
  except /_calls/people/list /_calls/people/invite
  /_calls/people/withdraw /_calls/people/set_disabled /_calls/pipeline/current
  """

// This is called for each of two users, on one server. If the test can't make an export work, it
// prints a line to add here, and a release waits for that.
fn set_up_users(name: Str) -> Customer {
  user = engineer_of("Stage {name}", "Team {name}", name)
  (signed_out, admin) = (joined("old-{name}"), signed_in("admin"))
  expect signed_out.post("/_calls/sign_out", "").status() == 204
  ((clerk, _), (leaver, leaver_id)) =
    (invited("clerk-{name}", :lead), invited("left-{name}", :lead))
  use_each_route(user, clerk, admin)
  Customer {
    people: [copy user],
    staff: [copy admin, copy clerk],  // They may see every user's data.
    staff_only: ["/_calls/people/*"],
    refused: [(signed_out, "/_calls/account/me"), (user, only_for_leads), (clerk, only_for_admins)],
    leavers: [(leaver, admin.new_call(Server.people.set_disabled(leaver_id, true)))],
  }
}

// The engineer runs the newest stage. They get a day of their own, since one that has counts
// doesn't take new stages.
fn use_each_route(engineer: TestClient, lead: TestClient, admin: TestClient) {
  stage = lead.send(Server.pipeline.current()).stages.size
  (day, step) = (sunday.plus_days(-stage) else never, "{stage}-{stage}")
  enter(engineer, stage, 1_000, 100, day: day)
  seen = [1, 2, 3, 4, 5].map(amount => propose(engineer, step, amount, day: day))

  admin.send(Server.pipeline.add_stage(StageDetails { name: "After {stage}", team: "Nobody" }))
  route = admin.send(Server.days.report(day)).new_route else never
  admin.send(Server.days.use_current_pipeline(Seen.of(route)))

  accept(lead, seen[1])
  gap = gap_at(lead, step, day: day)
  lead.send(Server.review.reopen(Seen.of(gap.explanations[1].version)))
  lead.send(Server.review.reject(Seen.of(seen[2]), "No."))
  engineer.send(Server.explain.withdraw(Seen.of(seen[3])))
  change = Edit.of(duplicates(5), duplicates(6))
  _ = engineer.send(Server.explain.revise(Seen.of(gap.version), 4, change))
}
