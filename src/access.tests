import calls { Edit, Seen }
import test_tabs
import server/access_test { Customer }
import server/scenarios { TestClient, anonymous, wait }
import server/two_worlds
import ../share/reasons { Reason }
import ./closing { DayVersion }
import ./counts
import ./days
import ./explain
import ./explanation { Details }
import ./helpers/accounts { invited, signed_in }
import ./helpers/actions {
  accept, accept_together, close_days, enter, gap_at, propose, reopen_day, standing_of,
}
import ./helpers/exchange { billing, engineer_of, enter_usual_counts, set_up }
import ./helpers/values { duplicates, sunday }
import ./main { play }
import ./overview
import ./people
import ./period { Period }
import ./pipeline { StageDetails }
import ./review
import ./tally { Counts }
import ./tolerances
import ./account

// This fails if a user can see or change what's another's, or use what's only for staff. It finds
// each export by itself. Everyone who is signed in works on the same log, so most are shared.
test "each route keeps users apart" with scenarios {
  set_time_limit(5m)
  access_test.run(play, set_up_users, [
    :shared("/_calls/account/join"),
    :shared("/_calls/reset/*"),
    :shared("/_calls/pipeline/*"),
    :shared("/_calls/days/*"),
    :shared("/_calls/counts/preview"),
    :shared("/_calls/gaps/*"),
    :shared("/_calls/history/*"),
    :shared("/_calls/inbox/*"),
    :shared("/_calls/overview/*"),
    :shared("/_calls/spreadsheet/*"),
    :shared("/_calls/tolerances/list"),
    :shared("/_calls/explain/propose"),

    // Its refusal names the team that may save, and everyone can see the teams anyway.
    :shared_reply("/_calls/counts/save"),
  ])
}

// The test above lets a `:shared` route send anything. This one plays a scene twice, changing only
// a secret, and fails if any route then sends an outsider something different.
test "only leads and admins can tell what someone's email address is" with scenarios {
  set_time_limit(5m)
  two_worlds.run(play, worlds => {
    (admin, (bo, _)) = (signed_in("admin"), invited("bo"))
    _ = worlds.secretly_either(
      owner: admin,
      outsiders: [bo, anonymous()],
      () => admin.post_call(Server.people.invite("Ann", "ann@example.com", :engineer)),
      () => admin.post_call(Server.people.invite("Ann", "amy@example.com", :engineer)),
    )

    // The test can't make up these calls' arguments by itself.
    admin.send(Server.pipeline.add_typical_stages())
    version = standing_of(admin).version
    for outsider in [bo, anonymous()] {
      _ = outsider.post_call(Server.pipeline.move_stage(2, 1))
      _ = outsider.post_call(Server.closing.close(Seen<List<DayVersion>>.of([version])))
      _ = outsider.post_call(Server.closing.reopen(Seen.of(version), "Why."))
    }
  })
}

// The first test notes that it has no ids to try for a leaver, since every read that takes one is
// shared. So this tries what one had before they left.
test "someone who has left can't use their team, their explanations or an open screen"
    with scenarios, test_tabs {
  play(() => {
    us = set_up()
    enter_usual_counts(us)
    (di, di_id) = invited("di", :lead)
    add_to_newest_team(us.admin, [di_id])
    enter(di, billing, 7_000, 6_400)
    (own, other) = (Seen.of(propose(di, "3-3", 100)), Seen.of(propose(us.cy, "3-3", 200)))
    tab = di.open_tab("/days/2027-02-28")
    expect tab.is_visible("6,400")

    us.admin.send(Server.people.set_disabled(di_id, true))
    recount = Edit.of(Counts { received: 7_000, sent: 6_400 }, Counts {})
    expect di.send(Server.counts.save(sunday, billing, recount)) fails e and e.kind is :signed_out
    expect di.send(Server.explain.withdraw(own)) fails e and e.kind is :signed_out
    expect di.send(Server.review.accept(other)) fails e and e.kind is :signed_out
    expect gap_at(di, "3-3") fails e and e.kind is :signed_out
    expect anonymous().send(Server.account.sign_in("di@example.com", "a-password")) fails _

    enter(us.cy, billing, 7_000, 6_321)
    wait(90s)
    expect tab.is_visible("Your session has ended.") and not tab.screen().contains("6,321")
    expect gap_at(us.cy, "3-3").explanations.map(it => it.author) == ["di", "cy"]
  })
}

// Where these name a whole file, a route that's added to it later has to be refused too.
const only_for_leads = "/_calls/review/* /_calls/closing/*"

// `leavers` may still use what's shared, which is nearly everything here, so this is tried too.
const only_for_members = """
  /_calls/* except /_calls/account/join /_calls/account/sign_in /_calls/reset/*
  /_calls/session /_calls/sign_out
  """

const only_for_admins = """
  /_calls/people/* /_calls/pipeline/* /_calls/days/use_current_pipeline /_calls/tolerances/set
  except /_calls/people/list /_calls/pipeline/current
  """

// This is called for each of two users, on one server. If the test can't make an export work, it
// prints a line to add here.
fn set_up_users(name: Str) -> Customer {
  user = engineer_of("Stage {name}", "Team {name}", name)
  (signed_out, admin) = (invited("old-{name}").0, signed_in("admin"))
  expect signed_out.post("/_calls/sign_out", "").status() == 204
  ((clerk, _), (leaver, leaver_id)) =
    (invited("clerk-{name}", :lead), invited("left-{name}", :admin))
  (gone, gone_id) = invited("gone-{name}", :admin)
  admin_id = admin.send(Server.people.list()).first_where(it => it.name == "Admin")?.id else never
  add_to_newest_team(admin, [leaver_id, gone_id, admin_id])
  admin.send(Server.people.set_disabled(gone_id, true))
  use_each_route(user, clerk, leaver, admin)
  Customer {
    people: [copy user],
    staff: [copy admin, copy clerk],  // They may see every user's data.
    staff_only: ["/_calls/people/*"],
    refused: [
      (signed_out, "/_calls/account/me"),
      (gone, only_for_members),
      (user, only_for_leads),
      (clerk, only_for_admins),
    ],
    leavers: [(leaver, admin.new_call(Server.people.set_disabled(leaver_id, true)))],
  }
}

fn add_to_newest_team(admin: TestClient, member_ids: [Text]) {
  stage = copy (admin.send(Server.pipeline.current()).stages.last() else never)
  details = StageDetails { ..stage.details, member_ids: stage.details.member_ids + member_ids }
  _ = admin.send(Server.pipeline.update_stage(stage.id, Edit.of(stage.details, details)))
}

// The engineer runs the newest stage. They get a day of their own, since one that has counts
// doesn't take new stages. The reviews and the deletion come last, since each works only once, and
// the test has the others try it first.
fn use_each_route(engineer: TestClient, lead: TestClient, leaver: TestClient, admin: TestClient) {
  stage = lead.send(Server.pipeline.current()).stages.last()?.id else never
  (day, step) = (sunday.plus_days(-10 * stage) else never, "{stage}-{stage}")
  admin.send(Server.people.invite("Nobody", "nobody-{stage}@example.com", :engineer))
  invitee = admin.send(Server.people.list()).first_where(it => it.is_invited)?.id else never

  enter(engineer, stage, 1_000, 100, day: day)
  seen = [1, 2, 3, 4, 5].map(amount => propose(engineer, step, amount, day: day))
  _ = propose(leaver, step, 6, day: day)
  admin.send(Server.tolerances.set(step, 0.05, day))

  admin.send(Server.pipeline.add_stage(StageDetails { name: "After {stage}", team: "Nobody" }))
  admin.send(Server.pipeline.move_stage(stage, stage + 1))
  route = admin.send(Server.days.report(day)).new_route else never
  admin.send(Server.days.use_current_pipeline(Seen.of(route)))

  // This leaves the day with older stages again, for the test to find.
  admin.send(Server.pipeline.set_retired(stage + 1, true))

  engineer.send(Server.explain.withdraw(Seen.of(seen[3])))
  gap = Seen.of(gap_at(engineer, step, day: day).version)
  var details = duplicates(5)
  for reason in Reason.all {
    change = Edit.of(details, Details { ..duplicates(6), reason })
    latest = Seen.of(gap_at(engineer, step, day: day).explanations[4].version)
    details = engineer.send(Server.explain.revise(latest, change))
    engineer.send(Server.explain.propose(gap, details))
  }

  accept(lead, seen[1])
  accept_together(lead, gap_at(lead, step, day: day).explanations[6..8].map(it => it.version))
  lead.send(Server.review.reopen(Seen.of(gap_at(lead, step, day: day).explanations[1].version)))
  lead.send(Server.review.reject(Seen.of(seen[2]), "No."))
  close_and_reopen(lead, admin)
  admin.send(Server.people.withdraw(invitee))
}

// The last nine days have kept just the first stage, whose team the admin is on. One of them is
// left closed and one ready, for the test to find.
fn close_and_reopen(lead: TestClient, admin: TestClient) {
  last_days = lead.send(Server.overview.of_period(Period { length: 9 })).days
  days = last_days.filter(it => it.missing_counts > 0).map(it => it.day)[..2]
  for day in days { enter(admin, 1, 5, 5, day: day) }
  close_days(lead, days)
  reopen_day(lead, day: days[0])
}
