// What people see as they go from one screen to the next, with each figure worked out by hand.
import calls { Edit }
import csv
import test_tabs { BrowserTab, css, open_tab }
import server/scenarios { anonymous, becomes_true, checkpoint, start, wait }
import ./account
import ./helpers/accounts { id_of, invite, invited, names, sign_in_by_form, signed_in, use_link }
import ./helpers/actions { enter, is_closed, propose }
import ./helpers/exchange { Exchange, arrival, billing }
import ./helpers/screens { batch_buttons, stats, sunday_path }
import ./helpers/settled_day {
  enter_settled_counts, enter_settled_day, filtering, set_handover_tolerances,
}
import ./helpers/values { friday, saturday, sunday, today }
import ./main { play }
import ./people
import ./pipeline { StageDetails }

with scenarios, test_tabs

// Ada is the admin, and Bo is on all three teams, so he stands in for Ann and Cy too.
fn set_up_with_one_engineer() -> Exchange {
  ((ada, _), (lena, _), (bo, bo_id)) =
    (invited("Ada", :admin), invited("Lena", :lead), invited("Bo"))
  for name in ["Arrival", "Filtering", "Billing"] {
    ada.send(Server.pipeline.add_stage(StageDetails { name, team: "Ops", member_ids: [bo_id] }))
  }

  set_handover_tolerances(ada)
  Exchange { admin: ada, lena, ann: copy bo, cy: copy bo, bo }
}

test "of four reconciled days, the overview closes the two that have ended with nothing in review" {
  play(() => {
    us = set_up_with_one_engineer()
    days = [friday, saturday, sunday, today]
    for day in days { enter_settled_day(us, day: day) }
    _ = propose(us.bo, "1-2", 50, day: saturday)

    tab = us.lena.open_tab("/")
    expect stats(tab)[2] == "4 of 4" and tab.is_visible("0 of 4 days closed, and 2 ready to close.")
    tab.click("Close 2 ready days")
    expect tab.has_text(css("dialog"), "Fri, Feb 26; Sun, Feb 28.")
    tab.click("Close")
    expect days.map(day => is_closed(us.bo, day: day)) == [true, false, true, false]

    tab.visit("/days/{today}")
    expect tab.is_visible("Every count is in. The day isn't over in UTC.")
  })
}

test "no change across missing counts is a term of the sum, which needs the last count" {
  play(() => {
    bo = set_up_with_one_engineer().bo
    enter(bo, arrival, 1_000, 1_050)
    enter(bo, billing, 1_050, 1_000)
    tab = bo.open_tab(sunday_path)
    expect tab.texts(css(".blind-spot"))
      == ["No overall change since Arrival sent, though the counts in between are missing."]
    expect tab.texts(css(".terms")) == ["−50 + 0 + 50 = 1,000 − 1,000"]
    expect stats(tab)[2..] == ["0", "at least 100"]

    tab.click("Enter counts for Billing")
    tab.type("Sent", "")
    tab.click("Save")
    expect tab.texts(css(".sum"))
      == ["The gaps can be added up once the first and last counts are in."]
  })
}

test "when every count agrees, there's nothing to explain and no share that's explained" {
  play(() => {
    bo = set_up_with_one_engineer().bo
    for stage in [arrival, filtering, billing] { enter(bo, stage, 100, 100) }
    tab = bo.open_tab("/")
    expect stats(tab)[..2] == ["0", "—"] and tab.is_visible("fully reconciled")
    expect tab.is_visible("No explanation has been accepted for these days.")

    tab.visit("{sunday_path}/gaps/1-1")
    expect tab.is_visible("The counts agree.") and tab.count(css(".gap-sheet form")) == 0
  })
}

test "an admin deletes an invitation and enables an account again, and nobody joins unasked" {
  play(() => {
    ada = set_up_with_one_engineer().admin
    eves_link = invite(ada, "Eve")
    office = ada.open_tab("/people")
    office.click("Delete eve@example.com")
    expect not office.screen().contains("eve@example.com") and not use_link(eves_link)

    office.click("Disable bo@example.com")
    office.click("Enable bo@example.com")
    visitor = open_tab("/")
    expect visitor.texts(css("button, a")) == ["Sign in", "Forgot your password?"]
    sign_in_by_form(visitor, "Bo", "a-password")
    expect visitor.is_visible("Sign out")

    since = checkpoint()
    joining = Server.account.join("Eve", "eve@example.com", "a-password", none)
    expect anonymous().send(joining) fails e
      and e.kind is :forbidden
      and e.message == "You need an invitation to join."
    wait(1m)
    expect since.outgoing_calls("MAIL").is_empty()
  })
}

test "a stage's name stays one cell of the CSV, which a spreadsheet won't take for a formula" {
  play(() => {
    us = set_up_with_one_engineer()
    enter_settled_day(us)
    was = us.admin.send(Server.pipeline.current()).stages[0].details
    renaming = Edit.of(was, StageDetails { ..was, name: `=EU, "West"` })
    _ = us.admin.send(Server.pipeline.update_stage(arrival, renaming))

    tab = us.lena.open_tab("/")
    tab.click("Download as CSV")
    [file] = tab.downloads() else never
    expect csv.rows(file.text(), ',')[2] == [
      "2027-02-28",
      `'=EU, "West" → Filtering`,
      "900000",
      "899550",
      "450",
      "450",
      "450",
      "within",
      "no",
    ]
  })
}

test "the batch's buttons go while the only card is being rejected, and come back with no tick" {
  play(() => {
    us = set_up_with_one_engineer()
    enter_settled_counts(us)
    _ = propose(us.bo, "1-1", 100_000)
    tab = us.lena.open_tab("/explanations")
    tab.click("Select all")
    tab.click("Reject 100,000 lost")
    expect batch_buttons(tab) == []
    tab.click("Cancel")
    expect batch_buttons(tab) == ["Select all", "Select none", "Accept 0 selected"]
  })
}

test "a server that can't send mail says so, and invites nobody" {
  play(() => {
    _ = set_up_with_one_engineer()
    start(["MAIL_FROM=nonsense"])
    office = open_tab("/people")
    sign_in_by_form(office, "Ada", "a-password")
    office.type("Their name", "Eve")
    office.type("Their email", "eve@example.com")
    office.click("Invite")
    expect office.is_visible("This site can't send email yet.")
    expect names(signed_in("Ada")) == ["Admin", "Ada", "Lena", "Bo"]

    visitor = open_tab("/", browser: "phone")
    visitor.click("Forgot your password?")
    visitor.type("Email", "bo@example.com")
    visitor.click("Send a link")
    expect visitor.is_visible("This site can't send email yet.")
  })
}

test "someone who is disabled and enabled again signs in on the screen that they had open" {
  play(() => {
    us = set_up_with_one_engineer()
    enter_settled_day(us)
    (tab, bo_id) = (us.bo.open_tab(sunday_path), id_of(us.admin, "Bo"))
    us.admin.send(Server.people.set_disabled(bo_id, true))
    expect becomes_true(90s, () => tab.is_visible("Your session has ended."))

    us.admin.send(Server.people.set_disabled(bo_id, false))
    sign_in_by_form(tab, "Bo", "a-password")
    expect not tab.is_visible("Your session has ended.")
    expect tab.address() == sunday_path and stats(tab)[3] == "850"
  })
}
