import test_tabs { css, open_tab, role }
import server/scenarios { TestClient, anonymous, becomes_true, wait }
import ./helpers/accounts { id_of, invited, sign_in_by_form, signed_in }
import ./helpers/actions { enter }
import ./helpers/exchange { arrival, auction, billing, enter_usual_counts, set_up }
import ./main { play }
import ./people

with scenarios

fn stage_names(viewer: TestClient) -> List<Text> {
  viewer.send(Server.pipeline.current()).stages.map(it => Text(it.details.name))
}

test "a new server has no stages, and a visitor can't ask for them" with test_tabs {
  play(() => {
    expect anonymous().send(Server.pipeline.current()) fails e and e.kind is :signed_out
    (_, tab) = (invited("ann"), open_tab("/pipeline"))
    sign_in_by_form(tab, "ann", "a-password")
    expect tab.is_visible("There are no stages yet.")
  })
}

test "signing out clears every tab" with test_tabs {
  play(() => {
    (_, tab) = (invited("ann"), open_tab("/pipeline"))
    sign_in_by_form(tab, "ann", "a-password")
    expect tab.is_visible("Sign out")
    open_tab("/pipeline").click("Sign out")
    expect tab.is_visible("Sign in") and not tab.is_visible("Sign out")
  })
}

test "an admin starts from the typical stages, staffs one, and adds another" with test_tabs {
  play(() => {
    _ = invited("ann")
    tab = signed_in("admin").open_tab("/pipeline")
    tab.click("Start with five typical stages")
    tab.click("Edit Auction")
    tab.type("Members", "an")
    tab.click(role(:option, "ann, ann@example.com"))
    tab.click("Save")

    tab.click("Add a stage")
    tab.type("Stage", "auction")
    tab.type("Team", "Finance")
    tab.click("Add")
    expect tab.is_visible("Another stage, which may be retired, has that name.")
    tab.type("Stage", "Invoicing")
    tab.click("Add")

    expect tab.texts(css(".stage-summary strong"))
      == ["Arrival", "Filtering", "Auction", "Delivery", "Billing", "Invoicing"]
    teams = tab.texts(css(".stage-summary small"))
    expect teams[2] == "Marketplace: ann" and teams[5] == "Finance: nobody can enter its counts yet"
  })
}

test "an admin moves, retires and restores a stage" with test_tabs {
  play(() => {
    admin = set_up().admin
    admin.send(Server.pipeline.move_stage(billing, arrival))
    expect stage_names(admin) == ["Billing", "Arrival", "Auction"]
    admin.send(Server.pipeline.move_stage(arrival, none))
    expect stage_names(admin) == ["Billing", "Auction", "Arrival"]

    tab = admin.open_tab("/pipeline")
    tab.click("Retire Auction")
    tab.click("Retire")
    expect admin.send(Server.pipeline.move_stage(billing, auction)) fails e and e.kind is :invalid
    expect stage_names(admin) == ["Billing", "Arrival"]
    tab.click("Restore Auction")
    admin.send(Server.pipeline.set_retired(auction, false))
    expect stage_names(admin) == ["Billing", "Arrival", "Auction"]
  })
}

test "a lead can read the pipeline, but can't change it or join a team" with test_tabs {
  play(() => {
    lena = set_up().lena
    tab = lena.open_tab("/pipeline")
    expect tab.is_visible("Edge: ann") and tab.count(css("main button")) == 0

    seen = lena.send(Server.pipeline.current())
    was = copy seen.stages[0].details
    with_everyone = StageDetails { ..was, member_ids: seen.colleagues.map(it => it.id) }
    replies = [
      lena.post_call(Server.pipeline.update_stage(arrival, Edit.of(was, with_everyone))),
      lena.post_call(Server.pipeline.add_stage(StageDetails { name: "Mine", team: "Me" })),
      lena.post_call(Server.pipeline.add_typical_stages()),
      lena.post_call(Server.pipeline.move_stage(arrival, none)),
      lena.post_call(Server.pipeline.set_retired(arrival, true)),
    ]
    expect replies.all(reply => reply.contains("Only an admin can change the pipeline"))
  })
}

test "someone whose invitation is withdrawn is no longer on their team" {
  play(() => {
    admin = signed_in("admin")
    admin.send(Server.people.invite("Di", "di@example.com", :engineer))
    di = admin.send(Server.people.list()).first_where(it => it.is_invited)?.id else never
    details = StageDetails { name: "Arrival", team: "Edge", member_ids: [di, di] }
    admin.send(Server.pipeline.add_stage(details))
    expect admin.send(Server.pipeline.current()).stages[0].members.map(it => it.name) == ["Di"]
    admin.send(Server.people.withdraw(di))
    expect admin.send(Server.pipeline.current()).stages[0].members.is_empty()
  })
}

test "someone who is disabled stays on their team, marked, and counts again once enabled"
    with test_tabs {
  play(() => {
    us = set_up()
    (tab, cy) = (us.ann.open_tab("/pipeline"), id_of(us.admin, "cy"))
    us.admin.send(Server.people.set_disabled(cy, true))
    expect becomes_true(5s, () => tab.is_visible("Finance: cy (disabled)"))
    expect not tab.screen().contains("@")
    expect not us.ann.post_call(Server.pipeline.current()).contains("example.com")
    expect enter(us.cy, billing, 5, 5) fails e and e.kind is :signed_out

    // Saving the stage meanwhile doesn't drop him.
    office = us.admin.open_tab("/pipeline")
    office.click("Edit Billing")
    expect office.is_visible("Remove: cy (disabled), cy@example.com")
    office.type("Team", "Revenue")
    office.click("Save")

    us.admin.send(Server.people.set_disabled(cy, false))
    expect becomes_true(5s, () => tab.is_visible("Revenue: cy"))
    enter(signed_in("cy"), billing, 5, 5)
  })
}

test "an admin puts the stages in order with the keys" with test_tabs {
  play(() => {
    admin = set_up().admin
    tab = admin.open_tab("/pipeline")
    tab.focus(css(".stage-sorter li:last-child button:first-of-type"))
    for key in ["space", "up", "space"] { tab.press(key) }
    expect stage_names(admin) == ["Arrival", "Billing", "Auction"]
    expect tab.texts(css(".stage-summary strong")) == ["Arrival", "Billing", "Auction"]
  })
}

test "a stage can't be renamed to another's name, even a retired one's" {
  play(() => {
    admin = set_up().admin
    admin.send(Server.pipeline.set_retired(billing, true))
    was = copy admin.send(Server.pipeline.current()).stages[0].details
    renaming = Edit.of(was, StageDetails { ..was, name: each("AUCTION", "Billing") })
    expect admin.send(Server.pipeline.update_stage(arrival, renaming)) fails e
      and e.message.contains("has that name")
  })
}

test "an admin takes someone off a retired stage's team, without restoring it" with test_tabs {
  play(() => {
    us = set_up()
    enter_usual_counts(us)
    us.admin.send(Server.pipeline.set_retired(auction, true))
    tab = us.admin.open_tab("/pipeline")
    tab.click("Edit Auction")
    tab.click("Remove: bo, bo@example.com")
    tab.click("Save")
    expect enter(us.bo, auction, 1, 1) fails e and e.kind is :forbidden
    expect stage_names(us.admin) == ["Arrival", "Billing"]
  })
}

type Retirement = not_at_all | beforehand | while_editing | undone_while_editing

test "from the Pipeline screen, an admin can hand over any counts that can still be changed"
    with test_tabs {
  play(() => {
    us = set_up()
    enter_usual_counts(us)
    retirement = each(Retirement.all)
    was_retired = retirement is :beforehand | :undone_while_editing
    is_retired = retirement is :beforehand | :while_editing
    us.admin.send(Server.pipeline.set_retired(auction, was_retired))

    tab = us.admin.open_tab("/pipeline")
    tab.click("Edit Auction")
    tab.click("Remove: bo, bo@example.com")
    us.admin.send(Server.pipeline.set_retired(auction, is_retired))
    wait(3s)
    tab.type("Members", "cy")
    tab.click(role(:option, "cy, cy@example.com"))
    tab.click("Save")

    expect enter(us.bo, auction, 1, 1) fails e and e.kind is :forbidden
    enter(us.cy, auction, 1, 1)
    expect stage_names(us.admin).has("Auction") != is_retired
  })
}
