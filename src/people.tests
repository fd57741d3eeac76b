import test_tabs { css, open_tab }
import server/scenarios { TestClient, anonymous, checkpoint, start, wait }
import ./helpers/accounts { id_of, invited, mailed_code, names, signed_in }
import ./main { play }
import ./people
import ./reset

test "an admin invites someone as a lead, demotes them, and disables them"
    with scenarios, test_tabs {
  play(() => {
    (office, since) = (signed_in("admin").open_tab("/account"), checkpoint())
    office.click("People")
    office.type("Their name", "ann")
    office.type("Their email", "ann@example.com")
    office.type("Their role", "lead")
    office.click("Invite")
    anonymous().send(Server.reset.set_password(mailed_code("ann", since), "a-password"))

    ann = signed_in("ann")
    expect ann.send(Server.people.list()).size == 2
    office.click("Make ann@example.com engineer")
    expect ann.send(Server.people.list()) fails e and e.kind is :forbidden
    office.click("Disable ann@example.com")
    expect ann.send(Server.people.list()) fails e and e.kind is :signed_out
  })
}

test "a lead can't give a role, or change their equals or an admin" with scenarios {
  play(() => {
    ((ann, _), _) = (invited("ann", :lead), invited("bo", :lead))
    inviting = Server.people.invite("cy", "cy@example.com", :lead)
    expect ann.send(inviting) fails e and e.kind is :forbidden
    for person in ann.send(Server.people.list()) {
      expect ann.send(Server.people.set_disabled(person.id, true)) fails e and e.kind is :forbidden
    }
  })
}

test "an admin can disable another, even the first, but not themselves" with scenarios {
  play(() => {
    ((ann, ann_id), first) = (invited("ann", :admin), signed_in("admin"))
    ann.send(Server.people.set_disabled(id_of(ann, "admin"), true))
    expect first.send(Server.people.list()) fails e and e.kind is :signed_out
    expect ann.send(Server.people.set_disabled(ann_id, true)) fails e and e.kind is :forbidden
  })
}

test "a lead reads the People screen, but can't invite, delete, disable or enable"
    with scenarios, test_tabs {
  play(() => {
    (admin, (lena, _), (_, bo), (_, cy)) =
      (signed_in("admin"), invited("Lena", :lead), invited("Bo"), invited("Cy"))
    admin.send(Server.people.invite("Dee", "dee@example.com", :engineer))
    admin.send(Server.people.set_disabled(cy, true))

    for call in [
      Server.people.invite("Eve", "lena2@example.com", :engineer),
      Server.people.invite("Dee", "dee@example.com", :engineer),
      Server.people.withdraw(id_of(admin, "Dee")),
      Server.people.set_disabled(bo, true),
      Server.people.set_disabled(cy, false),
    ] {
      expect lena.send(call) fails e and e.kind is :forbidden
    }

    tab = lena.open_tab("/people")
    expect tab.texts(css("main li small"))
      == ["admin", "lead", "engineer", "engineer, disabled", "engineer, invited by Admin"]
    expect tab.count(css("main button, main input, main select")) == 0
  })
}

test "an invitation can't take the name of another account, even an invited or disabled one"
    with scenarios, test_tabs {
  play(() => {
    (admin, (_, bo)) = (signed_in("admin"), invited("Bo"))
    admin.send(Server.people.set_disabled(bo, each(false, true)))
    (office, since) = (admin.open_tab("/people"), checkpoint())
    office.type("Their name", "BO")
    office.type("Their email", "other@example.com")
    office.click("Invite")
    expect office.attribute("Their name", "aria-invalid") == "true"
    expect office.texts(css(".field-error")) == ["Another account has that name."]
    wait(1m)
    expect since.outgoing_calls("MAIL").is_empty() and names(admin) == ["Admin", "Bo"]

    admin.send(Server.people.invite("Dee", "dee@example.com", :engineer))
    admin.send(Server.people.invite("Dee", "dee@example.com", :engineer))
    second_dee = Server.people.invite("Dee", "other@example.com", :engineer)
    expect admin.send(second_dee) fails e and e.field == "name"
    admin.send(Server.people.withdraw(id_of(admin, "Dee")))
    admin.send(second_dee)
    expect names(admin) == ["Admin", "Bo", "Dee"]
  })
}

test "an admin who is added at startup takes the first name that's free" with scenarios {
  play(() => {
    admin = signed_in("admin")
    admin.send(Server.people.invite(" ADMIN 3", "ann@example.com", :engineer))
    start(["ADMIN_EMAIL=second@example.com"])
    start(["ADMIN_EMAIL=third@example.com"])
    expect names(signed_in("third")) == ["Admin", " ADMIN 3", "Admin 2", "Admin 4"]
  })
}
