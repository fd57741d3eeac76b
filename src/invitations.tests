// What becomes of an invitation when the admin who sent it is disabled or demoted.
import tasks
import test_tabs { css, open_tab }
import server/scenarios { TestClient, anonymous, checkpoint, kill, start, wait }
import ./account
import ./helpers/accounts { id_of, invite, invited, mailed_code, names, signed_in, use_link }
import ./main { play }
import ./people
import ./reset

with scenarios

test "disabling an admin deletes their open invitations, and no others" with test_tabs {
  play(() => {
    ((ada, _), (dee, dee_id)) = (invited("Ada", :admin), invited("Dee", :admin))
    eves_link = invite(dee, "Eve", :admin)
    expect use_link(invite(dee, "Fay"))
    guss_link = invite(ada, "Gus")
    kill()
    start([])

    office = ada.open_tab("/people")
    expect office.texts(css("main li small"))[3..]
      == ["admin, invited by Dee", "engineer", "engineer, invited by Ada"]
    office.click("Disable dee@example.com")
    expect not use_link(eves_link)
    expect not office.screen().contains("eve@example.com")

    (visitor, since) = (open_tab("/"), checkpoint())
    visitor.click("Forgot your password?")
    visitor.type("Email", "eve@example.com")
    wait(11m)  // by when a link that still worked could be sent again
    visitor.click("Send a link")
    wait(1m)
    expect since.outgoing_calls("MAIL").is_empty()
    expect signed_in("Fay").send(Server.account.me()).name == "Fay" and use_link(guss_link)

    ada.send(Server.people.set_disabled(dee_id, false))
    expect names(ada) == ["Admin", "Ada", "Dee", "Fay", "Gus"] and not use_link(eves_link)
    expect use_link(invite(ada, "Eve"))
  })
}

test "so does demoting one, apart from an invitation that someone else has sent again" {
  play(() => {
    ((ada, _), (dee, dee_id)) = (invited("Ada", :admin), invited("Dee", :admin))
    (eves_link, old_link) = (invite(dee, "Eve"), invite(dee, "Hal"))
    new_link = invite(ada, "Hal")
    ada.send(Server.people.set_role(dee_id, :lead))
    expect not use_link(eves_link)
    ada.send(Server.people.set_role(dee_id, :admin))
    expect names(ada) == ["Admin", "Ada", "Dee", "Hal"]
    expect not use_link(old_link) and use_link(new_link)
  })
}

test "an invitation that's sent or accepted as its sender goes is either an account or gone" {
  play(() => {
    (admin, (dee, dee_id)) = (signed_in("admin"), invited("Dee", :admin))
    eves_link = invite(dee, "Eve", :admin)
    removal = each(Server.people.set_disabled(dee_id, true), Server.people.set_role(dee_id, :lead))
    simulate(only: [], () => {
      replies = tasks.map_index(3, i => match i {
        0 => anonymous().post_call(Server.reset.set_password(eves_link, "a-password"))
        1 => dee.post_call(Server.people.invite("Hal", "hal@example.com", :admin))
        else => admin.post_call(removal)
      })

      expect replies[2].status() == 200
      expect names(admin).has("Eve") == (replies[0].status() == 200)
      expect not admin.send(Server.people.list()).any(it => it.is_invited)
    })
  })
}

test "an admin and their invitations go together, even if the server crashes or its disk fails" {
  play(() => {
    (admin, (dee, dee_id)) = (signed_in("admin"), invited("Dee", :admin))
    links = [invite(dee, "Eve"), invite(dee, "Hal")]
    _ = simulate(() => admin.post_call(Server.people.set_disabled(dee_id, true)))
    is_disabled = admin.send(Server.people.list()).any(it => it.is_disabled)
    for link in links { expect use_link(link) != is_disabled }
  })
}
