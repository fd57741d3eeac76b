// Admins invite, disable and demote each other at random, on the server and on a plain model of
// NOTES.md. The two have to agree on who has an account, and on which links give a way in. The
// model calls none of the server's code.
import random
import server/scenarios { TestClient, kill, start }
import ./helpers/accounts { id_of, invite, signed_in, use_link }
import ./main { play }
import ./people
import ./roles { Role }

const everyone: List<Text> = ["Admin", "Ada", "Dee", "Eve", "Fay", "Gus"]

data Account {
  role: Role,
  is_disabled: Bool = false,
  sender: Text? = none,  // who last sent its invitation, until that's accepted
  link: Text? = none,    // the code of the one that works
}

// `links` has each that was sent and hasn't been tried. `ended` counts the invitations that went
// with their senders.
data Model { accounts: Map<Text, Account>, links: List<Text> = [], ended: Int = 0 }

// ## The model

fn Model.admins(self) -> List<Text> {
  everyone.filter(name => {
    @accounts.get(name) is some(it)
      and it.role is :admin
      and not it.is_disabled
      and it.sender is none
  })
}

// Whatever has just happened, an invitation lasts only while its sender is an admin who can sign
// in.
fn Model.end_invitations(edit self) {
  (admins, size) = (@admins(), @accounts.size)
  @accounts.retain((_, it) => it.sender is none or admins.any(name => name == it.sender))
  @ended += size - @accounts.size
}

// ## Moves, which are each made on the server and on the model

fn Model.send_invitation(edit self, sender: Str, name: Str, role: Role) {
  if @accounts.get(name) is some(it) and (it.sender is none or it.is_disabled) {
    expect invite(signed_in(sender), name, role) fails e and e.code == "taken"
    return
  }

  link = invite(signed_in(sender), name, role)
  @accounts[name] = Account { role, sender: Text(sender), link }
  @links.push(link)
}

fn Model.try_link(edit self, at: Int) {
  link = @links.remove(at)
  owner = everyone.first_where(name => @accounts.get(name)?.link == link)
  expect use_link(link) == (owner is not none)
  if owner is some(name) { @accounts[name] = Account { role: @accounts[name].role } }
}

fn Model.disable_or_enable(edit self, admin: TestClient, name: Str) {
  is_disabled = not @accounts[name].is_disabled
  admin.send(Server.people.set_disabled(id_of(admin, name), is_disabled))
  @accounts[name] = Account { ..@accounts[name], is_disabled, link: none }
}

fn Model.give_role(edit self, admin: TestClient, name: Str, role: Role) {
  admin.send(Server.people.set_role(id_of(admin, name), role))
  @accounts[name].role = role
}

fn Model.delete(edit self, admin: TestClient, name: Str) {
  deleting = Server.people.withdraw(id_of(admin, name))
  if @accounts[name].sender is none {
    expect admin.send(deleting) fails _
    return
  }

  admin.send(deleting)
  _ = @accounts.swap_remove(name)
}

// Most people are admins, or few would have anything to lose.
const some_roles: List<Role> = [:admin, :admin, :admin, :admin, :lead, :engineer]

fn Model.make_random_move(edit self, edit rng: random.Rng) {
  admins = @admins()
  caller = copy admins[rng.below(admins.size)]
  name = copy everyone.filter(it => it != caller)[rng.below(everyone.size - 1)]
  role = some_roles[rng.below(some_roles.size)]
  match rng.below(16) {
    0 | 1 if not @links.is_empty() => @try_link(rng.below(@links.size))
    2..=4 => @send_invitation(caller, name, role)
    _ if not @accounts.has(name) => @send_invitation(caller, name, role)
    5..=9 => @disable_or_enable(signed_in(caller), name)
    10..=13 => @give_role(signed_in(caller), name, role)
    14 => @delete(signed_in(caller), name)
    else => {
      kill()
      start([])
    }
  }

  @end_invitations()
}

// ## The test

fn Model.expect_same_people(self) {
  listed = signed_in(@admins()[0]).send(Server.people.list())
  expect listed.map(it => it.name).sorted() == @accounts.keys().sorted()
  for person in listed {
    account = @accounts[person.name]
    expect (person.role, person.is_disabled) == (account.role, account.is_disabled)
    expect person.is_invited == (account.sender is not none) and person.invited_by == account.sender
  }
}

test "a link gives a way in just while whoever sent it last is still an admin" with scenarios {
  set_time_limit(2m)
  var ended = 0
  for seed in 1..=12 {
    var rng = random.new(seed)
    play(() => {
      var model = Model { accounts: Map.of(everyone[..1], it => (it, Account { role: :admin })) }
      for name in everyone[1..3] {
        model.send_invitation("Admin", name, :admin)
        model.try_link(0)
      }

      for _ in 0..40 {
        model.make_random_move(edit rng)
        model.expect_same_people()
      }

      while not model.links.is_empty() { model.try_link(0) }
      ended += model.ended
    })
  }

  // Otherwise the runs would say little about senders who have gone.
  expect ended >= 12
}
