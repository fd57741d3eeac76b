// What admins do to other people's accounts, which leads can only list. Admins can also demote or
// disable each other. Nobody can change their own, so an admin is always left.
//
// Nothing here sets a password or an address, since whoever can do that can sign in as anyone, and
// read what's private to them. People choose their own passwords, by a link that's mailed to them.
import calls
import server/backend { After, Staff, Tx }
import server/members
import server/password_reset
import ./access
import ./account
import ./account { UserName }
import ./account_mail
import ./roles
import ./roles { Role }
import ./state { database, State }

// If the role went to whoever joined first, a stranger could take over a new server. If no admin
// can sign in, a new ADMIN_EMAIL adds another, who can then disable the old ones.
pub fn add_first_admin() {
  members.add_admin_from_env_with(
    "ADMIN_EMAIL",
    "ADMIN_PASSWORD",
    database,
    Role.admin.rank(),
    (draft, admin) => {
      draft.state.names.insert(admin.id, free_admin_name(draft.state, admin.id))
    },
  )
}

fn free_admin_name(db: State, id: Str) -> UserName {
  var name = "Admin", number = 1
  while account.is_name_taken(db, name, by_other_than: id) {
    number += 1
    name = "Admin {number}"
  }

  name
}

pub data Person {
  key id: Text,
  name: Text,
  email: Text,
  role: Role,
  is_invited: Bool,
  invited_by: Text?,  // who sent their open invitation, if that's known
  is_disabled: Bool,
  may_change: Bool,
}

export query list(staff: Staff) -> List<Person> {
  db = database.state()
  database.members().list().items.map(member => Person {
    id: member.id,
    name: account.name_of(db, member.id),
    email: member.name,
    role: roles.with_rank(member.role),
    is_invited: member.invited,
    invited_by: db.inviters.get(member.id).map(sender => account.name_of(db, sender)),
    is_disabled: member.disabled,
    may_change: access.may_manage_accounts(staff.role) and member.id != staff.id,
  })
}

// Adds a member, and mails them a link. Until they've used it, inviting them again sends a new one.
// Checking the mail settings needs a port, which a transaction can't use. So this returns `After`,
// and Invitation's `save` is the transaction.
export mutation invite(_: Staff, name: UserName, email: Text, role: Role) -> After<Invitation, ()> {
  account_mail.check_can_send()
  After(Invitation { name, email, role })
}

data Invitation { name: UserName, email: Text, role: Role }

Invitation is backend.Change {
  fn save(self, staff: Staff, edit db: State, edit tx: Tx) {
    permission = access.account_permission(staff, tx)
    member = password_reset.invite(edit tx, @email, permission, database)
    members.set_role(edit tx, member.id, @role.rank(), permission, database)

    // Refusing now also takes back the member and their mail.
    if account.is_name_taken(db, @name, by_other_than: member.id) {
      fail calls.invalid("Another account has that name.", field: "name")
    }

    db.names.put(member.id, @name)
    db.inviters.put(member.id, tx.user_id)
  }
}

export mutation withdraw(staff: Staff, edit db: State, edit tx: Tx, id: Text) {
  delete_invitation(edit db, edit tx, id, access.account_permission(staff, tx))
}

// Removes someone who hasn't accepted, which ends their link and frees their name and address.
fn delete_invitation(edit db: State, edit tx: Tx, id: Str, permission: members.Permission) {
  members.withdraw_invitation(edit tx, id, permission, database)
  db.names.remove(id)
  db.inviters.remove(id)
}

// Otherwise someone who is no longer an admin could come back by an address that they'd invited.
fn delete_invitations_from(edit db: State, edit tx: Tx, id: Str, permission: members.Permission) {
  for (invitee, sender) in db.inviters.all().to_list() {
    if sender == id { delete_invitation(edit db, edit tx, invitee, permission) }
  }
}

export mutation set_role(staff: Staff, edit db: State, edit tx: Tx, id: Text, role: Role) {
  permission = access.account_permission(staff, tx)
  members.set_role(edit tx, id, role.rank(), permission, database)
  if not access.may_manage_accounts(role.rank()) {
    delete_invitations_from(edit db, edit tx, id, permission)
  }
}

// For someone who has left. They're signed out and can't sign in, and what they entered stays.
export mutation set_disabled(
  staff: Staff,
  edit db: State,
  edit tx: Tx,
  id: Text,
  is_disabled: Bool,
) {
  permission = access.account_permission(staff, tx)
  if is_disabled {
    members.disable(edit tx, id, permission, database)
    delete_invitations_from(edit db, edit tx, id, permission)
  } else {
    members.enable(edit tx, id, permission, database)
  }
}
