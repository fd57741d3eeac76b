// Signing in, and a user's own account. An account begins with an invitation, in people.stet.
import calls
import unicode
import server/backend { Password, Session, User }
import ./roles
import ./roles { Role }
import ./state { database, State }

pub type UserName = state.UserName

pub fn name_of(db: State, user_id: Str) -> Text { db.names.get(user_id) else "" }

// Screens and the history know people only by name, so even an invited or a disabled account holds
// its own.
pub fn is_name_taken(db: State, name: Str, by_other_than: Str) -> Bool {
  db.names.all().to_list().any(((id, other)) => {
    id != by_other_than and unicode.name_key(other) == unicode.name_key(name)
  })
}

pub data Profile { name: Text, role: Role }

export query me(user: User, db: State) -> Profile {
  Profile { name: name_of(db, user.id), role: roles.with_rank(user.role) }
}

// An exchange's volumes are confidential, so nobody can create their own account. The page never
// calls this, and it's here to tell any other caller why.
// allow(unread): the parameters say which calls are well formed, and so get this refusal.
export mutation join(
  edit _: Session,
  name: UserName,
  email: Text,
  password: Password,
  code: Text?,
) by anyone {
  safe to repeat

  fail calls.forbidden("You need an invitation to join.")
}

export mutation sign_in(edit session: Session, email: Text, password: Password) by anyone {
  safe to repeat

  backend.sign_in(edit session, email, password, database)
}

export mutation change_password(
  edit session: Session,
  user: User,
  old_password: Password,
  new_password: Password,
) {
  backend.change_password(edit session, user, old_password, new_password, database, (_, _) => {})
}
