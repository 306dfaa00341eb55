// Signing in, and a user's own account.
import calls { Edit }
import server/backend { Password, Session, User }
import ./access
import ./names
import ./roles { Role }
import ./state { database, State }

pub type UserName = state.UserName

pub fn name_of(db: State, user_id: Str) -> UserName {
  db.names.get(user_id) else panic("an account is saved with its name")
}

export query my_name(user: User, db: State) -> UserName { name_of(db, user.id) }

export mutation rename(user: User, edit db: State, edited: Edit<UserName>) -> UserName {
  name = edited.over(name_of(db, user.id))
  names.give(edit db.names, user.id, name)
  name
}

export query is_operator(user: User) -> Bool { access.is_operator(user) }
export query is_admin(user: User) -> Bool { user.role >= Role.admin.rank() }

// Members are invited (people.stet). If people could create their own accounts, one of them could
// enter a draw under many addresses. So this only refuses, and the page never calls it.
// allow(unread): a request with a field that isn't named here would get another refusal.
export mutation join(
  edit _session: Session,
  name: UserName,
  email: Text,
  password: Password,
  code: Text?,
) by anyone {
  safe to repeat

  fail calls.forbidden("You need an invitation to join.")
}

export mutation sign_in(edit session: Session, email: Text, password: Password) by anyone {
  safe to repeat

  backend.sign_in(edit session, email, password, database)
}

export mutation change_password(
  edit session: Session,
  user: User,
  old_password: Password,
  new_password: Password,
) {
  backend.change_password(edit session, user, old_password, new_password, database, (_, _) => {})
}
