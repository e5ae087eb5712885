// Signing in, and a user's own account.
import calls { Edit }
import server/backend { Password, Session, User }
import ../share/shown_name { ShownName }
import ./names { UserName }
import ./roles { Role }
import ./state { database, State }

pub fn name_of(db: State, user_id: Str) -> ShownName { ShownName(db.names.get(user_id) else "") }

export query my_id(user: User, _db: State) -> Text { user.id }
export query my_name(user: User, db: State) -> ShownName { name_of(db, user.id) }

export mutation rename(user: User, edit db: State, name: Edit<UserName>) -> UserName {
  new_name = name.over(db.names.get(user.id) else panic("every account has a name"))
  names.check(db, user.id, new_name)
  db.names.put(user.id, new_name)
  new_name
}

export query is_curator(user: User) -> Bool { user.role >= Role.curator.rank() }
export query is_admin(user: User) -> Bool { user.role >= Role.admin.rank() }

// People join only by invitation (people.stet). The page doesn't call this, but one from an earlier
// release may still be open, so it keeps the parameters that such a page sends.
export mutation join(
  edit _session: Session,
  name: Text,
  email: Text,
  password: Password,
  code: Text?,
) by anyone {
  safe to repeat

  _ = (name, email, password, code)
  fail calls.forbidden("You need an invitation to join. Ask a curator for one.")
}

export mutation sign_in(edit session: Session, email: Text, password: Password) by anyone {
  safe to repeat

  backend.sign_in(edit session, email, password, database)
}

export mutation change_password(
  edit session: Session,
  user: User,
  old_password: Password,
  new_password: Password,
) {
  backend.change_password(edit session, user, old_password, new_password, database, (_, _) => {})
}
