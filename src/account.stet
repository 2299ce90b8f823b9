// Signing in, and a user's own account. The only way to get one is an invitation (people.stet).
import calls
import server/backend { Password, Session, User }
import ./records
import ./roles { Role }
import ./state { database, State }

pub type UserName = records.UserName

pub fn name_of(db: State, user_id: Str) -> Text { db.names.get(user_id) else "" }

export query my_name(user: User, db: State) -> Text { name_of(db, user.id) }

export query is_supervisor(user: User) -> Bool { user.role >= Role.supervisor.rank() }
export query is_admin(user: User) -> Bool { user.role >= Role.admin.rank() }

// This isn't a way in, and the page never calls it. It only tells whoever does that they can't.
export mutation join(
  edit _: Session,
  name: UserName,
  email: Text,
  password: Password,
  code: Text?,
) by anyone {
  safe to repeat

  _ = (name, email, password, code)  // Without these, a call would be refused as malformed.
  fail calls.forbidden("You need an invitation to join.")
}

export mutation sign_in(edit session: Session, email: Text, password: Password) by anyone {
  safe to repeat

  backend.sign_in(edit session, email, password, database)
}

export mutation change_password(
  edit session: Session,
  user: User,
  old_password: Password,
  new_password: Password,
) {
  backend.change_password(edit session, user, old_password, new_password, database, (_, _) => {})
}
