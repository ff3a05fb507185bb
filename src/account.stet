// Signing in, and a user's own account.
import calls
import server/backend { Password, Session, User }
import ./access
import ./state { database, State }

pub type UserName = state.UserName

pub fn name_of(db: State, user_id: Str) -> Text { db.names.get(user_id) else "" }

pub data Me { name: UserName, is_director: Bool }

export query me(user: User, db: State) -> Me {
  name = db.names.get(user.id) else panic("every account is added with a name")
  Me { name, is_director: access.is_director(user) }
}

// People join only by invitation, in people.stet. No screen calls this, but whoever does is told
// so. It names the fields of a sign-up, since a call with unknown ones is refused as malformed.
export mutation join(name: UserName, email: Text, password: Password, code: Text?) by anyone {
  _ = (name, email, password, code)
  fail calls.forbidden("You need an invitation to join.")
}

export mutation sign_in(edit session: Session, email: Text, password: Password) by anyone {
  safe to repeat

  backend.sign_in(edit session, email, password, database)
}

export mutation change_password(
  edit session: Session,
  user: User,
  old_password: Password,
  new_password: Password,
) {
  backend.change_password(edit session, user, old_password, new_password, database, (_, _) => {})
}
