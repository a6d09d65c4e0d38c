// Signing in, and a user's own account.
import server/backend { Password, Session, User }
import ../share/roles { Role }
import ./state { database, State }

pub type UserName = state.UserName

pub fn name_of(db: State, user_id: Str) -> Text { db.names.get(user_id) else "" }

pub data Me { id: Text, name: Text, role: Role, sets_up_plant: Bool }

export query me(user: User, db: State) -> Me {
  Me {
    id: user.id,
    name: name_of(db, user.id),
    role: roles.with_rank(user.role),
    sets_up_plant: roles.sets_up_plant(user.role),
  }
}

export mutation sign_in(edit session: Session, email: Text, password: Password) by anyone {
  safe to repeat

  backend.sign_in(edit session, email, password, database)
}

export mutation change_password(
  edit session: Session,
  user: User,
  old_password: Password,
  new_password: Password,
) {
  backend.change_password(edit session, user, old_password, new_password, database, (_, _) => {})
}

// The request itself is what keeps the session going.
export mutation report_use(_: User) {
  safe to repeat
  run in background
}
