// Signing in, and a user's own account.
import calls
import server/backend { Password, Session, User }
import ./access
import ./access { Action }
import ./roles
import ./roles { Role }
import ./state { database, State }

pub type UserName = state.UserName

pub fn name_of(db: State, user_id: Str) -> Text { db.names.get(user_id) else "" }

pub data Profile { name: Text, role: Role, may: List<Action>, house_id: Text? }

export query profile(user: User, db: State) -> Profile {
  role = roles.with_rank(user.role)
  Profile {
    name: name_of(db, user.id),
    role,
    may: access.allowed_actions(role),
    house_id: db.homes.get(user.id),
  }
}

// Everyone joins by an invitation, so the page never calls this. It's here to tell whoever does.
export mutation join(
  edit _: Session,
  name: UserName,
  email: Text,
  password: Password,
  code: Text?,
) by anyone {
  safe to repeat

  _ = (name, email, password, code)  // A caller sends these by name, so they keep their names.
  fail calls.forbidden("You need an invitation to join.")
}

export mutation sign_in(edit session: Session, email: Text, password: Password) by anyone {
  safe to repeat

  backend.sign_in(edit session, email, password, database)
}

export mutation change_password(
  edit session: Session,
  user: User,
  old_password: Password,
  new_password: Password,
) {
  backend.change_password(edit session, user, old_password, new_password, database, (_, _) => {})
}
