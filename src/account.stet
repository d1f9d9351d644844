// Signing in, and a user's own account. Nobody joins by themselves: a director invites them.
import server/backend { Password, Session, User }
import ./state { database, State }

pub data Me { id: Text, name: Text, is_director: Bool }

export query me(user: User, db: State) -> Me {
  Me {
    id: user.id,
    name: db.seen_by(user).person(user.id).name,
    is_director: state.is_director(user),
  }
}

export mutation sign_in(edit session: Session, email: Text, password: Password) by anyone {
  safe to repeat

  backend.sign_in(edit session, email, password, database)
}

export mutation change_password(
  edit session: Session,
  user: User,
  old_password: Password,
  new_password: Password,
) {
  backend.change_password(edit session, user, old_password, new_password, database, (_, _) => {})
}
