// Signing in, and a user's own account. Nobody joins by themselves: a director invites them.
import calls { Edit }
import server/backend { Password, Session, User }
import ./district { Person, PersonName }
import ./state { database, State }

pub data Me { id: Text, name: PersonName, is_director: Bool }

export query me(user: User, db: State) -> Me {
  Me {
    id: user.id,
    name: db.seen_by(user).person(user.id).name,
    is_director: state.is_director(user),
  }
}

export mutation rename(user: User, edit db: State, change: Edit<PersonName>) -> PersonName {
  edit district = db.edited_by(user)
  saved = district.person(user.id)
  name = change.over(saved.name)
  district.people.put(user.id, Person { ..saved, name })
  name
}

export mutation sign_in(edit session: Session, email: Text, password: Password) by anyone {
  safe to repeat

  backend.sign_in(edit session, email, password, database)
}

export mutation change_password(
  edit session: Session,
  user: User,
  old_password: Password,
  new_password: Password,
) {
  backend.change_password(edit session, user, old_password, new_password, database, (_, _) => {})
}
