// What directors do to other people's accounts. They can demote or disable each other, but nobody
// can change their own account, so a director is always left.
//
// Nothing here sets a password or an address, since whoever can do that can sign in as anyone, and
// mark their routes ready. People choose their own passwords, by a link that's mailed to them.
import calls
import server/backend { After, Staff, Tx }
import server/members
import server/password_reset
import ./account_mail
import ./district { District, Person, PersonName }
import ./labels { RouteLabel }
import ./roles { Role }
import ./state { database, State }

// If the role went to whoever came first, a stranger could take over a new server. If no director
// can sign in, a new ADMIN_EMAIL adds another, who can then disable the old ones.
pub fn add_first_director() {
  members.add_admin_from_env_with(
    "ADMIN_EMAIL",
    "ADMIN_PASSWORD",
    database,
    Role.director.rank(),
    (draft, director) => draft.state.add_first_director(director.id),
  )
}

pub data Account {
  key id: Text,
  name: Text,
  email: Text,
  role: Role,
  routes: List<RouteLabel>,
  is_invited: Bool,
  is_disabled: Bool,
  may_change: Bool,
}

export query list(director: Staff) -> List<Account> {
  db = database.state()
  district = db.seen_by_director(director)
  database.members().list().items.map(member => Account {
    id: member.id,
    name: district.person(member.id).name,
    email: member.name,
    role: roles.with_rank(member.role),
    routes: labels.routes(district, district.routes_of(member.id)),
    is_invited: member.invited,
    is_disabled: member.disabled,
    may_change: member.id != director.id,
  })
}

// Adds an account, and mails its owner a link. Until they've used it, inviting them again sends a
// new one. Checking the mail settings needs a port, which a transaction can't use. So this returns
// `After`, and Invitation's `save` is the transaction.
export mutation invite(
  _: Staff,
  name: PersonName,
  email: Text,
  role: Role,
) -> After<Invitation, ()> {
  account_mail.check_can_send()
  After(Invitation { name, email, role })
}

data Invitation { name: PersonName, email: Text, role: Role }

Invitation is backend.Change {
  fn save(self, director: Staff, edit db: State, edit tx: Tx) {
    member = password_reset.invite(edit tx, @email, members.as_staff(director), database)
    members.set_role(edit tx, member.id, @role.rank(), members.as_staff(director), database)
    edit district = db.managed_by(director)
    district.people.put(member.id, Person { name: @name })
    district.invitations.put(member.id, tx.user_id)
  }
}

// Removes someone who hasn't accepted, which ends their link and frees their address.
export mutation withdraw(director: Staff, edit db: State, edit tx: Tx, id: Text) {
  edit district = db.managed_by(director)
  if district.has_routes(id) {
    fail calls.invalid("Give their routes to another planner first.")
  }

  members.withdraw_invitation(edit tx, id, members.as_staff(director), database)
  _ = district.people.update(id, person => { person.is_active = false })
  district.invitations.remove(id)
}

export mutation set_role(director: Staff, edit db: State, edit tx: Tx, id: Text, role: Role) {
  if role is not :director {
    disable_invitees(director, edit db.managed_by(director), edit tx, id)
  }

  members.set_role(edit tx, id, role.rank(), members.as_staff(director), database)
}

// For someone who has left. They're signed out and can't sign in, and their rows stay.
export mutation set_disabled(
  director: Staff,
  edit db: State,
  edit tx: Tx,
  id: Text,
  is_disabled: Bool,
) {
  edit district = db.managed_by(director)
  if is_disabled {
    disable(director, edit district, edit tx, id)
    disable_invitees(director, edit district, edit tx, id)
  } else {
    members.enable(edit tx, id, members.as_staff(director), database)
    _ = district.people.update(id, person => { person.is_active = true })
  }
}

// Ends the links that a director sent. An invitee has never signed in, so has sent none in turn.
fn disable_invitees(director: Staff, edit district: District, edit tx: Tx, sender_id: Str) {
  if tx.members.get(sender_id)?.role != Role.director.rank() { return }
  for id in district.invitees_of(sender_id) { disable(director, edit district, edit tx, id) }
}

fn disable(director: Staff, edit district: District, edit tx: Tx, id: Str) {
  members.disable(edit tx, id, members.as_staff(director), database)
  _ = district.people.update(id, person => { person.is_active = false })
}
