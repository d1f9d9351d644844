// Who may see and do what. Queries and mutations get their rows from these functions, and don't
// test the user themselves. An export that takes `Staff` is only for directors.
part of state

// Everyone who is signed in may see the whole district. A visitor has no User to pass.
pub fn State.seen_by(self, _user: User) -> read District { @district }

pub fn State.edited_by(edit self, _user: User) -> edit District { @district }

pub fn State.managed_by(edit self, _director: backend.Staff) -> edit District { @district }

pub fn State.seen_by_director(self, _director: backend.Staff) -> read District { @district }

pub fn is_director(user: User) -> Bool { user.role >= Role.director.rank() }

// ## Changes

// Either planner can propose a move, whether they're giving the stop away or taking it on.
pub fn check_may_record(district: District, user: User, effect: Effect) {
  if not district.plans_part_of(user.id, effect) {
    fail calls.forbidden("A change has to touch one of your own routes.")
  }
}

pub fn may_withdraw(district: District, user: User, effect: Effect) -> Bool {
  is_director(user) or district.plans_part_of(user.id, effect)
}

pub fn check_may_withdraw(district: District, user: User, effect: Effect) {
  if not may_withdraw(district, user, effect) {
    fail calls.forbidden("That stop's pending change is between other people's routes.")
  }
}
