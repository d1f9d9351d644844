// Who may see and do what. Queries and mutations get their rows from these functions, and don't
// test the user themselves. An export that takes `Staff` is only for directors.
part of state

// Everyone who is signed in may see the whole district. A visitor has no User to pass.
pub fn State.seen_by(self, _user: User) -> read District { @district }

pub fn State.edited_by(edit self, _user: User) -> edit District { @district }

pub fn State.managed_by(edit self, _director: backend.Staff) -> edit District { @district }

pub fn State.seen_by_director(self, _director: backend.Staff) -> read District { @district }

// A job has no user. main.stet claims that only the job that mails a reminder calls this.
pub fn State.seen_by_reminder(self) -> read District { @district }

pub fn is_director(user: User) -> Bool { user.role >= Role.director.rank() }

pub fn may_plan(district: District, user: User, route_id: Str) -> Bool {
  district.plans(user.id, route_id)
}

// Not even a director can mark someone else's route ready.
pub fn check_may_review(district: District, user: User, route_id: Str) {
  route = district.route(route_id)
  if route.planner_id != user.id {
    planner = district.person(route.planner_id)
    fail calls.forbidden("Only {planner.name} can do that for Route {route.number}.")
  }
}

// ## Changes

// Either planner can propose a move, whether they're giving the stop away or taking it on.
pub fn check_may_record(district: District, user: User, effect: Effect) {
  if not district.plans_part_of(user.id, effect) {
    fail calls.forbidden("A change has to touch one of your own routes.")
  }
}

pub fn may_withdraw(district: District, user: User, effect: Effect) -> Bool {
  is_director(user) or district.plans_part_of(user.id, effect)
}

pub fn check_may_withdraw(district: District, user: User, effect: Effect) {
  if not may_withdraw(district, user, effect) {
    fail calls.forbidden("That stop's pending change is between other people's routes.")
  }
}

// What the page may offer to do to a stop. To take one over is to move it from someone else's
// route.
pub type Offer = move | take_over | adjust | close | amend | withdraw

pub fn offers(district: District, user: User, stop_id: Str) -> List<Offer> {
  if district.pending.get(stop_id) is some(change) {
    if not may_withdraw(district, user, change.effect) { return [] }
    may_amend = district.plans_part_of(user.id, change.effect) and change.effect is not :close(_)
    return if may_amend { [:amend, :withdraw] } else { [:withdraw] }
  }

  stop = district.stops.get(stop_id) else return []
  if may_plan(district, user, stop.route_id) { return [:move, :adjust, :close] }
  if district.has_routes(user.id) { [:take_over] } else { [] }
}

// Whether the user may record a change that leaves this stop on that route.
pub fn may_send(district: District, user: User, stop_id: Str, route_id: Str) -> Bool {
  may_plan(district, user, route_id)
    or (district.stops.get(stop_id) is some(stop) and may_plan(district, user, stop.route_id))
}
