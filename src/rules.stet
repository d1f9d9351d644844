// The conditions behind `State.rules`. Each compares the district as it `was` before a mutation
// with how it is `now`.
import ./district { Change, District }

// A person may be added, since the first director is added when nobody is signed in.
pub fn only_renames(was: District, now: District, user_id: Str) -> Bool {
  now.people.all_changes(was.people, (id, old_person, new_person) => {
    old_person is none or (id == user_id and old_person?.is_active == new_person?.is_active)
  })
}

pub fn leaves_routes_alone(was: District, now: District) -> Bool {
  now.routes.all_changes(was.routes, (_, _, _) => false)
}

pub fn changes_stops_by_release(was: District, now: District) -> Bool {
  now.stops.all_changes(was.stops, (_, old_stop, new_stop) => {
    old_stop is none and new_stop is some(first) and is_new_route(was, now, first.route_id)
  })
}

// A route comes with the stops that it already serves.
fn is_new_route(was: District, now: District, route_id: Str) -> Bool {
  now.routes.has(route_id) and not was.routes.has(route_id)
}

pub fn records_own_changes(was: District, now: District, user_id: Str) -> Bool {
  now.pending.all_changes(was.pending, (_, _, new_change) => {
    change = new_change else return true
    change.author_id == user_id and was.plans_part_of(user_id, change.effect)
  })
}

pub fn removes_own_changes(was: District, now: District, user_id: Str) -> Bool {
  now.pending.all_old_rows(was.pending, change => was.plans_part_of(user_id, change.effect))
}

pub fn records_possible_changes(was: District, now: District) -> Bool {
  now.pending.all_changes(was.pending, (stop_id, _, new_change) => {
    effect = new_change?.effect else return true
    if effect.after() is some(stop) and not now.routes.has(stop.route_id) { return false }
    effect.before() == now.stops.get(stop_id)
  })
}

pub fn marks_own_routes(was: District, now: District, user_id: Str) -> Bool {
  now.marks.all_changes(was.marks, (route_id, _, new_mark) => {
    mark = new_mark else return true
    mark.planner_id == user_id and was.routes.get(route_id)?.planner_id == user_id
  })
}

pub fn clears_changed_routes(was: District, now: District) -> Bool {
  now.pending.all_changes(was.pending, (_, old_change, new_change) => {
    has_no_marks(now, old_change) and has_no_marks(now, new_change)
  })
}

fn has_no_marks(district: District, change: Change?) -> Bool {
  (from, to) = (change else return true).effect.route_ids()
  not district.marks.has(from) and not district.marks.has(to)
}
