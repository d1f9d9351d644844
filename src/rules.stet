// The conditions behind `State.rules`. Each compares the district as it `was` before a mutation
// with how it is `now`.
import ./district { District }

// A person may be added, since the first director is added when nobody is signed in.
pub fn only_renames(was: District, now: District, user_id: Str) -> Bool {
  now.people.all_changes(was.people, (id, old_person, new_person) => {
    old_person is none or (id == user_id and old_person?.is_active == new_person?.is_active)
  })
}

pub fn leaves_routes_alone(was: District, now: District) -> Bool {
  now.routes.all_changes(was.routes, (_, _, _) => false)
}
