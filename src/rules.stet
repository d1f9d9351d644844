// The conditions behind `State.rules`. Each compares the district as it `was` before a mutation
// with how it is `now`. Some repeat what a mutation works out, and have to stay apart from it, so
// that one slip can't change both.
import time { Date }
import server/members { Members }
import ./district { Change, District, Release }
import ./groups
import ./roles

// A person may be added, since the first director is added when nobody is signed in.
pub fn only_renames(was: District, now: District, user_id: Str) -> Bool {
  now.people.all_changes(was.people, (id, old_person, new_person) => {
    old_person is none or (id == user_id and old_person?.is_active == new_person?.is_active)
  })
}

// An invitee can't sign in, so the only change that's made for them is the one by which they join.
pub fn admits_directors_invitees(was: District, accounts: Members, user_id: Str) -> Bool {
  sender_id = was.invitations.get(user_id) else return true
  sender = accounts.get(sender_id) else return false
  not sender.disabled and roles.with_rank(sender.role) is :director
}

pub fn leaves_routes_alone(was: District, now: District) -> Bool {
  now.routes.all_changes(was.routes, (_, _, _) => false)
}

pub fn retires_only_empty_routes(was: District, now: District) -> Bool {
  now.routes.all_changes(was.routes, (id, _, new_route) => {
    new_route is some(route) and (not route.is_retired or now.is_empty_route(id))
  })
}

// A route that a release has emptied still picks children up until that release starts.
pub fn retires_only_idle_routes(was: District, now: District, today: Date?) -> Bool {
  now.routes.all_changes(was.routes, (id, _, new_route) => {
    if new_route?.is_retired != true { return true }
    day = today else return false
    now.releases.all()
      .to_map()
      .all((_, release) => release.starts <= day or not release.marks.has(id))
  })
}

pub fn leaves_retired_routes_alone(was: District, now: District) -> Bool {
  now.routes.all_old_rows(was.routes, route => not route.is_retired)
}

pub fn changes_stops_by_release(was: District, now: District) -> Bool {
  now.stops.all_changes(was.stops, (stop_id, old_stop, new_stop) => {
    is_being_released(was, now, release => release.changes.has(stop_id))
      or (old_stop is none and new_stop is some(first) and is_new_route(was, now, first.route_id))
  })
}

fn is_being_released(was: District, now: District, is_in: fn(Release) -> Bool) -> Bool {
  number = was.next_release_number()
  not was.releases.has(number) and now.releases.read(number, is_in) == true
}

// A route comes with the stops that it already serves.
fn is_new_route(was: District, now: District, route_id: Str) -> Bool {
  now.routes.has(route_id) and not was.routes.has(route_id)
}

pub fn records_own_changes(was: District, now: District, user_id: Str) -> Bool {
  now.pending.all_changes(was.pending, (_, _, new_change) => {
    change = new_change else return true
    change.author_id == user_id and was.plans_part_of(user_id, change.effect)
  })
}

pub fn removes_own_changes(was: District, now: District, user_id: Str) -> Bool {
  now.pending.all_old_rows(was.pending, change => was.plans_part_of(user_id, change.effect))
}

// Screens know a change by its id, so they wouldn't notice one that was edited in place.
pub fn never_edits_changes(was: District, now: District) -> Bool {
  now.pending.all_changes(was.pending, (_, old_change, new_change) => {
    old_change?.id != new_change?.id
  })
}

pub fn records_possible_changes(was: District, now: District) -> Bool {
  now.pending.all_changes(was.pending, (stop_id, _, new_change) => {
    effect = new_change?.effect else return true
    if effect.after() is some(stop) and not now.is_running(stop.route_id) { return false }
    effect.before() == now.stops.get(stop_id)
  })
}

// Pairs that were pending before this rule was made may stay, so only new changes are tested.
pub fn keeps_moves_whole(was: District, now: District) -> Bool {
  now.pending.all_changes(was.pending, (_, _, new_change) => {
    effect = new_change?.effect else return true
    now.pending.all().to_map().all((_, other) => not effect.splits_a_move(other.effect))
  })
}

pub fn marks_own_routes(was: District, now: District, user_id: Str) -> Bool {
  now.marks.all_changes(was.marks, (route_id, _, new_mark) => {
    mark = new_mark else return true
    mark.planner_id == user_id and was.routes.get(route_id)?.planner_id == user_id
  })
}

// A planner takes back their own mark. Anyone else's goes only as its sheet changes or is released.
pub fn removes_own_marks(was: District, now: District, user_id: Str) -> Bool {
  now.marks.all_changes(was.marks, (route_id, _, new_mark) => {
    new_mark is not none
      or was.routes.get(route_id)?.planner_id == user_id
      or was.routes.get(route_id) != now.routes.get(route_id)
      or is_being_released(was, now, release => release.marks.has(route_id))
      or not leaves_changes_alone(was, now, route_id)
  })
}

fn leaves_changes_alone(was: District, now: District, route_id: Str) -> Bool {
  now.pending.all_changes(was.pending, (_, old_change, new_change) => {
    old_change?.effect.touches(route_id) != true and new_change?.effect.touches(route_id) != true
  })
}

// Someone else's note goes only when its route is edited, or has no pending change left.
pub fn writes_own_notes(was: District, now: District, user_id: Str) -> Bool {
  now.notes.all_changes(was.notes, (route_id, _, new_note) => {
    if was.routes.get(route_id)?.planner_id == user_id { return true }
    new_note is none
      and (was.routes.get(route_id) != now.routes.get(route_id)
        or now.pending_on(route_id).is_empty())
  })
}

pub fn clears_changed_routes(was: District, now: District) -> Bool {
  now.pending.all_changes(was.pending, (_, old_change, new_change) => {
    has_no_marks(now, old_change) and has_no_marks(now, new_change)
  })
    and now.routes.all_changes(
      was.routes,
      (id, old_route, _) => old_route is none or not now.marks.has(id),
    )
}

fn has_no_marks(district: District, change: Change?) -> Bool {
  (from, to) = (change else return true).effect.route_ids()
  not district.marks.has(from) and not district.marks.has(to)
}

// ## Releases

fn all_new_releases(was: District, now: District, rule: fn(Release) -> Bool) -> Bool {
  now.releases.all_changes(was.releases, (_, old_release, new_release) => {
    if old_release is none and new_release is some(release) { rule(release) } else { true }
  })
}

// This doesn't use groups.stet, so that a mistake there can't get past it. A release that leaves no
// pending change on any route of any of its changes has taken the whole group.
pub fn releases_whole_groups(was: District, now: District) -> Bool {
  all_new_releases(was, now, release => {
    was.pending.all().to_map().all((stop_id, change) => {
      (from, to) = change.effect.route_ids()
      release.changes.has(stop_id) == (release.marks.has(from) or release.marks.has(to))
    })
  })
}

// Any one of a release's changes has to be tied to all of its routes.
pub fn releases_single_groups(was: District, now: District) -> Bool {
  all_new_releases(was, now, release => is_one_group(release, was.pending.all().to_map()))
}

// This shares `linked_routes` with the code that it checks, so its claim says what it has to mean.
fn is_one_group(release: Release, pending: Map<Text, Change>) -> Bool {
  claim if result {
    not release.changes.is_empty() and groups.hangs_together(release.route_ids(), pending)
  }

  claim if not release.changes.is_empty()
      and groups.hangs_together(release.route_ids(), pending)
      and (every _, change in release.changes { release.marks.has(change.effect.route_ids().0) }) {
    result
  }

  first = release.changes.values().first() else return false
  linked = groups.linked_routes(pending, first.effect.route_ids().0)
  release.marks.all((route_id, _) => linked.has(route_id))
}

pub fn releases_ready_routes(was: District, now: District) -> Bool {
  all_new_releases(was, now, release => {
    release.marks.all((route_id, mark) => was.marks.get(route_id) == mark)
      and release.changes.all((_, change) => {
        (from, to) = change.effect.route_ids()
        release.marks.has(from) and release.marks.has(to)
      })
  })
}

pub fn carries_out_releases(was: District, now: District) -> Bool {
  all_new_releases(was, now, release => {
    release.changes.all((stop_id, change) => {
      was.pending.get(stop_id) == change
        and not now.pending.has(stop_id)
        and now.stops.get(stop_id) == change.effect.after()
    })
  })
}

pub fn records_names(was: District, now: District) -> Bool {
  all_new_releases(was, now, release => {
    names = release.names else return false
    names.has_person(was, release.director_id)
      and release.changes.all((_, change) => names.has_person(was, change.author_id))
      and release.marks.all((route_id, mark) => {
        names.has_route(was, route_id) and names.has_person(was, mark.planner_id)
      })
  })
}

pub fn loses_only_closed_stops(was: District, now: District) -> Bool {
  now.stops.all_changes(was.stops, (stop_id, _, new_stop) => {
    new_stop is not none or was.pending.get(stop_id)?.effect is some(:close(_))
  })
}

pub fn leaves_releases_alone(was: District, now: District) -> Bool {
  now.releases.all_changes(was.releases, (_, _, _) => false)
}

// Only a release's date can be changed.
pub fn keeps_history(was: District, now: District) -> Bool {
  now.releases.all_changes(was.releases, (_, old_release, new_release) => {
    earlier = old_release else return true
    new_release is some(release) and release == Release { ..earlier, starts: release.starts }
  })
}

// A release's number says which others it builds on, so it can't be slipped in among them.
pub fn appends_releases(was: District, now: District, user_id: Str) -> Bool {
  now.releases.all_changes(was.releases, (number, old_release, new_release) => {
    old_release is not none
      or (number == was.releases.size() + 1 and new_release?.director_id == user_id)
  })
}

pub fn passes_by_agreement(was: District, now: District) -> Bool {
  all_new_releases(was, now, release => {
    release.passed.all(
      number => was.releases.get(number) is some(it) and has_passed(release, number, it)
    )
  })
}

// A group that's given the same date as an earlier release follows it, so it can't have passed it.
fn has_passed(release: Release, number: Int, other: Release) -> Bool {
  claim result
    == (release.starts < other.starts
      and release.may_pass(number, other)
      and any id: Text { other.marks.has(id) and release.marks.has(id) })

  release.starts < other.starts
    and release.marks.any((route_id, _) => other.marks.has(route_id))
    and release.changes.all((stop_id, _) => not other.changes.has(stop_id))
    and release.marks.all((id, mark) => not other.marks.has(id) or mark.agrees_to_pass.has(number))
}

// `passed` is never rewritten, so two releases keep the order that the later one was made with.
pub fn starts_releases_in_order(was: District, now: District) -> Bool {
  if leaves_releases_alone(was, now) { return true }
  releases = now.releases.all().to_map()  // just once, since a whole day's may have moved
  now.releases.all_changes(was.releases, (number, _, new_release) => {
    is_in_order(releases, number, new_release else return true)
  })
}

fn is_in_order(releases: Map<Int, Release>, number: Int, release: Release) -> Bool {
  claim result == (every other_number: Int, route_id: Text {
    if releases.get(other_number) is some(other)
        and other.marks.has(route_id)
        and release.marks.has(route_id) {
      (if other_number < number { keeps_its_side(release, other_number, other) })
        and (if other_number > number { keeps_its_side(other, number, release) })
    }
  })

  releases.all((other_number, other) => {
    if other.starts == release.starts { return true }
    if not other.marks.any((route_id, _) => release.marks.has(route_id)) { return true }
    if other_number < number { return keeps_its_side(release, other_number, other) }
    other_number == number or keeps_its_side(other, number, release)
  })
}

fn keeps_its_side(later: Release, number: Int, earlier: Release) -> Bool {
  if later.passed.has(number) {
    later.starts <= earlier.starts
  } else {
    earlier.starts <= later.starts
  }
}

// `today` is the district's date, or none if the mutation didn't record it.
pub fn leaves_started_releases_alone(was: District, now: District, today: Date?) -> Bool {
  now.releases.all_old_rows(was.releases, release => today is some(day) and release.starts > day)
}

pub fn starts_releases_within_a_year(was: District, now: District, today: Date?) -> Bool {
  now.releases.all_new_values(
    was.releases,
    it => it.starts,
    starts => {
      today is some(day) and starts > day and starts.day_number() <= day.day_number() + 365
    },
  )
}

// This holds even if the wrong date was recorded, since no district's tomorrow is over in UTC.
pub fn leaves_the_past_alone(was: District, now: District, utc_today: Date) -> Bool {
  now.releases.all_old_rows(was.releases, release => release.starts >= utc_today)
    and now.releases.all_new_values(was.releases, it => it.starts, starts => starts >= utc_today)
}
