// What releasing a group on some day, or moving a release there, would lead to. The director is
// shown that as they choose the day.
import time { Date }
import server/backend { Now, ServerZone, Staff }
import ./district { Change, District, Release }
import ./groups
import ./history { Upcoming }
import ./holds
import ./labels { RouteLabel }
import ./state { State }
import ./timetable

// A sheet that has more riders than seats. `through` is none if no release is going to replace it.
pub data Overfull { route: RouteLabel, from: Date, through: Date?, seats_short: Int }

// A preview as the director saw it, with the date of each release to go ahead of, by number.
pub data PreviewVersion { passed: List<(Int, Date)> = [], overfull: List<Overfull> = [] }

pub data ReleasePreview {
  passed: List<Upcoming> = [],
  overfull: List<Overfull> = [],
  version: PreviewVersion = PreviewVersion {},
}

// `route_id` is any one of the group's routes. There's nothing to show for a day that isn't
// allowed.
export query of_release(
  director: Staff,
  db: State,
  now: Now,
  local: ServerZone,
  route_id: Text,
  starts: Date,
) -> ReleasePreview {
  district = db.seen_by_director(director)
  today = local.to_local(now).date
  (pending, upcoming) = (district.pending.all().to_map(), district.releases_after(today))
  route_ids = groups.linked_routes(pending, route_id)
  changes = groups.changes_on(pending, route_ids)
  window = holds.leeway_of(district, upcoming, changes, route_ids, today).window
  if changes.is_empty() or not window.has(starts) { return ReleasePreview {} }

  passed = holds.passed_by(upcoming, route_ids, starts)
  version = version_of(district, passed, changes, route_ids, starts)
  ReleasePreview { passed: history.in_brief(district, passed), overfull: version.overfull, version }
}

// `changes` and `route_ids` are the group's, and `passed` is what it would go ahead of.
pub fn version_of(
  district: District,
  passed: Map<Int, Release>,
  changes: Map<Text, Change>,
  route_ids: Set<Text>,
  starts: Date,
) -> PreviewVersion {
  claim if succeeds {
    every number: Int, day: Date {
      result.passed.has((number, day)) == (passed.get(number)?.starts == day)
    }
  }

  var gains = Map<Text, Gains>()
  add_gains(edit gains, starts, changes)
  for _, release in passed { add_gains(edit gains, release.starts, release.changes) }
  PreviewVersion {
    passed: passed.map((number, release) => (number, release.starts)),
    overfull: labels.routes(district, route_ids.keys()).flat_map(route => {
      overfull_sheets(district, route, gains.get(route.id) else panic("it has a change"))
    }),
  }
}

pub type Moving = one(number: Int) | whole_day(starts: Date)

// The moving releases' routes that would be overfull between the old date and the new. There's
// nothing to show for a day that isn't allowed.
export query of_move(
  director: Staff,
  db: State,
  now: Now,
  local: ServerZone,
  what: Moving,
  to: Date,
) -> List<Overfull> {
  district = db.seen_by_director(director)
  today = local.to_local(now).date
  upcoming = district.releases_after(today)
  moving = upcoming.filter((number, release) => match what {
    :one(wanted) => number == wanted
    :whole_day(day) => release.starts == day
  })

  was = moving.map((_, release) => release.starts).first() else return []
  if to == was or not timetable.joint_window(upcoming, moving, today).has(to) { return [] }

  // A move passes no release of these routes, so each runs one sheet for all of those days.
  (from, through) = (min(was, to), timetable.day_before(max(was, to)))
  var later = Map<Text, Gains>()
  for number, release in upcoming {
    starts = if moving.has(number) { to } else { release.starts }
    if starts > from { add_gains(edit later, starts, release.changes) }
  }

  route_ids = Set.of(moving.values().flat_map(release => release.marks.keys()))
  labels.routes(district, route_ids.keys()).filter_map(route => {
    riders = final_riders(district, route.id) - (later.get(route.id)?.values().sum() else 0)
    seats_short = riders - district.route(route.id).seats
    if seats_short > 0 { Overfull { route, from, through, seats_short } } else { none }
  })
}

// How many riders a route has once every release has started.
fn final_riders(district: District, route_id: Str) -> Int {
  district.stops_of(route_id).values().sum(stop => stop.riders)
}

// How many riders a route gains on each day that its sheet changes.
type Gains = Map<Date, Int>

fn add_gains(edit by_route: Map<Text, Gains>, day: Date, changes: Map<Text, Change>) {
  for _, change in changes {
    if change.effect.before() is some(stop) {
      by_route.get_or_insert(stop.route_id, Map()).get_or_insert(day, 0) -= stop.riders
    }

    if change.effect.after() is some(stop) {
      by_route.get_or_insert(stop.route_id, Map()).get_or_insert(day, 0) += stop.riders
    }
  }
}

// The first of the days in `gains` is the group's own.
fn overfull_sheets(district: District, route: RouteLabel, gains: Gains) -> List<Overfull> {
  days = gains.keys().sorted()

  // The saved stops already have what the passed releases do, but not what the group does.
  saved = final_riders(district, route.id)
  var riders = saved - gains.filter((day, _) => day != days[0]).values().sum()
  var found = List<Overfull>()
  for i, from in days {
    riders += gains.get(from) else panic("it's one of the keys")
    seats_short = riders - district.route(route.id).seats
    through = days.get(i + 1).map(timetable.day_before)
    if seats_short > 0 { found.push(Overfull { route, from, through, seats_short }) }
  }

  found
}
