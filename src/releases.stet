// Releasing a group, which gives all of its changes one starting date.
import calls { Seen }
import time { Date }
import server/backend { ServerZone, Staff, Tx }
import ./district { Change, District, Mark, Release, lists_just }
import ./groups
import ./holds { Leeway }
import ./release_preview { PreviewVersion }
import ./reviews { RouteVersion }
import ./state { State }

// A group as the director saw it. `route_id` is any one of its routes.
pub data GroupVersion { route_id: Text, routes: List<RouteVersion>, change_ids: List<Text> }

// Whether it has this route, with its details as they are.
spec fn GroupVersion.shows(self, district: District, route_id: Str) -> Bool {
  any route in @routes { route.id == route_id and route.is_current(district) }
}

pub fn version_of(
  district: District,
  route_id: Str,
  route_ids: Set<Text>,
  changes: Map<Text, Change>,
) -> GroupVersion {
  claim if succeeds { lists_just(result.change_ids, changes) }
  claim if succeeds {
    every id in route_ids { result.shows(district, id) }
  }

  GroupVersion {
    route_id,
    routes: route_ids.keys().sorted().map(id => reviews.route_version(district, id)),
    change_ids: changes.map((_, change) => change.id),
  }
}

// The page says which group it means, but the server works out what's in it.
export mutation release(
  director: Staff,
  edit db: State,
  edit tx: Tx,
  local: ServerZone,
  seen: Seen<GroupVersion>,
  preview: Seen<PreviewVersion>,
  starts: Date,
) -> Int {
  // What's released is just what the director saw, and it starts on the day that they chose.
  claim if succeeds {
    db.seen_by_director(director).releases.row(result) is some(saved)
      and saved.starts == starts
      and lists_just(seen.value.change_ids, saved.changes)
      and every id, _ in saved.marks { seen.value.shows((old db).seen_by_director(director), id) }
  }

  // Whatever release of its routes starts after it, the director was shown that, with its date.
  spec was = (old db).seen_by_director(director)
  claim if succeeds {
    db.seen_by_director(director).releases.row(result) is some(saved) and every number: Int {
      if was.releases.row(number) is some(other)
          and other.starts > saved.starts
          and other.touches(saved.route_ids()) {
        preview.value.passed.has((number, other.starts))
      }
    }
  }

  // It goes ahead of each one that they were shown, which still has the date that they saw.
  claim if succeeds {
    db.seen_by_director(director).releases.row(result) is some(saved)
      and every (number, day) in preview.value.passed {
        saved.passed.has(number) and was.releases.row(number)?.starts == day
      }
  }

  edit district = db.managed_by(director)
  pending = district.pending.all().to_map()
  route_ids = groups.linked_routes(pending, seen.value.route_id)
  changes = groups.changes_on(pending, route_ids)
  if changes.is_empty() {
    fail calls.invalid("That group has already been released or withdrawn.")
  }

  seen.check_unchanged(version_of(district, seen.value.route_id, route_ids, changes))

  marks = marks_of(district, route_ids)
  today = district.record_today(local, tx.now)
  var released = Release { starts, changes, marks, director_id: tx.user_id, at: tx.now }
  passed = check_start(district, released, today)
  check_preview(district, released, passed, preview)
  released.passed = Set.of(passed.keys())
  released.names = district.names_in(released)
  number = district.new_release_number()
  prove released.is_signed()
  prove groups.hangs_together(released.route_ids(), pending)
  prove district.may_add(released)
  district.add_release(released)
  number
}

// Fails unless every one of these routes is marked ready.
fn marks_of(district: District, route_ids: Set<Text>) -> Map<Text, Mark> {
  claim if succeeds {
    every id: Text {
      result.has(id) == route_ids.has(id)
        and (if result.has(id) { identical(result.get(id), district.marks.row(id)) })
    }
  }

  var marks = Map<Text, Mark>()
  for route_id in route_ids {
    marks[route_id] = district.marks.get(route_id) else {
      route = district.route(route_id)
      planner = district.person(route.planner_id)
      fail calls.invalid(
        "Route {route.number} is still waiting for {planner.name} to mark it ready."
      )
    }
  }

  marks
}

// Fails unless a new release may start on its date. Returns the releases that it goes ahead of.
// Its claims spell those out, and don't call `passed_by`, since the proof of `release` rests on
// them.
fn check_start(district: District, release: Release, today: Date) -> Map<Int, Release> {
  proved require every id, mark in release.marks { identical(district.marks.row(id), some(mark)) }
  claim if succeeds {
    release.starts > today and release.starts.day_number() <= today.day_number() + 365
  }

  claim if succeeds {
    every number: Int {
      result.has(number)
        == (district.releases.row(number) is some(other)
          and other.starts > release.starts
          and any id: Text { other.marks.has(id) and release.marks.has(id) })
    }
  }

  claim if succeeds {
    every number, other in result {
      identical(district.releases.row(number), some(other)) and release.may_pass(number, other)
    }
  }

  (upcoming, route_ids) = (district.releases_after(today), release.route_ids())
  Leeway { window, hold } = holds.leeway_of(district, upcoming, release.changes, route_ids, today)
  window.check(release.starts, today, _ => hold?.reason else panic("only a hold narrows it"))
  holds.passed_by(upcoming, route_ids, release.starts)
}

// Fails unless the director was shown what a new release goes ahead of, and each of its warnings.
fn check_preview(
  district: District,
  release: Release,
  passed: Map<Int, Release>,
  seen: Seen<PreviewVersion>,
) {
  claim if succeeds {
    every number: Int, day: Date {
      seen.value.passed.has((number, day)) == (passed.get(number)?.starts == day)
    }
  }

  seen.check_unchanged(
    release_preview.version_of(
      district,
      passed,
      release.changes,
      release.route_ids(),
      release.starts,
    ),
    message: "The releases that this goes ahead of, or its seat warnings, have changed since you saw them, so it wasn't released.",
  )
}
