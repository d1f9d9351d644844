// Moving a starting date: one release's, or that of all of a day's releases, as when the first day
// of term is put back.
import calls { Edit, Seen }
import time { Date }
import server/backend { Now, ServerZone, Staff, Tx }
import ./calendar
import ./district { District, Release }
import ./history { SignOff }
import ./labels
import ./riders { Forecast, Overfull }
import ./state { State }
import ./windows { Window, year_ahead }
import ./words

// ## One release

export mutation move_one(
  director: Staff,
  edit db: State,
  edit tx: Tx,
  local: ServerZone,
  number: Int,
  change: Edit<Date>,
) -> Date {
  edit district = db.managed_by(director)
  saved = district.releases.get(number) else fail calls.not_found("There's no such release.")
  today = district.record_today(local, tx.now)
  if saved.starts <= today {
    fail calls.invalid("That release has already started, so its date can't be moved.")
  }

  starts = change.over(saved.starts)
  window = move_window(district.releases.all().to_map(), number, saved, today)
  window.check(starts, today, limit => in_the_way("these routes", limit, starts))
  district.redate(Map.of([number], it => (it, saved)), starts)
  starts
}

// ## A whole day

// Its routes are named as in the list of releases.
pub data ListedRelease { key number: Int, sign_offs: List<SignOff> }

// The oldest release comes first. A day that has come lists none.
pub data ReleaseDay { releases: List<ListedRelease>, may_move_within: Window }

// A day's releases as the director saw them. Only a release's date ever changes, so its number
// stands for the rest.
pub data DayVersion { starts: Date, numbers: List<Int> }

export query of_day(
  director: Staff,
  db: State,
  now: Now,
  local: ServerZone,
  starts: Date,
) -> ReleaseDay {
  district = db.seen_by_director(director)
  today = local.to_local(now).date
  upcoming = district.releases_after(today)
  that_day = starting_on(upcoming, starts)
  ReleaseDay {
    releases: that_day.map((number, release) => {
      names = history.names_for(district, release)
      ListedRelease { number, sign_offs: history.sign_offs(district, names, release) }
    }),
    may_move_within: joint_window(upcoming, that_day, today),
  }
}

// Returns how many releases moved.
export mutation move_all(
  director: Staff,
  edit db: State,
  edit tx: Tx,
  local: ServerZone,
  seen: Seen<DayVersion>,
  starts: Date,
) -> Int {
  spec was = (old db).seen_by_director(director)

  // The day's releases all get the new date, and the others are left as they were.
  claim if succeeds {
    every number: Int {
      if was.releases.row(number) is some(it) and it.starts == seen.value.starts {
        identical(
          db.seen_by_director(director).releases.row(number),
          some(Release { ..it, starts }),
        )
      } else {
        identical(db.seen_by_director(director).releases.row(number), was.releases.row(number))
      }
    }
  }

  // They're just the ones that the director saw.
  claim if succeeds {
    every number: Int {
      seen.value.numbers.has(number) == (was.releases.row(number)?.starts == seen.value.starts)
    }
  }

  claim if succeeds {
    result == if starts == seen.value.starts { 0 } else { seen.value.numbers.size }
  }

  claim if fails {
    every number: Int {
      identical(db.seen_by_director(director).releases.row(number), was.releases.row(number))
    }
  }

  // None passes another day's release of one of its routes, which could leave a stop unserved.
  claim if succeeds and starts != seen.value.starts {
    every number: Int, other_number: Int, route_id: Text {
      if was.releases.row(number) is some(it)
          and was.releases.row(other_number) is some(other)
          and it.starts == seen.value.starts
          and other.starts != it.starts
          and it.marks.has(route_id)
          and other.marks.has(route_id) {
        if comes_first(other_number, other, number, it) {
          other.starts <= starts
        } else {
          starts <= other.starts
        }
      }
    }
  }

  claim if succeeds and was.is_valid() { db.seen_by_director(director).is_valid() }

  // Nobody has to review a sheet again.
  claim every id: Text {
    identical(db.seen_by_director(director).marks.row(id), was.marks.row(id))
  }

  edit district = db.managed_by(director)
  (day, today) = (seen.value.starts, district.record_today(local, tx.now))
  if day <= today {
    fail calls.invalid("That day has come, so its releases can't be moved.")
  }

  saved = district.releases.all().to_map()
  moving = starting_on(saved, day)
  seen.check_unchanged(
    DayVersion { starts: day, numbers: moving.keys() },
    message: "That day's releases have changed since you saw them, so none was moved.",
  )

  if moving.is_empty() {
    fail calls.invalid("No release starts on {words.date(day)}.")
  }

  if starts == day { return 0 }
  joint_window(saved, moving, today).check(starts, today, limit => {
    in_the_way(shared_routes(district, moving, starting_on(saved, limit)), limit, starts)
  })

  district.redate(moving, starts)
  moving.size
}

fn starting_on(among: Map<Int, Release>, day: Date) -> Map<Int, Release> {
  among.filter((_, release) => release.starts == day)
}

fn routes_in(releases: Map<Int, Release>) -> List<Text> {
  Set.of(releases.values().flat_map(release => release.marks.keys())).keys()
}

// ## Seat warnings

pub type Moving = one(number: Int) | whole_day(starts: Date)

// The moving releases' routes that would be overfull between the old date and the new. There's
// nothing to show for a day that isn't allowed.
export query warnings(
  director: Staff,
  db: State,
  now: Now,
  local: ServerZone,
  what: Moving,
  to: Date,
) -> List<Overfull> {
  district = db.seen_by_director(director)
  today = local.to_local(now).date
  upcoming = district.releases_after(today)
  moving = upcoming.filter((number, release) => match what {
    :one(wanted) => number == wanted
    :whole_day(day) => release.starts == day
  })

  was = moving.map((_, release) => release.starts).first() else return []
  if to == was or not joint_window(upcoming, moving, today).has(to) { return [] }

  (from, through) = (min(was, to), calendar.day_before(max(was, to)))
  route_ids = routes_in(moving)
  var forecast = Forecast(district, route_ids)
  for number, release in upcoming {
    starts = if moving.has(number) { to } else { release.starts }
    if starts > from { forecast.defer(release.changes, starts) }
  }

  labels.routes(district, route_ids).flat_map(route => forecast.overfull(route, from, through))
}

// ## How far a date may move

// The days to which this release may move. Releases that share a route stay in the order that they
// were given. Otherwise a stop could leave a route before it had arrived there, or a bus could run
// a sheet that its planner never agreed to.
pub fn move_window(
  releases: Map<Int, Release>,
  number: Int,
  release: Release,
  today: Date,
) -> Window {
  claim result.first > today and result.last.day_number() <= today.day_number() + 365
  claim every other_number, other in releases {
    if other_number != number and other.touches(release.route_ids()) {
      if comes_first(other_number, other, number, release) {
        other.starts <= result.first
      } else {
        result.last <= other.starts
      }
    }
  }

  route_ids = release.route_ids()
  var window = year_ahead(today)
  for other_number, other in releases {
    if other_number == number or not other.touches(route_ids) { continue }
    if comes_first(other_number, other, number, release) {
      if other.starts > window.first { window.first = other.starts }
    } else if other.starts < window.last {
      window.last = other.starts
    }
  }

  window
}

// The days to which these releases may move together. They'll share a date, so only the releases
// that stay can be in their way.
fn joint_window(releases: Map<Int, Release>, moving: Map<Int, Release>, today: Date) -> Window {
  claim result.first > today and result.last.day_number() <= today.day_number() + 365
  claim every number, release in moving {
    every other_number, other in releases {
      if not moving.has(other_number) and other.touches(release.route_ids()) {
        if comes_first(other_number, other, number, release) {
          other.starts <= result.first
        } else {
          result.last <= other.starts
        }
      }
    }
  }

  staying = releases.filter((number, _) => not moving.has(number))
  var window = year_ahead(today)
  for number, release in moving {
    own = move_window(staying, number, release, today)
    if own.first > window.first { window.first = own.first }
    if own.last < window.last { window.last = own.last }
  }

  window
}

// Of two releases that share a route, the older comes first unless the newer has passed it.
fn comes_first(number: Int, release: Release, other_number: Int, other: Release) -> Bool {
  if number < other_number {
    not other.passed.has(number)
  } else {
    release.passed.has(other_number)
  }
}

// `limit` is the date of the release of these routes that the wanted date would pass.
fn in_the_way(routes: Str, limit: Date, wanted: Date) -> Text {
  "{if wanted < limit { "An earlier" } else { "A later" }} release of {routes} starts then."
}

// A day may have dozens of releases, so a refusal says which of their routes another is holding.
fn shared_routes(district: District, moving: Map<Int, Release>, others: Map<Int, Release>) -> Text {
  shared = routes_in(moving).filter(id => others.any((_, other) => other.marks.has(id)))
  words.list(labels.routes(district, shared).map(route => "Route {route.number}"))
}
