// The groups that have been released.
import time { Date }
import server/backend { Now, ServerZone, User }
import ./date_moves
import ./district { District, Names, Release }
import ./labels { ChangeLabel, Naming, RouteLabel }
import ./state { State }
import ./windows { Window }

pub data SignOff {
  route: RouteLabel,
  planner: Text,
  new_number: Text?,  // the route's number today, if that has changed since the release
  agreed: Bool,       // whether the release went ahead by this mark's agreement
}

// Its routes and people have the names that they had when it was made.
pub data ShownRelease {
  key number: Int,
  starts: Date,
  has_started: Bool,
  passed: List<Date>,  // when each release that it went ahead of starts, soonest first
  sign_offs: List<SignOff>,
  changes: List<ChangeLabel>,
  director: Text,
  at: Moment,
  may_move_within: Window?,
}

// `next` is what to pass as `before` for the following page, if there is one.
pub data ReleasePage { releases: List<ShownRelease>, next: Text? }

const page_size = 20

export query list(
  user: User,
  db: State,
  now: Now,
  local: ServerZone,
  before: Text?,
) -> ReleasePage {
  district = db.seen_by(user)
  today = local.to_local(now).date
  upcoming = district.releases_after(today)
  page = district.releases.all().reversed().page(before else "", page_size, (number, release) => {
    may_move = state.is_director(user) and release.starts > today
    names = names_for(district, release)
    ShownRelease {
      number,
      starts: release.starts,
      has_started: release.starts <= today,
      passed: release.passed.map(other => start_of(district, other)).sorted(),
      sign_offs: sign_offs(district, names, release),
      changes: labels.changes(names, release.changes.values()),
      director: names.person_name(release.director_id),
      at: release.at,
      may_move_within: if may_move {
        date_moves.move_window(upcoming, number, release, today)
      } else {
        none
      },
    }
  })

  ReleasePage { releases: page.items, next: page.next }
}

// An early build saved no names with a release, so today's are the only ones that it can be shown
// by.
pub fn names_for(district: District, release: Release) -> Names {
  release.names else district.names_in(release)
}

fn start_of(district: District, number: Int) -> Date {
  district.releases.read(number, it => it.starts) else panic("a release is never removed")
}

// These name whoever marked each route ready, who may no longer be its planner.
pub fn sign_offs(district: District, names: Names, release: Release) -> List<SignOff> {
  unsorted = release.marks.map((route_id, mark) => {
    (route, number) = (names.route_label(route_id), district.route_name(route_id).number)
    SignOff {
      route,
      planner: names.person_name(mark.planner_id),
      new_number: if number != route.number { number } else { none },
      agreed: mark.agrees_to_pass.has_any(release.passed),
    }
  })

  unsorted.sorted_by(it => it.route.order())
}

pub data Upcoming { key number: Int, starts: Date, routes: List<RouteLabel>, changes: Int }

// The releases that haven't started, soonest first.
export query upcoming(user: User, db: State, now: Now, local: ServerZone) -> List<Upcoming> {
  district = db.seen_by(user)
  in_brief(district, district.releases_after(local.to_local(now).date))
}

pub fn in_brief(district: District, releases: Map<Int, Release>) -> List<Upcoming> {
  releases.map((number, release) => Upcoming {
    number,
    starts: release.starts,
    routes: labels.routes(district, release.marks.keys()),
    changes: release.changes.size,
  })
}
