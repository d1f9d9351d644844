// The list of bus routes, which directors keep.
import calls { Edit }
import time { Date }
import unicode
import server/backend { Now, ServerZone, Staff, Tx, User }
import ./district { District, PlaceName, Route, RouteNumber, Seats, releases_of }
import ./labels { PersonLabel, RouteLabel }
import ./pasted_stops
import ./reviews { Status }
import ./state { State }
import ./timetable

pub data RouteDetails { number: RouteNumber, name: PlaceName, seats: Seats, planner_id: Text }

pub data ListedRoute {
  route: RouteLabel,
  planner: PersonLabel,
  status: Status,
  stops: Int,
  riders: Int,
  seats: Int,
}

// The figures are for today's sheets.
export query list(user: User, db: State, now: Now, local: ServerZone) -> List<ListedRoute> {
  district = db.seen_by(user)
  served = timetable.all_stops_on(district, local.to_local(now).date).values()
  pending = district.pending.all().values()
  labels.routes(district, district.running_route_ids()).map(route => {
    stops = served.filter(stop => stop.route_id == route.id)
    ListedRoute {
      route,
      planner: labels.planner_of(district, route.id),
      status: reviews.status_among(district, pending, route.id),
      stops: stops.size,
      riders: stops.sum(stop => stop.riders),
      seats: district.route(route.id).seats,
    }
  })
}

// Everyone whom a route could be given to.
export query planners(director: Staff, db: State) -> List<PersonLabel> {
  district = db.seen_by_director(director)
  everyone = district.people.all().keys().map(id => labels.person(district, id))
  everyone.filter(it => it.is_active).sorted_by(it => unicode.name_key(it.name))
}

// `stops` lists the route's stops as it runs today. From then on, only a release changes them.
export mutation add(
  director: Staff,
  edit db: State,
  edit tx: Tx,
  details: RouteDetails,
  stops: Text,
) -> Text {
  edit district = db.managed_by(director)
  id = tx.new_id()
  district.routes.insert(id, checked_route(district, id, details))
  first_stops = pasted_stops.read_stops(stops, id) catch line {
    fail calls.invalid(
      "Line {line.number} needs a time, a name and a number of riders, and no more, as in “7:05, Elm St, 4”.",
      field: "stops",
    )
  }

  district.add_stops(edit tx, id, first_stops)
  id
}

export query to_edit(director: Staff, db: State, id: Text) -> RouteDetails {
  details_of(db.seen_by_director(director).route(id))
}

export mutation update(
  director: Staff,
  edit db: State,
  id: Text,
  change: Edit<RouteDetails>,
) -> RouteDetails {
  edit district = db.managed_by(director)
  saved = running_route(district, id)
  edited = change.over(details_of(saved))
  if edited != details_of(saved) { district.put_route(id, checked_route(district, id, edited)) }
  edited
}

export mutation retire(director: Staff, edit db: State, edit tx: Tx, local: ServerZone, id: Text) {
  edit district = db.managed_by(director)
  saved = running_route(district, id)
  if not district.is_empty_route(id) {
    fail calls.invalid(
      "Route {saved.number} still has stops or pending changes. Its stops have to be moved or closed first."
    )
  }

  today = district.record_today(local, tx.now)
  if has_release_to_come(district, id, today) {
    fail calls.invalid("Route {saved.number} has to keep running until its last release starts.")
  }

  district.put_route(id, Route { ..saved, is_retired: true })

  // The proof that a route runs until its last release has started needs this, in the rule's words.
  prove district.releases.all().to_map().all((_, it) => it.starts <= today or not it.marks.has(id))
}

fn has_release_to_come(district: District, route_id: Str, today: Date) -> Bool {
  claim result == (any number: Int {
    district.releases.row(number) is some(it) and it.starts > today and it.marks.has(route_id)
  })

  not releases_of(district.releases_after(today), route_id).is_empty()
}

fn running_route(district: District, id: Str) -> Route {
  route = district.route(id)
  if route.is_retired { fail calls.invalid("Route {route.number} has been retired.") }
  route
}

fn details_of(route: Route) -> RouteDetails {
  Route { number, name, seats, planner_id, .. } = route
  RouteDetails { number, name, seats, planner_id }
}

fn checked_route(district: District, id: Str, entered: RouteDetails) -> Route {
  RouteDetails { number, name, seats, planner_id } = entered
  if district.route_numbered(number) is some(other_id) and other_id != id {
    fail calls.invalid("There's already a Route {number}.", field: "number")
  }

  if district.people.get(planner_id)?.is_active != true {
    fail calls.invalid("Choose a planner who can sign in.", field: "planner_id")
  }

  Route { number, name, seats, planner_id }
}
