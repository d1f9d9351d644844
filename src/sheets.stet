// A route's sheet, which lists its stops in the order that the bus reaches them.
import server/backend { User }
import ./changes { StopVersion }
import ./district { District, Effect, Stop }
import ./labels { ChangeLabel, PersonLabel, RouteLabel, StopLabel }
import ./reviews { SheetVersion, Status }
import ./state { Offer, State }

// How a line differs from the sheet that came before it.
pub type Difference =
  | same
  | added
  | closed
  | adjusted(was: StopLabel)
  | arrived(from: StopLabel)
  | left(to: StopLabel)

pub data Line {
  key stop_id: Text,
  stop: StopLabel,
  difference: Difference,
  pending: ChangeLabel?,
  version: StopVersion,
  offers: List<Offer>,
}

pub data Sheet {
  route: RouteLabel,
  planner: PersonLabel,
  is_mine: Bool,
  seats: Int,
  stops: Int,
  riders: Int,
  lines: List<Line>,
  status: Status,
  version: SheetVersion,
}

export query sheet(user: User, db: State, route_id: Text) -> Sheet {
  district = db.seen_by(user)
  route = district.route(route_id)
  (released, pending) = (district.stops_of(route_id), district.pending_on(route_id))
  var lines = List<Line>()
  for stop_id in Set.of(released.keys() + pending.keys()) {
    before = district.stops.get(stop_id)
    after = if pending.get(stop_id) is some(change) { change.effect.after() } else { before }
    (stop, difference) = compare(district, route_id, before, after) else continue
    lines.push(Line {
      stop_id,
      stop: labels.stop(district, stop),
      difference,
      pending: pending.get(stop_id).map(change => labels.change(district, change)),
      version: changes.version_of(district, stop_id),
      offers: state.offers(district, user, stop_id),
    })
  }

  Sheet {
    route: labels.route(district, route_id),
    planner: labels.person(district, route.planner_id),
    is_mine: state.may_plan(district, user, route_id),
    seats: route.seats,
    stops: lines.count(is_served),
    riders: lines.filter(is_served).sum(line => line.stop.riders),
    lines: lines.sorted_by(line => line.stop.time),
    status: reviews.status_of(district, route_id),
    version: reviews.version_of(district, route_id),
  }
}

fn is_served(line: Line) -> Bool { line.difference is not :closed | :left(_) }

// The stop as this route's sheet lists it, and what's different about it. That's none if it isn't
// on this route either before or after.
fn compare(district: District, route_id: Str, before: Stop?, after: Stop?) -> (Stop, Difference)? {
  if after is some(stop) and stop.route_id == route_id {
    was = before else return (stop, :added)
    if was == stop { return (stop, :same) }
    label = labels.stop(district, was)
    return (stop, if was.route_id == route_id { :adjusted(label) } else { :arrived(label) })
  }

  was = try before
  if was.route_id != route_id { return none }
  (was, if after is some(moved) { :left(labels.stop(district, moved)) } else { :closed })
}
