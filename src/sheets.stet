// A route's sheet, which lists its stops in the order that the bus reaches them.
import server/backend { User }
import ./labels { PersonLabel, RouteLabel, StopLabel }
import ./state { State }

pub data Line { key stop_id: Text, stop: StopLabel }

pub data Sheet {
  route: RouteLabel,
  planner: PersonLabel,
  seats: Int,
  riders: Int,
  lines: List<Line>,
}

export query sheet(user: User, db: State, route_id: Text) -> Sheet {
  district = db.seen_by(user)
  route = district.route(route_id)
  lines = district.stops_of(route_id)
    .map((stop_id, stop) => Line { stop_id, stop: labels.stop(district, stop) })

  Sheet {
    route: labels.route(district, route_id),
    planner: labels.person(district, route.planner_id),
    seats: route.seats,
    riders: lines.sum(line => line.stop.riders),
    lines: lines.sorted_by(line => line.stop.time),
  }
}
