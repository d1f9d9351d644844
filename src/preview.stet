// What a change would do to other people's work, which a planner is shown before they record it.
import server/backend { User }
import ./district { District }
import ./editions
import ./groups
import ./labels { RouteLabel }
import ./state { State }

pub data Preview {
  group: List<RouteLabel>,     // the routes that would have to be released together
  unmarked: List<RouteLabel>,  // those that are ready now, and wouldn't be
  other_riders: Int,           // on the route that the stop ends up on, not counting its own
  seats: Int,
}

// `stop_id` is none for a new stop. `route_id` is where it would be, or where it would close.
export query of_change(user: User, db: State, stop_id: Text?, route_id: Text) -> Preview {
  district = db.seen_by(user)
  seats = district.route(route_id).seats
  id = stop_id else ""
  from_id = district.stops.get(id)?.route_id else route_id
  replaced = district.pending.get(id)
  others = district.pending.all().to_map().filter((other_id, _) => other_id != id)
  group = groups.linked_routes(others, from_id).union(groups.linked_routes(others, route_id))
  unmarked = district.marks.all().keys().filter(marked => {
    marked == from_id or marked == route_id or replaced?.effect.touches(marked) == true
  })

  Preview {
    group: labels.routes(district, group.keys()),
    unmarked: labels.routes(district, unmarked),
    other_riders: riders_without(district, route_id, id),
    seats,
  }
}

fn riders_without(district: District, route_id: Str, stop_id: Str) -> Int {
  lines = editions.revised(district, route_id).lines
  lines.filter(line => line.is_served() and line.stop_id != stop_id).sum(line => line.stop.riders)
}
