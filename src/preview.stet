// What a change would do to other people's work, which a planner is shown before they record it.
import server/backend { User }
import ./groups
import ./labels { RouteLabel }
import ./riders { Forecast }
import ./state { State }

pub data Preview {
  group: List<RouteLabel>,     // the routes that would have to be released together
  unmarked: List<RouteLabel>,  // those that are ready now, and wouldn't be
  other_riders: Int,           // on the route that the stop ends up on, not counting its own
  seats: Int,
}

// `stop_id` is none for a new stop. `route_id` is where it would be, or where it would close.
export query of_change(user: User, db: State, stop_id: Text?, route_id: Text) -> Preview {
  district = db.seen_by(user)
  seats = district.route(route_id).seats
  id = stop_id else ""
  from_id = district.stops.get(id)?.route_id else route_id
  replaced = district.pending.get(id)
  others = district.pending.all().to_map().filter((other_id, _) => other_id != id)
  group = groups.linked_routes(others, from_id).union(groups.linked_routes(others, route_id))
  unmarked = district.marks.all().keys().filter(marked => {
    marked == from_id or marked == route_id or replaced?.effect.touches(marked) == true
  })

  // The page adds the riders that are typed, so the stop is counted as if it were closing.
  var forecast = Forecast(district, [route_id])
  for _, change in others { forecast.suppose(change.effect) }
  if district.stops.get(id) is some(stop) { forecast.suppose(:close(stop)) }

  Preview {
    group: labels.routes(district, group.keys()),
    unmarked: labels.routes(district, unmarked),
    other_riders: forecast.final_riders(route_id),
    seats,
  }
}
