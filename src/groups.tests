import time { TimeOfDay }
import ./district { Effect, Stop }

type RouteId = Int where 0 <= it <= 7

// A pair that names the same route twice is a change to that route alone.
fn pending_for(links: [(RouteId, RouteId)]) -> Map<Text, Change> {
  var pending = Map<Text, Change>()
  for i, (from, to) in links {
    effect = if from == to {
      Effect.add(stop_on(to))
    } else {
      Effect.alter(stop_on(from), stop_on(to))
    }

    pending["{i}"] = Change {
      id: "{i}",
      effect,
      reason: "",
      author_id: "",
      recorded_at: Moment.epoch(),
    }
  }

  pending
}

fn stop_on(route: RouteId) -> Stop {
  Stop { route_id: "{route}", name: "Corner", time: TimeOfDay.from_ms_since_midnight(0), riders: 1 }
}

// Each group as its routes' digits, such as "013".
fn grouped(links: [(RouteId, RouteId)]) -> List<Text> {
  all_groups(pending_for(links)).map(group => group.keys().sorted().join("")).sorted()
}

test "changes that share a route are one group, however long the chain" {
  expect grouped([]) == []
  expect grouped([(0, 1), (2, 3), (4, 4)]) == ["01", "23", "4"]
  expect grouped([(0, 1), (2, 3), (4, 4), (3, 4), (2, 1)]) == ["01234"]
  expect grouped([(0, 1), (1, 2), (2, 0), (1, 0)]) == ["012"]
}

// This model gives each route a color, and each change repaints one of its routes' colors with the
// other's.
test "groups match a plain model" (links: List<(RouteId, RouteId)>) {
  var colors = List.filled_by(8, route => route)
  for (from, to) in links {
    (kept, replaced) = (copy colors[from], copy colors[to])
    colors = colors.map(color => if color == replaced { kept } else { color })
  }

  var expected = Map<Int, Text>()
  for route in 0..8 {
    if links.any(((from, to)) => from == route or to == route) {
      expected.get_or_insert(colors[route], "").add("{route}")
    }
  }

  expect grouped(links) == expected.values().sorted()
  pending = pending_for(links)
  expect all_groups(pending).sum(group => changes_on(pending, group).size) == links.size
}
