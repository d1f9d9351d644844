// Which routes have to change together. Think of routes as dots and of each pending move as a line
// between two of them: a group is a piece that hangs together.
import ./district { Change }

// Whether no change has one of its routes in the set and the other outside it.
pub spec fn is_whole(route_ids: Set<Text>, pending: Map<Text, Change>) -> Bool {
  every _, change in pending {
    route_ids.has(change.effect.route_ids().0) == route_ids.has(change.effect.route_ids().1)
  }
}

// Whether the set can't be split: one that cuts no change in two has all of its routes, or none.
pub spec fn hangs_together(route_ids: Set<Text>, pending: Map<Text, Change>) -> Bool {
  every other: Set<Text> {
    if is_whole(other, pending) {
      every a in route_ids {
        every b in route_ids { other.has(a) == other.has(b) }
      }
    }
  }
}

// Whether these are the routes of exactly one group: no less, no more, and not of nothing.
pub spec fn is_group(route_ids: Set<Text>, pending: Map<Text, Change>) -> Bool {
  is_whole(route_ids, pending)
    and hangs_together(route_ids, pending)
    and any _, change in pending { route_ids.has(change.effect.route_ids().0) }
}

// A route, and all those that are tied to it by pending changes, directly or through others.
pub fn linked_routes(pending: Map<Text, Change>, route_id: Str) -> Set<Text> {
  // No change is cut in two.
  claim result.has(route_id) and is_whole(result, pending)

  // It can't be split.
  claim hangs_together(result, pending)
  claim every other: Set<Text> {
    if is_whole(other, pending) {
      every id in result { other.has(id) == other.has(route_id) }
    }
  }

  var linked = Set<Text>()
  linked.add(route_id)
  loop {
    invariant linked.has(route_id)
    invariant every other: Set<Text> {
      if is_whole(other, pending) {
        every id in linked { other.has(id) == other.has(route_id) }
      }
    }

    linked.add(next_linked(pending, linked) else return linked)
  }
}

// A route that's outside the set, but shares a change with one that's in it.
fn next_linked(pending: Map<Text, Change>, linked: Set<Text>) -> Text? {
  for _, change in pending {
    (from, to) = change.effect.route_ids()
    if linked.has(from) and not linked.has(to) { return to }
    if linked.has(to) and not linked.has(from) { return from }
  }

  none
}

// The changes that a group's routes carry, by stop id.
pub fn changes_on(pending: Map<Text, Change>, route_ids: Set<Text>) -> Map<Text, Change> {
  claim every id: Text {
    if pending.get(id) is some(change) and route_ids.has(change.effect.route_ids().0) {
      result.get(id) == change
    } else {
      not result.has(id)
    }
  }

  pending.filter((_, change) => route_ids.has(change.effect.route_ids().0))
}

// The routes of every group.
pub fn all_groups(pending: Map<Text, Change>) -> List<Set<Text>> {
  // Every change is in a group, along with both of its routes.
  claim every _, change in pending {
    any group in result { group.has(change.effect.route_ids().0) }
  }

  claim every group in result { is_group(group, pending) }

  // No route is in two groups.
  claim every i in 0..result.size {
    every j in 0..i {
      every id in result[i] { not result[j].has(id) }
    }
  }

  var groups = List<Set<Text>>()
  for _, change in pending {
    invariant every group in groups { is_group(group, pending) }
    invariant every i in 0..groups.size {
      every j in 0..i {
        every id in groups[i] { not groups[j].has(id) }
      }
    }

    (route_id, _) = change.effect.route_ids()
    if not groups.any(group => group.has(route_id)) {
      groups.push(linked_routes(pending, route_id))
    }
  }

  groups
}
