// The board, which shows each group of pending changes and who is holding it up.
import server/backend { User }
import ./district { Change, District }
import ./groups
import ./labels { ChangeLabel, PersonLabel, RouteLabel }
import ./releases { GroupVersion }
import ./reviews { Status }
import ./state { State }

pub data GroupRoute { route: RouteLabel, planner: PersonLabel, status: Status, is_mine: Bool }

// A group isn't saved, so its id is just that of its first route.
pub data Group {
  key id: Text,
  routes: List<GroupRoute>,
  changes: List<ChangeLabel>,
  is_ready: Bool,
  version: GroupVersion,
}

// A planner who has sheets to mark ready. `since` is for the one that has waited longest.
pub data Holdup { planner: PersonLabel, routes: List<RouteLabel>, groups: Int, since: Moment }

pub data Board { groups: List<Group>, holdups: List<Holdup> }

export query board(user: User, db: State) -> Board {
  district = db.seen_by(user)
  pending = district.pending.all().to_map()
  var shown = groups.all_groups(pending).map(ids => describe(district, user, pending, ids))
  shown.sort_by(group => (urgency(group), group.routes[0].route.order()))
  Board { holdups: holdups(shown), groups: shown }
}

fn describe(
  district: District,
  user: User,
  pending: Map<Text, Change>,
  route_ids: Set<Text>,
) -> Group {
  by_stop = groups.changes_on(pending, route_ids)
  changes = by_stop.values().sorted_by(it => it.recorded_at)
  routes = labels.routes(district, route_ids.keys()).map(route => GroupRoute {
    route,
    planner: labels.planner_of(district, route.id),
    status: reviews.status_among(district, changes, route.id),
    is_mine: state.may_plan(district, user, route.id),
  })

  Group {
    id: routes[0].route.id,
    changes: changes.map(change => labels.change(district, change)),
    is_ready: routes.all(it => it.status is :ready(_)),
    version: releases.version_of(routes[0].route.id, by_stop),
    routes,
  }
}

// Groups that wait for the user come first, and then those that can be released.
fn urgency(group: Group) -> Int {
  if group.routes.any(it => it.is_mine and it.status is :waiting(_)) { return 0 }
  if group.is_ready { 1 } else { 2 }
}

// Whoever has kept a group waiting longest comes first.
fn holdups(shown: [Group]) -> List<Holdup> {
  var by_planner = Map<Text, Holdup>()
  for group in shown {
    var counted = Set<Text>()
    for GroupRoute { route, planner, status, .. } in group.routes {
      :waiting(since) = status else continue
      edit holdup =
        by_planner.get_or_insert(planner.id, Holdup { planner, routes: [], groups: 0, since })
      holdup.routes.push(route)
      holdup.routes.sort_by(it => it.order())
      holdup.since = min(holdup.since, since)
      if counted.add(planner.id) { holdup.groups += 1 }
    }
  }

  by_planner.values().sorted_by(holdup => holdup.since)
}
