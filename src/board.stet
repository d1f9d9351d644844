// The board, which shows each group of pending changes and who is holding it up.
import time { Date }
import server/backend { Now, ServerZone, User }
import ./agreements { Agreement }
import ./district { Change, District, Release }
import ./groups
import ./holds { Hold, Leeway }
import ./labels { ChangeLabel, PersonLabel, RouteLabel }
import ./releases { GroupVersion }
import ./reviews { Status }
import ./riders { Forecast }
import ./state { State }
import ./windows { Window }

pub data GroupRoute {
  route: RouteLabel,
  planner: PersonLabel,
  status: Status,
  agreement: Agreement?,
  note: Text,
  is_mine: Bool,
  seats_short: Int,
}

// A group isn't saved, so its id is just that of its first route.
pub data Group {
  key id: Text,
  routes: List<GroupRoute>,
  changes: List<ChangeLabel>,
  is_ready: Bool,
  version: GroupVersion,
  hold: Hold?,
  may_start_within: Window?,  // Only a director, who can release it, is sent this.
}

spec fn Group.has(self, route_id: Str) -> Bool {
  any it in @routes { it.route.id == route_id }
}

spec fn Group.has_just(self, route_ids: Set<Text>) -> Bool {
  every id: Text { @has(id) == route_ids.has(id) }
}

// A planner who has sheets to mark ready. `since` is for the one that has waited longest.
pub data Holdup {
  planner: PersonLabel,
  routes: List<RouteLabel>,
  groups: Int,
  since: Moment,
  reminded: Moment? = none,
}

pub data Board { groups: List<Group>, holdups: List<Holdup>, has_routes: Bool }

export query board(user: User, db: State, now: Now, local: ServerZone) -> Board {
  spec seen = db.seen_by(user)
  spec pending = seen.pending.all().to_map()

  // Each of its groups is exactly one group, and no pending change is left off.
  claim if succeeds {
    every group in result.groups {
      any ids: Set<Text> { groups.is_group(ids, pending) and group.has_just(ids) }
    }
  }

  claim if succeeds {
    every _, change in pending {
      any group in result.groups { group.has(change.effect.route_ids().0) }
    }
  }

  district = db.seen_by(user)
  outlook = outlook_on(district, local.to_local(now).date)
  var shown = groups.all_groups(outlook.pending).map(ids => describe(district, user, outlook, ids))
  shown.sort_by(group => (urgency(group), group.routes[0].route.order()))
  Board { holdups: holdups(district, shown), groups: shown, has_routes: district.routes.size() > 0 }
}

// The group that this route is in, if it has pending changes.
export query group_with(
  user: User,
  db: State,
  now: Now,
  local: ServerZone,
  route_id: Text,
) -> Group? {
  spec seen = db.seen_by(user)
  claim if succeeds { (result is none) == not seen.has_pending(route_id) }
  claim if succeeds and result is some(group) {
    group.has(route_id) and any ids: Set<Text> {
      groups.is_group(ids, seen.pending.all().to_map()) and group.has_just(ids)
    }
  }

  district = db.seen_by(user)
  if district.pending_on(route_id).is_empty() { return none }
  outlook = outlook_on(district, local.to_local(now).date)
  describe(district, user, outlook, groups.linked_routes(outlook.pending, route_id))
}

// What every group's description needs, so that it's only fetched once.
data Outlook { today: Date, pending: Map<Text, Change>, upcoming: Map<Int, Release> }

fn outlook_on(district: District, today: Date) -> Outlook {
  Outlook {
    today,
    pending: district.pending.all().to_map(),
    upcoming: district.releases_after(today),
  }
}

fn describe(district: District, user: User, outlook: Outlook, route_ids: Set<Text>) -> Group {
  claim if succeeds { result.has_just(route_ids) }

  by_stop = groups.changes_on(outlook.pending, route_ids)
  changes = by_stop.values()
  var forecast = Forecast(district, route_ids.keys())
  for change in changes { forecast.suppose(change.effect) }
  routes = labels.routes(district, route_ids.keys()).map(route => GroupRoute {
    route,
    planner: labels.planner_of(district, route.id),
    status: reviews.status_among(district, changes, route.id),
    agreement: agreements.agreement_of(district, outlook.upcoming, route.id),
    note: reviews.note_on(district, route.id),
    is_mine: state.may_plan(district, user, route.id),
    seats_short: forecast.seats_short(route.id),
  })

  // Without this step, the claim is only proved by a long search.
  prove every id: Text {
    (any it in routes { it.route.id == id }) == route_ids.has(id)
  }

  Leeway { window, hold } =
    holds.leeway_of(district, outlook.upcoming, by_stop, route_ids, outlook.today)
  Group {
    id: routes[0].route.id,
    changes: labels.changes(district, changes),
    is_ready: routes.all(it => it.status is :ready(_)),
    version: releases.version_of(district, routes[0].route.id, route_ids, by_stop),
    hold,
    may_start_within: if state.is_director(user) { window } else { none },
    routes,
  }
}

// Groups that wait for the user come first, and then those that can be released.
fn urgency(group: Group) -> Int {
  if group.routes.any(it => it.is_mine and it.status is :waiting(_)) { return 0 }
  if group.is_ready { 1 } else { 2 }
}

// Whoever has kept a group waiting longest comes first.
fn holdups(district: District, shown: [Group]) -> List<Holdup> {
  var by_planner = Map<Text, Holdup>()
  for group in shown {
    var counted = Set<Text>()
    for GroupRoute { route, planner, status, .. } in group.routes {
      if status is not :waiting(_) { continue }
      since = district.wait_began(route.id)
      edit holdup =
        by_planner.get_or_insert(planner.id, Holdup { planner, routes: [], groups: 0, since })
      holdup.routes.push(route)
      holdup.routes.sort_by(it => it.order())
      holdup.since = min(holdup.since, since)
      if counted.add(planner.id) { holdup.groups += 1 }
    }
  }

  // A reminder from before the wait began was about something else.
  for id, edit holdup in by_planner {
    if district.reminded.get(id) is some(at) and at >= holdup.since { holdup.reminded = at }
  }

  by_planner.values().sorted_by(holdup => holdup.since)
}
