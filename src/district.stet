// What's saved about the district and its buses. rules.stet says how it may change.
part audit
part continuity
part edits
part rows
part waits

import calls
import time { Date, TimeOfDay }
import unicode
import server/backend { ServerZone, Tx }
import server/store
import ./calendar { Today }

pub data District {
  people: store.Table<Text, Person> = store.Table(),     // by account id
  invitations: store.Table<Text, Text> = store.Table(),  // the sender's id, until it's accepted
  routes: store.Table<Text, Route, store.InMemory, RouteIndexes> = store.Table(),

  // Each stop as it will be once every release has started.
  stops: store.Table<Text, Stop, store.InMemory, StopIndexes> = store.Table(),
  pending: store.Table<Text, Change> = store.Table(),  // by stop id, so a stop has at most one
  marks: store.Table<Text, Mark> = store.Table(),  // by route id
  notes: store.Table<Text, Reason> = store.Table(),  // why a sheet isn't ready yet, by route id
  waits: store.Table<Text, Moment> = store.Table(),  // when each began, by route id
  reminded: store.Table<Text, Moment> = store.Table(),  // by planner id
  releases: store.Table<Int, Release, store.InMemory, ReleaseIndexes> = store.Table(),  // from 1

  // One row, from the last mutation that depended on the date. It's only for the rules.
  today: store.Table<Int, Today, store.Unsaved> = store.Table(),
}

pub District is store.Tables

// The date that was recorded at this very moment, if one was.
pub fn District.date_at(self, now: Moment) -> Date? {
  today = try @today.get(0)
  if today.at == now { today.date } else { none }
}

pub fn District.person(self, id: Str) -> Person {
  @people.get(id) else panic("every account has a person")
}

// Those whose latest invitation this person sent, and who haven't accepted it.
pub fn District.invitees_of(self, sender_id: Str) -> List<Text> {
  @invitations.all().keys().filter(id => @invitations.get(id) == sender_id)
}

pub fn District.route(self, id: Str) -> Route {
  @routes.get(id) else fail calls.not_found("There's no such route.")
}

pub fn District.is_running(self, route_id: Str) -> Bool {
  @routes.get(route_id) is some(route) and not route.is_retired
}

pub fn District.running_route_ids(self) -> List<Text> {
  @routes.all().keys().filter(id => @is_running(id))
}

// Whether the route has no stops once every release has started, and no pending changes.
pub fn District.is_empty_route(self, route_id: Str) -> Bool {
  claim if result {
    not @has_pending(route_id) and every stop_id: Text { @stops.row(stop_id)?.route_id != route_id }
  }

  @stops.count_by(it => it.route, route_id) == 0 and @pending_on(route_id).is_empty()
}

// The id of the route that has this number, however it's capitalized.
pub fn District.route_numbered(self, number: Str) -> Text? {
  @routes.find(it => it.number, unicode.name_key(number))?.0
}

pub fn District.stops_of(self, route_id: Str) -> Map<Text, Stop> {
  @stops.all_with_key(it => it.route, route_id).to_map()
}

// A route's pending changes, by stop id.
pub fn District.pending_on(self, route_id: Str) -> Map<Text, Change> {
  claim every id: Text {
    if @pending.row(id) is some(change) and change.effect.touches(route_id) {
      result.get(id) == change
    } else {
      not result.has(id)
    }
  }

  claim result.is_empty() == not @has_pending(route_id)

  @pending.all().to_map().filter((_, change) => change.effect.touches(route_id))
}

pub spec fn District.has_pending(self, route_id: Str) -> Bool {
  any stop_id: Text {
    @pending.row(stop_id) is some(change) and change.effect.touches(route_id)
  }
}

pub fn District.plans(self, person_id: Str, route_id: Str) -> Bool {
  claim if result { @routes.row(route_id)?.planner_id == person_id }

  @routes.get(route_id) is some(route) and route.planner_id == person_id and not route.is_retired
}

pub fn District.routes_of(self, person_id: Str) -> List<Text> {
  @routes.all_with_key(it => it.planner, person_id).keys()
}

pub fn District.has_routes(self, person_id: Str) -> Bool {
  @routes.count_by(it => it.planner, person_id) > 0
}

pub fn District.plans_part_of(self, person_id: Str, effect: Effect) -> Bool {
  claim result
    == ((effect.before() is some(before) and @plans(person_id, before.route_id))
      or (effect.after() is some(after) and @plans(person_id, after.route_id)))

  (from, to) = effect.route_ids()
  @plans(person_id, from) or @plans(person_id, to)
}

// The releases that start after this day, by number. The soonest comes first.
pub fn District.releases_after(self, day: Date) -> Map<Int, Release> {
  claim every number: Int {
    if @releases.row(number) is some(release) and release.starts > day {
      result.get(number) is some(found) and identical(found, release)
    } else {
      not result.has(number)
    }
  }

  @releases.all_by(it => it.starts).after(Int(day.day_number())).to_map()
}

// What this release's routes and people are called today.
pub fn District.names_in(self, release: Release) -> Names {
  claim every id, _ in release.marks { result.has_route(self, id) }
  claim every _, mark in release.marks { result.has_person(self, mark.planner_id) }
  claim every _, change in release.changes { result.has_person(self, change.author_id) }
  claim result.has_person(self, release.director_id)

  var names = Names {}
  names.people[release.director_id] = @person(release.director_id).name
  for _, change in release.changes {
    names.people[change.author_id] = @person(change.author_id).name
  }

  for route_id, mark in release.marks {
    names.routes[route_id] = @route_name(route_id)
    names.people[mark.planner_id] = @person(mark.planner_id).name
  }

  names
}

pub fn District.route_name(self, id: Str) -> RouteName {
  route = @routes.get(id) else panic("a route is never removed")
  RouteName { number: route.number, name: route.name }
}

// Whether any release has changed this stop.
fn District.was_released(self, stop_id: Str) -> Bool {
  claim result == not @was_never_released(stop_id)

  for row in @releases.all() {
    if row.value().changes.has(stop_id) { return true }
  }

  false
}

pub fn District.next_release_number(self) -> Int { @releases.size() + 1 }
