// What's saved about the district and its buses. rules.stet says how it may change.
import calls
import time { Date, TimeOfDay }
import unicode
import server/backend { Tx }
import server/store

// A form shows the message that follows each `where`.
pub type PersonName = Text
  where not it.is_blank() and it.char_count() <= 100, "Enter a name of up to 100 characters."

pub type RouteNumber = Text
  where not it.is_blank() and it.char_count() <= 4, "Enter up to 4 characters, such as 12 or 7A."

pub type PlaceName = Text
  where not it.is_blank() and it.char_count() <= 80, "Enter a name of up to 80 characters."

pub type Reason = Text where it.char_count() <= 300, "Keep it to 300 characters."
pub type Seats = Int where 1 <= it <= 200, "Enter from 1 to 200 seats."
pub type Riders = Int where 0 <= it <= 200, "Enter from 0 to 200 riders."

// Someone who has been disabled stays here, since routes and releases may still name them.
pub data Person { name: PersonName, is_active: Bool = true }

// A route that no longer runs is retired and not removed, since releases may still name it.
pub data Route {
  number: RouteNumber,
  name: PlaceName,
  seats: Seats,
  planner_id: Text,
  is_retired: Bool = false,
}

pub data RouteIndexes { number: store.Index<Text>, planner: store.Index<Text> }

pub RouteIndexes is store.Indexes<Text, Route> {
  fn add_keys(edit self, _id: Text, route: Route) {
    if route.is_retired { return }
    @number.add_unique(unicode.name_key(route.number))
    @planner.add(route.planner_id)
  }
}

// A stop names its route, so it can't be on two sheets, or on none.
pub data Stop { route_id: Text, name: PlaceName, time: TimeOfDay, riders: Riders }

pub data StopIndexes { route: store.Index<Text> }

pub StopIndexes is store.Indexes<Text, Stop> {
  fn add_keys(edit self, _id: Text, stop: Stop) { @route.add(stop.route_id) }
}

// What a change does to its stop. A move is one `alter`, from one route to another, so its two
// halves can't come apart.
pub type Effect = add(Stop) | alter(before: Stop, after: Stop) | close(Stop)

pub fn Effect.before(self) -> Stop? {
  match self {
    :add(_) => none
    :alter(stop, _) | :close(stop) => stop
  }
}

pub fn Effect.after(self) -> Stop? {
  match self {
    :add(stop) | :alter(_, stop) => stop
    :close(_) => none
  }
}

// The routes whose sheets it changes. Both are the same unless it's a move.
pub fn Effect.route_ids(self) -> (Str, Str) {
  match self {
    :add(stop) | :close(stop) => (stop.route_id, stop.route_id)
    :alter(before, after) => (before.route_id, after.route_id)
  }
}

pub fn Effect.touches(self, route_id: Str) -> Bool {
  (from, to) = @route_ids()
  route_id == from or route_id == to
}

// A change is never edited. An amended one gets a new id.
pub data Change { id: Text, effect: Effect, reason: Reason, author_id: Text, recorded_at: Moment }

// A planner's word that their route's revised sheet is ready.
pub data Mark { planner_id: Text, at: Moment }

// A group that has been released. It keeps the mark that each of its routes had.
pub data Release {
  starts: Date,
  changes: Map<Text, Change>,  // by stop id
  marks: Map<Text, Mark>,      // by route id
  director_id: Text,
  at: Moment,
}

pub fn Release.route_ids(self) -> Set<Text> {
  claim every id: Text { result.has(id) == @marks.has(id) }

  Set.of(@marks.keys())
}

pub fn Release.touches(self, route_ids: Set<Text>) -> Bool {
  claim result == (any id: Text { @marks.has(id) and route_ids.has(id) })

  @marks.any((route_id, _) => route_ids.has(route_id))
}

pub data ReleaseIndexes { starts: store.Index<Date> }

pub ReleaseIndexes is store.Indexes<Int, Release> {
  fn add_keys(edit self, _number: Int, release: Release) { @starts.add(release.starts) }
}

pub data District {
  people: store.Table<Text, Person> = store.Table(),  // by account id
  routes: store.Table<Text, Route, store.InMemory, RouteIndexes> = store.Table(),

  // Each stop as it will be once every release has started.
  stops: store.Table<Text, Stop, store.InMemory, StopIndexes> = store.Table(),
  pending: store.Table<Text, Change> = store.Table(),  // by stop id, so a stop has at most one
  marks: store.Table<Text, Mark> = store.Table(),  // by route id
  notes: store.Table<Text, Reason> = store.Table(),  // why a sheet isn't ready yet, by route id
  reminded: store.Table<Text, Moment> = store.Table(),  // by planner id
  releases: store.Table<Int, Release, store.InMemory, ReleaseIndexes> = store.Table(),  // from 1
}

pub District is store.Tables

pub fn District.person(self, id: Str) -> Person {
  @people.get(id) else panic("every account has a person")
}

pub fn District.route(self, id: Str) -> Route {
  @routes.get(id) else fail calls.not_found("There's no such route.")
}

pub fn District.is_running(self, route_id: Str) -> Bool {
  @routes.get(route_id) is some(route) and not route.is_retired
}

pub fn District.running_route_ids(self) -> List<Text> {
  @routes.all().keys().filter(id => @is_running(id))
}

// Whether the route has no stops once every release has started, and no pending changes.
pub fn District.is_empty_route(self, route_id: Str) -> Bool {
  @stops.count_by(it => it.route, route_id) == 0 and @pending_on(route_id).is_empty()
}

// The id of the route that has this number, however it's capitalized.
pub fn District.route_numbered(self, number: Str) -> Text? {
  @routes.find(it => it.number, unicode.name_key(number))?.0
}

pub fn District.stops_of(self, route_id: Str) -> Map<Text, Stop> {
  @stops.all_with_key(it => it.route, route_id).to_map()
}

// A route's pending changes, by stop id.
pub fn District.pending_on(self, route_id: Str) -> Map<Text, Change> {
  @pending.all().to_map().filter((_, change) => change.effect.touches(route_id))
}

pub fn District.plans(self, person_id: Str, route_id: Str) -> Bool {
  @routes.get(route_id) is some(route) and route.planner_id == person_id and not route.is_retired
}

pub fn District.routes_of(self, person_id: Str) -> List<Text> {
  @routes.all_with_key(it => it.planner, person_id).keys()
}

pub fn District.has_routes(self, person_id: Str) -> Bool {
  @routes.count_by(it => it.planner, person_id) > 0
}

pub fn District.plans_part_of(self, person_id: Str, effect: Effect) -> Bool {
  (from, to) = effect.route_ids()
  @plans(person_id, from) or @plans(person_id, to)
}

// The releases that start after this day, by number. The soonest comes first.
pub fn District.releases_after(self, day: Date) -> Map<Int, Release> {
  @releases.all_by(it => it.starts).after(day).to_map()
}

pub fn District.next_release_number(self) -> Int { @releases.size() + 1 }

// ## Edits

pub fn District.add_stops(edit self, edit tx: Tx, route_id: Str, stops: [Stop]) {
  proved require every stop in stops { stop.route_id == route_id }

  for stop in stops {
    invariant every id: Text {
      @stops.row(id) == old @stops.row(id)
        or (old @stops.row(id) is none and @stops.row(id)?.route_id == route_id)
    }

    @stops.insert(tx.new_id(), stop)
  }
}

// What its planner said was about the route as it was, so this clears their mark and their note.
pub fn District.put_route(edit self, id: Str, take route: Route) {
  @routes.put(id, route)
  @marks.remove(id)
  @notes.remove(id)
}

pub fn District.put_change(edit self, stop_id: Str, take change: Change) {
  @remove_change(stop_id)
  @clear_marks(change.effect)
  @pending.put(stop_id, change)
}

pub fn District.remove_change(edit self, stop_id: Str) {
  change = @pending.get(stop_id) else return
  @clear_marks(change.effect)
  @pending.remove(stop_id)
}

// A note would otherwise come back with its route's next change, perhaps months later.
pub fn District.drop_needless_notes(edit self) {
  for route_id in @notes.all().keys() {
    if @pending_on(route_id).is_empty() { @notes.remove(route_id) }
  }
}

pub fn District.add_release(edit self, take release: Release) {
  proved require every stop_id, change in release.changes { @pending.row(stop_id) == change }

  @carry_out(release.changes)
  @releases.insert(@next_release_number(), release)
}

// Puts these pending changes into effect, which uses up their routes' marks.
fn District.carry_out(edit self, changes: Map<Text, Change>) {
  proved require every stop_id, change in changes { @pending.row(stop_id) == change }

  for stop_id, change in changes {
    invariant every id: Text {
      if changes.get(id) is some(done) and not _rest.has(id) {
        @pending.row(id) is none
          and @stops.row(id) == done.effect.after()
          and @marks.row(done.effect.route_ids().0) is none
          and @marks.row(done.effect.route_ids().1) is none
      } else {
        @pending.row(id) == old @pending.row(id) and @stops.row(id) == old @stops.row(id)
      }
    }

    invariant every id: Text {
      @marks.row(id) is none or @marks.row(id) == old @marks.row(id)
    }

    if change.effect.after() is some(stop) {
      @stops.put(stop_id, stop)
    } else {
      @stops.remove(stop_id)
    }

    @remove_change(stop_id)
  }
}

fn District.clear_marks(edit self, effect: Effect) {
  (from, to) = effect.route_ids()
  @marks.remove(from)
  @marks.remove(to)
}
