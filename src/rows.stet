// The rows of the district's tables.
part of district

// A form shows the message that follows each `where`.
pub type PersonName = Text
  where not it.is_blank() and it.char_count() <= 100, "Enter a name of up to 100 characters."

pub type RouteNumber = Text
  where not it.is_blank() and it.char_count() <= 4, "Enter up to 4 characters, such as 12 or 7A."

pub type PlaceName = Text
  where not it.is_blank() and it.char_count() <= 80, "Enter a name of up to 80 characters."

pub type Reason = Text where it.char_count() <= 300, "Keep it to 300 characters."
pub type Seats = Int where 1 <= it <= 200, "Enter from 1 to 200 seats."
pub type Riders = Int where 0 <= it <= 200, "Enter from 0 to 200 riders."

// Someone who has been disabled stays here, since routes and releases may still name them.
pub data Person { name: PersonName, is_active: Bool = true }

// A route that no longer runs is retired and not removed, since releases may still name it.
pub data Route {
  number: RouteNumber,
  name: PlaceName,
  seats: Seats,
  planner_id: Text,
  is_retired: Bool = false,
}

pub data RouteIndexes { number: store.Index<Text>, planner: store.Index<Text> }

pub RouteIndexes is store.Indexes<Text, Route> {
  fn add_keys(edit self, _id: Text, route: Route) {
    if route.is_retired { return }
    @number.add_unique(unicode.name_key(route.number))
    @planner.add(route.planner_id)
  }
}

// A stop names its route, so it can't be on two sheets, or on none.
pub data Stop { route_id: Text, name: PlaceName, time: TimeOfDay, riders: Riders }

pub data StopIndexes { route: store.Index<Text> }

pub StopIndexes is store.Indexes<Text, Stop> {
  fn add_keys(edit self, _id: Text, stop: Stop) { @route.add(stop.route_id) }
}

// What a change does to its stop. A move is one `alter`, from one route to another, so its two
// halves can't come apart.
pub type Effect = add(Stop) | alter(before: Stop, after: Stop) | close(Stop)

// The rules and the code both call these methods, so only their claims would notice a mistake.
pub fn Effect.before(self) -> Stop? {
  claim (result is none) == (self is :add(_))
  claim if self is :alter(before, _) | :close(before) { result == before }

  match self {
    :add(_) => none
    :alter(stop, _) | :close(stop) => stop
  }
}

pub fn Effect.after(self) -> Stop? {
  claim (result is none) == (self is :close(_))
  claim if self is :add(after) | :alter(_, after) { result == after }

  match self {
    :add(stop) | :alter(_, stop) => stop
    :close(_) => none
  }
}

// The routes whose sheets it changes. Both are the same unless it's a move.
pub fn Effect.route_ids(self) -> (Str, Str) {
  claim every id: Text {
    (id == result.0 or id == result.1) == (@before()?.route_id == id or @after()?.route_id == id)
  }

  match self {
    :add(stop) | :close(stop) => (stop.route_id, stop.route_id)
    :alter(before, after) => (before.route_id, after.route_id)
  }
}

// The stop's name before the change, or the one that it's added with.
pub fn Effect.stop_name(self) -> Text {
  match self {
    :add(stop) | :alter(stop, _) | :close(stop) => stop.name
  }
}

pub fn Effect.touches(self, route_id: Str) -> Bool {
  (from, to) = @route_ids()
  route_id == from or route_id == to
}

// Whether one closes a stop and the other adds one of that name to another route. That's a move in
// two halves, and either could be released without the other.
pub fn Effect.splits_a_move(self, other: Effect) -> Bool {
  claim if self is :close(closed) and other is :add(added) and closed.name == added.name {
    result == (closed.route_id != added.route_id)
  }

  claim if self is :add(added) and other is :close(closed) and closed.name == added.name {
    result == (closed.route_id != added.route_id)
  }

  match (self, other) {
    (:close(closed), :add(added)) | (:add(added), :close(closed)) =>
      closed.route_id != added.route_id and place_key(closed.name) == place_key(added.name)
    else => false
  }
}

// Names that differ only in case or in extra spaces have the same key.
fn place_key(name: Str) -> Text { unicode.name_key(unicode.words(name).join(" ")) }

// A change is never edited. An amended one gets a new id.
pub data Change { id: Text, effect: Effect, reason: Reason, author_id: Text, recorded_at: Moment }

pub spec fn lists_just(ids: [Text], changes: Map<Text, Change>) -> Bool {
  (every _, change in changes { ids.has(change.id) }) and every id in ids {
    any _, change in changes { change.id == id }
  }
}

// A planner's word that their route's revised sheet is ready. Their agreement to start early is
// part of it, and goes by the releases' numbers, since their dates may move.
pub data Mark { planner_id: Text, at: Moment, agrees_to_pass: Set<Int> = Set() }

pub data RouteName { number: RouteNumber, name: PlaceName }

// What some routes and people were called at one moment, by their ids.
pub data Names { routes: Map<Text, RouteName> = Map(), people: Map<Text, PersonName> = Map() }

// Whether it has this route's number and name as the district does.
pub fn Names.has_route(self, district: District, id: Str) -> Bool {
  district.routes.get(id) is some(route)
    and @routes.get(id) == RouteName { number: route.number, name: route.name }
}

pub fn Names.has_person(self, district: District, id: Str) -> Bool {
  district.people.get(id) is some(person) and @people.get(id) == person.name
}

// A group that has been released. It keeps the mark that each of its routes had.
pub data Release {
  starts: Date,
  changes: Map<Text, Change>,  // by stop id
  marks: Map<Text, Mark>,      // by route id
  director_id: Text,
  at: Moment,
  names: Names? = none,  // none if it was made before releases kept them

  // The earlier releases of its routes that it went ahead of, by number. It follows all the others.
  // The dates can't say which, since one may be moved to the other's.
  passed: Set<Int> = Set(),
}

pub fn Release.route_ids(self) -> Set<Text> {
  claim every id: Text { result.has(id) == @marks.has(id) }

  Set.of(@marks.keys())
}

pub fn Release.touches(self, route_ids: Set<Text>) -> Bool {
  claim result == (any id: Text { @marks.has(id) and route_ids.has(id) })

  @marks.any((route_id, _) => route_ids.has(route_id))
}

// Those of these releases that change the route.
pub fn releases_of(releases: Map<Int, Release>, route_id: Str) -> Map<Int, Release> {
  releases.filter((_, release) => release.marks.has(route_id))
}

// The key is a day's number, since a proof knows how a table orders numbers, but not dates.
pub data ReleaseIndexes { starts: store.Index<Int> }

pub ReleaseIndexes is store.Indexes<Int, Release> {
  fn add_keys(edit self, _number: Int, release: Release) {
    @starts.add(release.starts.day_number())
  }
}
