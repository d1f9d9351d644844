// A plain model of the district, written from SPEC.md and NOTES.md. It imports nothing, so that it
// can't share a mistake with the code. Where the server works back from how stops end up, this
// plays a diary forward. Each action returns whether it's allowed, and changes nothing if it isn't.

pub type Who = director | ann | bo | cy

// Routes are numbered from 1, and days as `march` does. A stop is known by its first name.
pub data Place { route: Int, name: Text, minute: Int, riders: Int }
pub data Revision { stop: Text, before: Place?, after: Place?, author: Who }

// `record` is written once, and has each name that the list of releases should show.
pub data Entry { revisions: List<Revision>, day: Int, record: List<Text>, passed: List<Int> }

// Steps are counted through the whole run, so they order what happens within a day.
pub data Time { day: Int, step: Int }

pub data Bus {
  number: Text,
  name: Text = "Hillside",
  seats: Int = 20,
  planner: Who,
  is_ready: Bool = false,
  agreed: List<Int> = [],   // the entries that its mark agrees to start before
  line_up: List<Int> = [],  // all of its entries, in the order that they run
  waiting_since: Time? = none,
  note: Text = "",
  is_retired: Bool = false,
}

pub data Model {
  today: Int = 1,
  step: Int = 0,
  names: Map<Who, Text> = Map(),
  buses: Map<Int, Bus> = Map(),
  first_places: Map<Text, Place?> = Map(),  // none for a stop that didn't come with its route
  pending: List<Revision> = [],
  diary: List<Entry> = [],
  reminded: Map<Who, Time> = Map(),
}

pub fn Revision.routes(self) -> List<Int> { [@before, @after].filter_map(it => it?.route) }

pub fn routes_in(revisions: [Revision]) -> List<Int> {
  Set.of(revisions.flat_map(it => it.routes())).keys().sorted()
}

pub fn Model.bus(self, route: Int) -> Bus { @buses.get(route) else panic("there's no such route") }

fn Model.now(self) -> Time { Time { day: @today, step: @step } }

pub fn Model.name_of(self, who: Who) -> Text { @names.get(who) else panic("everyone has a name") }

// Plays the diary forward to this day.
pub fn Model.place_on(self, stop: Str, day: Int) -> Place? {
  var place = @first_places.get(stop) else panic("there's no such stop")
  for entry in @diary.sorted_by(it => it.day).filter(it => it.day <= day) {
    for revision in entry.revisions.filter(it => it.stop == stop) {
      if revision.before != place { panic("a stop has left a place that it wasn't in") }
      place = revision.after
    }
  }

  place
}

pub fn Model.riders_on(self, route: Int, day: Int) -> Int {
  places = @first_places.keys().filter_map(stop => @place_on(stop, day))
  places.filter(it => it.route == route).sum(it => it.riders)
}

pub fn Model.last_day(self) -> Int { max(@today, @diary.map(it => it.day).max() else @today) }

pub fn Model.released_place(self, stop: Str) -> Place? { @place_on(stop, @last_day()) }

pub fn Model.pending_for(self, stop: Str) -> Revision? {
  @pending.first_where(it => it.stop == stop)
}

pub fn Model.revised_place(self, stop: Str) -> Place? {
  if @pending_for(stop) is some(revision) { revision.after } else { @released_place(stop) }
}

// The riders at each stop that's on the route's revised sheet.
pub fn Model.revised_riders(self, route: Int) -> Map<Text, Int> {
  var riders = Map<Text, Int>()
  for stop, _ in @first_places {
    if @revised_place(stop) is some(place) and place.route == route { riders[stop] = place.riders }
  }

  riders
}

pub fn Model.has_pending(self, route: Int) -> Bool { routes_in(@pending).has(route) }

pub fn Model.group_with(self, route: Int) -> List<Revision> {
  var group = @pending.filter(it => it.routes().has(route))
  for _ in @pending { group = @pending.filter(it => share_a_route([it], group)) }
  group
}

fn share_a_route(some_revisions: [Revision], others: [Revision]) -> Bool {
  routes_in(some_revisions).any(route => routes_in(others).has(route))
}

// ## Changes

fn Model.plans_part_of(self, who: Who, revision: Revision) -> Bool {
  revision.routes().any(route => @bus(route).planner == who)
}

fn Model.may_withdraw(self, who: Who, revision: Revision) -> Bool {
  who is :director or @plans_part_of(who, revision)
}

fn letters(name: Str) -> Text { name.lower_ascii().words().list().join(" ") }

// Whether these close a stop on one route, and add one of its name to another.
fn has_split_move(revisions: [Revision]) -> Bool {
  closed = revisions.filter(it => it.after is none).filter_map(it => it.before)
  added = revisions.filter(it => it.before is none).filter_map(it => it.after)
  closed.any(a => added.any(b => a.route != b.route and letters(a.name) == letters(b.name)))
}

// Adds, moves, adjusts or closes a stop, or amends its pending change.
pub fn Model.record(edit self, who: Who, stop: Str, wanted: Place?) -> Bool {
  before = if @first_places.has(stop) { @released_place(stop) } else { none }
  revision = Revision { stop, before, after: wanted, author: who }
  if before == wanted or not @plans_part_of(who, revision) { return false }
  if wanted is some(place) and @bus(place.route).is_retired { return false }
  if @pending_for(stop) is some(replaced) and not @may_withdraw(who, replaced) { return false }
  if has_split_move(@pending.filter(it => it.stop != stop) + [revision]) { return false }
  if not @first_places.has(stop) { @first_places[stop] = none }
  @replace_pending(stop, [revision])
  true
}

pub fn Model.withdraw(edit self, who: Who, stop: Str) -> Bool {
  if not @may_withdraw(who, @pending_for(stop) else return false) { return false }
  @replace_pending(stop, [])
  true
}

fn Model.replace_pending(edit self, stop: Str, revisions: [Revision]) {
  touched = routes_in(@pending.filter(it => it.stop == stop)) + routes_in(revisions)
  @pending.retain(it => it.stop != stop)
  @pending.extend(revisions)
  for route in touched {
    note = if @has_pending(route) { @bus(route).note } else { "" }
    @buses[route] = Bus { ..@bus(route), note }
    @clear_mark(route)
  }
}

// A sheet that was already waiting goes on with that wait.
fn Model.clear_mark(edit self, route: Int) {
  waiting_since = if @has_pending(route) {
    some(@bus(route).waiting_since else @now())
  } else {
    none
  }

  @buses[route] = Bus { ..@bus(route), is_ready: false, agreed: [], waiting_since }
}

// ## Reviews

fn Model.may_review(self, who: Who, route: Int) -> Bool {
  @bus(route).planner == who and @has_pending(route)
}

pub fn Model.mark(edit self, who: Who, route: Int) -> Bool {
  if not @may_review(who, route) { return false }
  @buses[route] = Bus { ..@bus(route), is_ready: true, agreed: [], waiting_since: none, note: "" }
  true
}

// The route's entries that start on this day or later.
fn Model.entries_from(self, route: Int, day: Int) -> List<Int> {
  @bus(route).line_up.filter(at => @diary[at].day >= day)
}

pub fn Model.coming_days(self, route: Int) -> List<Int> {
  Set.of(@entries_from(route, @today + 1).map(at => @diary[at].day)).keys()
}

// The sheet's pending revisions whose stop one of its entries changes too, on this day or later.
pub fn Model.clashing(self, route: Int, day: Int) -> List<Revision> {
  later = @entries_from(route, day).flat_map(at => @diary[at].revisions)
  in_common(@pending.filter(it => it.routes().has(route)), later)
}

fn in_common(revisions: [Revision], others: [Revision]) -> List<Revision> {
  revisions.filter(revision => others.any(it => it.stop == revision.stop))
}

pub fn Model.offered_days(self, route: Int) -> List<Int> {
  @coming_days(route).filter(day => @clashing(route, day).is_empty())
}

pub fn Model.agree(edit self, who: Who, route: Int, day: Int) -> Bool {
  if not @offered_days(route).has(day) or not @mark(who, route) { return false }
  @buses[route] = Bus { ..@bus(route), agreed: @entries_from(route, day) }
  true
}

pub fn Model.drop_agreement(edit self, who: Who, route: Int) -> Bool {
  if not @may_review(who, route) { return false }
  @buses[route] = Bus { ..@bus(route), agreed: [] }
  true
}

pub fn Model.agreed_day(self, route: Int) -> Int? {
  @bus(route).agreed.map(at => @diary[at].day).filter(day => day > @today).min()
}

// Where a stop would be on this day, if its pending revision had started by then.
pub fn Model.early_place(self, stop: Str, day: Int) -> Place? {
  if @pending_for(stop) is some(revision) { revision.after } else { @place_on(stop, day) }
}

pub fn Model.take_back(edit self, who: Who, route: Int) -> Bool {
  if not @may_review(who, route) { return false }
  @clear_mark(route)
  true
}

pub fn Model.set_note(edit self, who: Who, route: Int, note: Str) -> Bool {
  if not @may_review(who, route) or @bus(route).is_ready { return false }
  @buses[route] = Bus { ..@bus(route), note }
  true
}

// When the longest of this planner's waits began, if they have any.
pub fn Model.longest_wait(self, planner: Who) -> Time? {
  waits = @buses.values().filter(it => it.planner == planner).filter_map(it => it.waiting_since)
  waits.min_by(it => it.step)
}

// Less than an hour passes in each day of a run.
pub fn Model.remind(edit self, who: Who, planner: Who) -> Bool {
  if who is not :director or @longest_wait(planner) is none { return false }
  if @reminded.get(planner)?.day == @today { return false }
  @reminded[planner] = @now()
  true
}

// ## Releases

// The routes that these revisions share with the entry, and whose marks don't agree to pass it.
pub fn Model.unagreed(self, revisions: [Revision], at: Int) -> List<Int> {
  routes_in(revisions).filter(it => @bus(it).line_up.has(at) and not @bus(it).agreed.has(at))
}

pub fn Model.stops_in_common(self, revisions: [Revision], at: Int) -> List<Revision> {
  in_common(revisions, @diary[at].revisions)
}

pub fn Model.entries(self) -> List<Int> { List.filled_by(@diary.size, at => at) }

pub fn Model.earliest_day(self, revisions: [Revision]) -> Int {
  var day = @today + 1
  for at, entry in @diary {
    if entry.day <= day { continue }
    may_pass = @stops_in_common(revisions, at).is_empty() and @unagreed(revisions, at).is_empty()
    if not may_pass { day = entry.day }
  }

  day
}

// The entries that these revisions would go ahead of, if they started on this day.
pub fn Model.passed_on(self, revisions: [Revision], day: Int) -> List<Int> {
  @entries().filter(at => @diary[at].day > day and share_a_route(@diary[at].revisions, revisions))
}

pub fn Model.release(edit self, who: Who, route: Int, day: Int) -> Bool {
  revisions = @group_with(route)
  if who is not :director or revisions.is_empty() { return false }
  if routes_in(revisions).any(it => not @bus(it).is_ready) { return false }
  if day < @earliest_day(revisions) or day > @today + 365 { return false }
  for it in routes_in(revisions) {
    var bus = @bus(it)
    bus.line_up.insert(bus.line_up.count(at => @diary[at].day <= day), @diary.size)
    @buses[it] = bus
  }

  for revision in revisions { @replace_pending(revision.stop, []) }
  passed = @passed_on(revisions, day)
  @diary.push(Entry { revisions, day, record: @record_of(revisions, who, passed), passed })
  true
}

fn Model.record_of(self, revisions: [Revision], director: Who, passed: [Int]) -> List<Text> {
  marks = routes_in(revisions).map(it => "{@title(it)} marked by {@name_of(@bus(it).planner)}")
  changes = revisions.map(revision => {
    "{revision.routes().map(it => @title(it)).join(" to ")} changed by {@name_of(revision.author)}"
  })

  shared = routes_in(revisions).filter(route => passed.any(at => @bus(route).line_up.has(at)))
  agreements = shared.map(it => "agreed to by {@name_of(@bus(it).planner)}")
  marks + changes.sorted() + agreements + ["released by {@name_of(director)}"]
}

pub fn Model.title(self, route: Int) -> Text { "{@bus(route).number} {@bus(route).name}" }

pub fn Model.move_date(edit self, who: Who, at: Int, day: Int) -> Bool {
  if who is not :director or @diary[at].day <= @today { return false }
  if day <= @today or day > @today + 365 { return false }
  for route in routes_in(@diary[at].revisions) {
    days = @bus(route).line_up.map(it => if it == at { day } else { @diary[it].day })
    if days != days.sorted() { return false }
  }

  @diary[at].day = day
  true
}

pub fn Model.entries_on(self, day: Int) -> List<Int> {
  @entries().filter(at => @diary[at].day == day)
}

pub fn Model.move_day(edit self, who: Who, from: Int, to: Int) -> Bool {
  moving = @entries_on(from)
  if who is not :director or from <= @today or moving.is_empty() { return false }
  if to <= @today or to > @today + 365 { return false }
  for _, bus in @buses {
    days = bus.line_up.map(at => if moving.has(at) { to } else { @diary[at].day })
    if days != days.sorted() { return false }
  }

  for at in moving { @diary[at].day = to }
  true
}

// ## Routes

pub fn Model.add_route(edit self, planner: Who, stops: [(Text, Int, Int)]) {
  route = @buses.size + 1
  @buses[route] = Bus { number: "{route}", planner }
  for (name, minute, riders) in stops {
    @first_places[name] = Place { route, name, minute, riders }
  }
}

// `edited` may have another number, name or planner.
pub fn Model.edit_route(edit self, who: Who, route: Int, edited: Bus) -> Bool {
  if who is not :director or @bus(route).is_retired { return false }
  if edited == @bus(route) { return true }
  waiting_since = if edited.planner == @bus(route).planner { edited.waiting_since } else { none }
  @buses[route] = Bus { ..edited, waiting_since, note: "" }
  @clear_mark(route)
  true
}

pub fn Model.retire(edit self, who: Who, route: Int) -> Bool {
  if who is not :director or @bus(route).is_retired or @has_pending(route) { return false }
  if @first_places.keys().any(stop => @released_place(stop)?.route == route) { return false }
  if @diary.any(it => it.day > @today and routes_in(it.revisions).has(route)) { return false }
  @buses[route] = Bus { ..@bus(route), is_retired: true }
  true
}
