// Long random runs of every kind of work, by people who may do it and people who may not. After
// each step, the server's answer and all that it shows are compared with the plain model's.
import calls { Edit, Seen }
import random
import time { Date, TimeOfDay }
import server/scenarios { TestClient, kill, move_clock, start }
import ./account { signed_in }
import ./agreements { AgreementVersion }
import ./board { Group, Holdup }
import ./bus_routes { RouteDetails }
import ./changes { StopDetails, StopVersion }
import ./district { PersonName, PlaceName, Reason, Riders, RouteNumber }
import ./editions { Edition, Line }
import ./helpers { Office, agree, alter, march, move_date, move_day, release, rename }
import ./history { ShownRelease }
import ./labels { EffectLabel, RouteLabel, StopLabel }
import ./main { play }
import ./model { Bus, Model, Place, Revision, Who, routes_in }
import ./offices { open_office }
import ./people { id_of }
import ./release_days
import ./release_preview { Moving }
import ./releases
import ./reminders
import ./reviews
import ./sheets { Sheet }
import ./stops
import ./words

type Work =
  | add
  | move
  | adjust
  | close
  | close_and_add
  | withdraw
  | mark
  | agree
  | drop_agreement
  | take_back
  | note
  | remind
  | release
  | go_ahead
  | move_date
  | move_day
  | move_busy_day
  | hand_over
  | retitle
  | retire

data Run {
  office: Office,
  model: Model,
  rng: random.Rng,
  route_ids: List<Text>,
  added_ids: Map<Text, Text> = Map(),   // by the model's name, for stops that may share another's
  outcomes: Set<(Work, Bool)> = Set(),  // what has been tried, and whether it was allowed
  move_warnings: Int = 0,
}

fn new_run(seed: Int) -> Run {
  office = open_office()
  var plain = Model {}
  for who, name in ["Director", "Ann", "Bo", "Cy"] { plain.names[Who.all[who]] = name }
  plain.add_route(:ann, [("Alder", 0, 3), ("Birch", 20, 5), ("Beech", 30, 1)])
  plain.add_route(:bo, [("Cedar", 5, 8), ("Dogwood", 25, 9)])
  plain.add_route(:cy, [("Elm", 10, 2), ("Fir", 15, 4)])
  plain.add_route(:ann, [("Gum", 35, 6)])
  plain.add_route(:cy, [("Hazel", 40, 7)])
  route_ids = office.director.send(Server.bus_routes.list()).map(it => it.route.id)
  Run { office, model: plain, rng: random.new(seed), route_ids }
}

fn Run.client(self, who: Who) -> TestClient {
  match who {
    :director => @office.director
    :ann => @office.ann
    :bo => @office.bo
    :cy => @office.cy
  }
}

fn Run.id(self, route: Int) -> Text { @route_ids[route - 1] }

fn Run.sheet(self, route: Int) -> Sheet { @office.director.send(Server.sheets.sheet(@id(route))) }

fn Run.planners_sheet(self, route: Int) -> Sheet {
  @client(@model.bus(route).planner).send(Server.sheets.sheet(@id(route)))
}

// A crash, or a broken rule, isn't a refusal.
fn Run.compare(edit self, work: Work, is_allowed: Bool, call: fn() fails calls.CallError) {
  @outcomes.add((work, is_allowed))
  call() catch e {
    expect not is_allowed and e.kind is :invalid | :forbidden
    return
  }

  expect is_allowed
}

fn Run.untried(self) -> List<(Work, Bool)> {
  Work.all.flat_map(work => [(work, true), (work, false)]).filter(it => not @outcomes.has(it))
}

// ## Steps

fn Run.anyone(edit self) -> Who { Who.all[@rng.below(Who.all.size)] }

// Mostly the right person, so that work gets done.
fn Run.usually(edit self, who: Who) -> Who {
  if @rng.below(4) == 0 { @anyone() } else { who }
}

// Mostly one that runs, since more and more of them are retired.
fn Run.some_route(edit self) -> Int {
  routes = @model.buses.keys()
  running = routes.filter(it => not @model.bus(it).is_retired)
  choices = if @rng.below(4) == 0 { routes } else { running }
  choices[@rng.below(choices.size)]
}

fn Run.details(self, place: Place) -> StopDetails {
  StopDetails {
    route_id: @id(place.route),
    name: PlaceName(place.name),
    time: TimeOfDay.of(7, place.minute, 0) else panic("that's a time"),
    riders: Riders(place.riders),
  }
}

// The stops that are on the route's revised sheet, or are leaving it.
fn Run.stops_listed(self, route: Int) -> List<Text> {
  @model.first_places.keys().filter(stop => {
    @model.released_place(stop)?.route == route or @model.revised_place(stop)?.route == route
  })
}

fn Run.seen(self, route: Int, stop: Str) -> Seen<StopVersion> {
  line = @sheet(route).working_lines.first_where(it => {
    if @added_ids.get(stop) is some(id) { return it.line.stop_id == id }
    it.line.stop.name.cut(' ').0 == stop
  })

  Seen.of(line?.version else panic("it isn't on that sheet"))
}

fn Run.add(edit self, work: Work, who: Who, route: Int, name: Text? = none) {
  stop = "New{@model.first_places.size}"
  place = Place { route, name: name else stop, minute: @rng.below(60), riders: 2 }
  (client, details) = (@client(who), @details(place))
  is_allowed = @model.record(who, stop, place)
  @compare(work, is_allowed, () => client.send(Server.changes.add_stop(details, "")))
  if not is_allowed { return }
  newest_id = @sheet(route).working_lines.map(it => it.line.stop_id).max()
  @added_ids[stop] = newest_id else panic("it was added")
}

fn Run.alter(edit self, work: Work, who: Who, route: Int, stop: Str, wanted: Place?) {
  (client, seen, details) = (@client(who), @seen(route, stop), wanted.map(it => @details(it)))
  @compare(work, @model.record(who, stop, wanted), () => {
    if details is some(it) {
      client.send(Server.changes.alter_stop(seen, it, ""))
    } else {
      client.send(Server.changes.close_stop(seen, ""))
    }
  })
}

fn Run.change_a_stop(edit self, work: Work, who: Who, route: Int) {
  stops = @stops_listed(route)
  if stops.is_empty() { return }
  stop = stops[@rng.below(stops.size)]
  place = @model.revised_place(stop) else @model.released_place(stop) else panic("it's listed")
  match work {
    :move =>
      @alter(work, who, route, stop, Place { ..place, route: 1 + @rng.below(@route_ids.size) })
    :adjust => {
      name = if @rng.below(2) == 0 { stop } else { "{stop} East" }
      @alter(work, who, route, stop, Place {
        ..place,
        name,
        minute: @rng.below(60),
        riders: @rng.below(9),
      })
    }
    :close => @alter(work, who, route, stop, none)
    else => {
      (client, seen) = (@client(who), @seen(route, stop))
      @compare(work, @model.withdraw(who, stop), () => client.send(Server.changes.withdraw(seen)))
    }
  }
}

// Closes a stop and adds one of its name, in either order, on its own route or on another.
fn Run.close_and_add(edit self, route: Int) {
  stop =
    @stops_listed(route).first_where(it => @model.released_place(it)?.route == route) else return
  place = @model.released_place(stop) else panic("it's on that route")
  to = if @rng.below(3) == 0 { route } else { 1 + @rng.below(@route_ids.size) }
  name = " {place.name.upper_ascii().words().list().join("  ")}"
  (closer, adder) = (@model.bus(route).planner, @model.bus(to).planner)
  if @rng.below(2) == 0 {
    @alter(:close, closer, route, stop, none)
    @add(:close_and_add, adder, to, name: name)
  } else {
    @add(:add, adder, to, name: name)
    @alter(:close_and_add, closer, route, stop, none)
  }
}

// Moves every stop off the oldest route that runs, which would seldom happen by chance.
fn Run.empty_a_route(edit self, to: Int) {
  route = @model.buses.keys().first_where(it => not @model.bus(it).is_retired) else return
  for stop in @stops_listed(route) {
    place = @model.revised_place(stop) else continue
    if place.route != route { continue }
    @alter(:move, @model.bus(route).planner, route, stop, Place { ..place, route: to })
  }
}

fn Run.review(edit self, work: Work, who: Who, route: Int) {
  (client, sheet) = (@client(who), @sheet(route))
  match work {
    :mark => {
      @compare(
        work,
        @model.mark(who, route),
        () => client.send(Server.reviews.mark_ready(Seen.of(sheet.version))),
      )
    }
    :drop_agreement => {
      dropping = Server.reviews.drop_agreement(Seen.of(sheet.version))
      @compare(work, @model.drop_agreement(who, route), () => client.send(dropping))
    }
    :take_back => {
      @compare(
        work,
        @model.take_back(who, route),
        () => client.send(Server.reviews.take_back(Seen.of(sheet.version))),
      )
    }
    else => {
      note = Reason("Wait {@rng.below(100)}")
      writing = Server.reviews.set_note(sheet.route.id, Edit.of(sheet.note, note))
      @compare(work, @model.set_note(who, route, note), () => _ = client.send(writing))
    }
  }
}

fn Run.mark_all(edit self) {
  for route in routes_in(@model.pending) { @review(:mark, @model.bus(route).planner, route) }
}

// Anyone may send what the route's planner was shown. The day is mostly one of its coming ones.
fn Run.agree(edit self, who: Who, route: Int) {
  sheet = @planners_sheet(route)
  seen = sheet.choices?.version else AgreementVersion { sheet: sheet.version, coming: [] }
  days = @model.coming_days(route)
  day = if @rng.below(8) == 0 or days.is_empty() {
    @some_day()
  } else {
    days[@rng.below(days.size)]
  }

  (client, agreeing) = (@client(who), Server.reviews.agree(Seen.of(seen), march(day)))
  @compare(:agree, @model.agree(who, route, day), () => client.send(agreeing))
}

// Releases some of the route's work for a few days on, and tries to start more of it before that.
fn Run.go_ahead(edit self, route: Int) {
  @mark_all()
  @release_on(:release, :director, route, @model.today + 3 + @rng.below(5))
  last = @model.coming_days(route).last() else return
  match @rng.below(4) {
    0 => @add(:add, @model.bus(route).planner, route)
    1 => @change_a_stop(:adjust, @model.bus(route).planner, route)
    else => @change_a_stop(:move, @model.bus(route).planner, route)
  }

  for it in routes_in(@model.group_with(route)) {
    @review(:mark, @model.bus(it).planner, it)
    if @rng.below(8) > 0 { @agree(@model.bus(it).planner, it) }
  }

  @check_sheets()
  @check_lists()
  @release_on(:go_ahead, :director, route, @model.today + @rng.below(last - @model.today))
}

fn Run.remind(edit self, who: Who, planner: Who) {
  (client, reminding) = (@client(who), Server.reminders.remind(id_of(@client(planner))))
  @compare(:remind, @model.remind(who, planner), () => client.send(reminding))
}

// A day near the last one is sometimes too early, and sometimes makes a tie.
fn Run.some_day(edit self) -> Int { @model.last_day() - 1 + @rng.below(4) }

fn Run.release(edit self, who: Who, route: Int) { @release_on(:release, who, route, @some_day()) }

fn Run.release_on(edit self, work: Work, who: Who, route: Int, day: Int) {
  if not @model.has_pending(route) { return }
  @check_preview(route, day)
  releasing = helpers.release_call(@office.director, @model.bus(route).number, march(day))
  client = @client(who)
  @compare(work, @model.release(who, route, day), () => _ = client.send(releasing))
}

fn Run.move_date(edit self, who: Who) {
  at = @model.diary.size - 1 - @rng.below(3)
  if at < 0 { return }
  nearby = @model.diary[at].day - 2 + @rng.below(5)
  (client, day) = (@client(who), if @rng.below(2) == 0 { nearby } else { @some_day() })
  moving = Server.releases.move_date(at + 1, Edit.of(march(@model.diary[at].day), march(day)))
  @check_move_preview(:one(at + 1), [at], @model.diary[at].day, day)
  @compare(:move_date, @model.move_date(who, at, day), () => _ = client.send(moving))
}

// Two releases on one day, with one of their routes' on the next, would seldom happen by chance.
fn Run.crowd_a_day(edit self, route: Int) {
  day = @model.last_day() + 1
  for (it, starts) in [(route, day), (@some_route(), day), (route, day + 1)] {
    @change_a_stop(:adjust, @model.bus(it).planner, it)
    @mark_all()
    @release_on(:release, :director, it, starts)
  }
}

// Anyone may send what the director was shown. It's mostly the day that has the most releases.
fn Run.move_day(edit self, who: Who) {
  coming = @model.diary.map(it => it.day).filter(day => day > @model.today)
  busiest = coming.max_by(day => @model.entries_on(day).size) else @model.today
  from = if @rng.below(4) == 0 { @model.today + @rng.below(4) } else { busiest }
  to = from - 3 + @rng.below(7)
  (entries, seen) = (@model.entries_on(from), helpers.seen_day(@office.director, march(from)))
  expect seen.value.numbers == if from > @model.today { entries.map(at => at + 1) } else { [] }

  @check_move_preview(:whole_day(march(from)), entries, from, to)
  (client, moving) = (@client(who), Server.release_days.move_all(seen, march(to)))
  work = if entries.size > 1 and who is :director { Work.move_busy_day } else { Work.move_day }
  @compare(work, @model.move_day(who, from, to), () => {
    moved = client.send(moving)
    expect moved == if to == from { 0 } else { entries.size }
  })
}

fn Run.hand_over(edit self, who: Who, route: Int) {
  planner = @anyone()
  @edit_route(:hand_over, who, route, Bus { ..@model.bus(route), planner })
}

// Its number keeps its digits, by which the model knows it.
fn Run.retitle(edit self, who: Who, route: Int) {
  number = "{route}{["", "A", "a"][@rng.below(3)]}"
  name = ["Hillside", "Lakeside"][@rng.below(2)]
  @edit_route(:retitle, who, route, Bus { ..@model.bus(route), number, name })
}

fn Run.edit_route(edit self, work: Work, who: Who, route: Int, bus: Bus) {
  (client, saved) = (@client(who), @office.director.send(Server.bus_routes.to_edit(@id(route))))
  edited = RouteDetails {
    ..saved,
    number: RouteNumber(bus.number),
    name: PlaceName(bus.name),
    planner_id: id_of(@client(bus.planner)),
  }

  editing = Server.bus_routes.update(@id(route), Edit.of(saved, edited))
  @compare(work, @model.edit_route(who, route, bus), () => _ = client.send(editing))
}

fn Run.rename(edit self, who: Who) {
  name = PersonName("Person {@rng.below(100)}")
  helpers.rename(@client(who), name)
  @model.names[who] = name
}

// A route that's retired is replaced, so that the district never runs out of them.
fn Run.retire(edit self, who: Who, route: Int) {
  (client, retiring) = (@client(who), Server.bus_routes.retire(@id(route)))
  is_allowed = @model.retire(who, route)
  @compare(:retire, is_allowed, () => client.send(retiring))
  if not is_allowed { return }
  (number, planner) = (@route_ids.size + 1, @anyone())
  @office.add_route(RouteNumber("{number}"), id_of(@client(planner)), "7:50, First{number}, 4")
  @route_ids.push(helpers.route_id(@office.director, "{number}"))
  @model.add_route(planner, [("First{number}", 50, 4)])
}

// A session lasts 30 days, so everyone signs in again each week.
fn Run.next_day(edit self) {
  move_clock(24h)
  @model.today += 1
  if @model.today % 7 != 0 { return }
  @office = Office {
    director: signed_in("director"),
    ann: signed_in("Ann"),
    bo: signed_in("Bo"),
    cy: signed_in("Cy"),
  }
}

fn Run.step(edit self) {
  @model.step += 1
  route = @some_route()
  (planner, director) = (@usually(@model.bus(route).planner), @usually(:director))
  match @rng.below(61) {
    0..=1 => @add(:add, planner, route)
    2..=6 => @change_a_stop(:move, planner, route)
    7 => @empty_a_route(route)
    8..=9 => @change_a_stop(:adjust, planner, route)
    10..=11 => @change_a_stop(:close, planner, route)
    12..=14 => @change_a_stop(:withdraw, planner, route)
    15..=17 => @review(:mark, planner, route)
    18..=19 => @mark_all()
    20 => @review(:take_back, planner, route)
    21..=22 => {
      // A note seldom lasts until one of the other ways of losing it comes up by chance.
      @review(:note, planner, route)
      match @rng.below(3) {
        0 => @hand_over(director, route)
        1 => for _ in 0..8 { @change_a_stop(:withdraw, :director, route) }
        else => {}
      }
    }
    23..=25 => @release(director, route)
    26..=30 => {
      @mark_all()
      @release(director, route)
    }
    31..=32 => @move_date(director)
    33 => @hand_over(director, route)
    34..=35 => for it in 1..=@route_ids.size { @retire(director, it) }
    36..=37 => @close_and_add(route)
    38..=39 => @retitle(director, route)
    40 => @rename(planner)
    41..=42 => @remind(director, planner)
    43..=49 => @next_day()
    50..=51 => @agree(planner, route)
    52 => @review(:drop_agreement, planner, route)
    53..=55 => @go_ahead(route)
    56 => @move_date(director)
    57..=58 => @move_day(director)
    59 => {
      @crowd_a_day(route)
      for _ in 0..3 { @move_day(director) }
    }
    else => {
      kill()
      start([])
    }
  }
}

// ## What's shown

fn place_of(stop: StopLabel) -> Place {
  route = stop.route.order().0
  Place { route, name: stop.name, minute: stop.time.minute, riders: stop.riders }
}

fn title_of(route: RouteLabel) -> Text { "{route.number} {route.name}" }

fn by_name(places: [Place]) -> List<Place> {
  places.sorted_by(it => (it.name[..], it.route, it.minute, it.riders))
}

fn served(edition: Edition?) -> List<Place> {
  lines = edition?.lines else panic("there's always today's")
  by_name(lines.filter(it => it.is_served()).map(it => place_of(it.stop)))
}

fn Run.places_on(self, day: Int) -> List<Place> {
  by_name(@model.first_places.keys().filter_map(stop => @model.place_on(stop, day)))
}

// Where a line says that its stop was, and where it is in this edition.
fn step_shown(line: Line) -> (Place?, Place?) {
  here = place_of(line.stop)
  match line.difference {
    :same => (here, here)
    :added => (none, here)
    :closed => (here, none)
    :adjusted(was) | :arrived(was) => (place_of(was), here)
    :left(to) => (here, place_of(to))
  }
}

// An edition marks what happens to the route's stops overnight, or by the pending changes.
fn Run.check_differences(self, route: Int, edition: Edition) {
  steps = @model.first_places.keys().map(stop => match edition.period {
    :today => (@model.place_on(stop, @model.today), @model.place_on(stop, @model.today))
    :from(starts) =>
      (@model.place_on(stop, day_of(starts) - 1), @model.place_on(stop, day_of(starts)))
    :revised => (@model.released_place(stop), @model.revised_place(stop))
  })

  check_steps(route, edition, steps)
}

fn day_of(date: Date) -> Int { date.day_number() - march(0).day_number() }

fn check_steps(route: Int, edition: Edition, steps: [(Place?, Place?)]) {
  expected = steps.filter(((was, now)) => was?.route == route or now?.route == route)
  expect edition.lines.size == expected.size
  expect Set.of(edition.lines.map(step_shown)) == Set.of(expected)
}

fn Run.check_choices(self, route: Int, sheet: Sheet) {
  expect sheet.agreement?.before == @model.agreed_day(route).map(march)
  expect (sheet.choices is not none) == @model.has_pending(route)
  choices = sheet.choices else return
  expect choices.offered.map(it => day_of(it.before)) == @model.offered_days(route)
  expect choices.clashes.flat_map(it => it.stops).sorted()
    == names_before(@model.clashing(route, @model.today + 1))
  for choice in choices.offered {
    day = day_of(choice.before) - 1
    steps = @model.first_places.keys().map(stop => {
      revision = @model.pending_for(stop)
      if revision is some(it) and it.routes().has(route) { return (it.before, it.after) }
      (@model.place_on(stop, day), @model.place_on(stop, day))
    })

    check_steps(route, choice.sheet, steps)
  }
}

fn names_before(revisions: [Revision]) -> List<Text> {
  revisions.filter_map(it => it.before?.name).sorted()
}

// On each day to come, each stop has to be on the sheet of just one route, and that's the model's.
fn Run.check_sheets(self) {
  days = List
    .filled_by(@model.last_day() - @model.today + 1, i => @model.today + i)
    .map(day => (day, @places_on(day)))
  revised = by_name(@model.first_places.keys().filter_map(stop => @model.revised_place(stop)))
  for route, bus in @model.buses {
    sheet = @planners_sheet(route)
    @check_choices(route, sheet)
    expect (sheet.status is :ready(_)) == bus.is_ready
    expect (sheet.status is :unchanged) == not @model.has_pending(route)
    expect sheet.note == bus.note and sheet.is_retired == bus.is_retired
    expect sheet.planner.name == @model.name_of(bus.planner)
    expect title_of(sheet.route) == @model.title(route)
    expect served(sheet.editions.last()) == revised.filter(it => it.route == route)
    for edition in sheet.editions { @check_differences(route, edition) }
    for (day, places) in days {
      running = sheet.editions.last_where(
        it => it.period is :today or (it.period is :from(starts) and starts <= march(day))
      )
      expect served(running) == places.filter(it => it.route == route)
      expect not bus.is_retired or served(running).is_empty()
    }
  }
}

fn Run.check_lists(self) {
  (director, today) = (@office.director, @places_on(@model.today))
  expect by_name(director.send(Server.stops.list()).filter_map(it => it.today.map(place_of)))
    == today

  running = @model.buses.keys().filter(route => not @model.bus(route).is_retired)
  expect director.send(Server.bus_routes.list()).map(it => (it.route.number, it.stops))
    == running.map(route => (@model.bus(route).number, today.count(it => it.route == route)))

  whole_board = director.send(Server.board.board())
  @check_waits(whole_board.holdups)
  for group in whole_board.groups { @check_hold(group) }
  expect director.send(Server.history.upcoming()).map(it => day_of(it.starts))
    == @model.diary.map(it => it.day).filter(day => day > @model.today).sorted()
  shown = whole_board.groups.map(group => {
    (group.routes.map(it => it.route.number), group.changes.size, group.is_ready)
  })

  expected = Set.of(routes_in(@model.pending).map(route => {
    group = @model.group_with(route)
    routes = routes_in(group)
    (routes.map(it => @model.bus(it).number), group.size, routes.all(it => @model.bus(it).is_ready))
  }))

  expect shown.sorted() == expected.keys().sorted()
}

fn Run.check_hold(self, group: Group) {
  for it in group.routes {
    expect it.agreement?.before == @model.agreed_day(it.route.order().0).map(march)
  }

  revisions = @model.group_with(group.routes[0].route.order().0)
  earliest = @model.earliest_day(revisions)
  expect group.may_start_within?.first == march(earliest)
  expect (group.hold is none) == (earliest == @model.today + 1)
  hold = group.hold else return
  expect hold.until == march(earliest)

  that_day = @model.entries().filter(at => @model.diary[at].day == earliest)
  common =
    revisions.filter(it => that_day.any(at => not @model.stops_in_common([it], at).is_empty()))
  if not common.is_empty() {
    expect hold.reason.ends_with(" also changes {words.list(names_before(common))}.")
    return
  }

  unagreed = Set.of(that_day.flat_map(at => @model.unagreed(revisions, at))).keys().sorted()
  who = unagreed.map(
    it => "{@model.name_of(@model.bus(it).planner)} (Route {@model.bus(it).number})"
  )
  expect hold.reason.starts_with("{words.list(who)} ha")
}

// Each bus has 20 seats.
fn Run.check_preview(self, route: Int, day: Int) {
  preview = @office.director.send(Server.release_preview.of_release(@id(route), march(day)))
  revisions = @model.group_with(route)
  if day < @model.earliest_day(revisions) {
    expect preview.passed == [] and preview.overfull == []
    return
  }

  expect preview.passed.map(it => it.number - 1).sorted() == @model.passed_on(revisions, day)
  expect preview.overfull.all(it => it.from >= march(day))
  for later in day..=max(day, @model.last_day()) {
    places = @model.first_places.keys().filter_map(stop => @model.early_place(stop, later))
    expected = routes_in(revisions).map(bus => {
      (bus, places.filter(it => it.route == bus).sum(it => it.riders) - 20)
    })

    warned =
      preview.overfull.filter(it => it.from <= march(later) <= (it.through else march(later)))
    expect warned.map(it => (it.route.order().0, it.seats_short)) == expected.filter(it => it.1 > 0)
  }
}

// The move is tried in a copy of the model, which then counts each bus's riders day by day.
fn Run.check_move_preview(edit self, what: Moving, entries: [Int], from: Int, to: Int) {
  var moved = copy @model
  is_allowed = match what {
    :one(_) => moved.move_date(:director, entries[0], to)
    :whole_day(_) => moved.move_day(:director, from, to)
  }

  var expected = List<(Int, Int, Int)>()
  for route in routes_in(entries.flat_map(at => @model.diary[at].revisions)) {
    for day in min(from, to)..max(from, to) {
      riders = moved.riders_on(route, day)
      if is_allowed and riders > 20 { expected.push((route, day, riders - 20)) }
    }
  }

  warned = @office.director.send(Server.release_preview.of_move(what, march(to)))
  expect expected == warned.flat_map(it => {
    (first, last) = (day_of(it.from), day_of(it.through else panic("a move has two dates")))
    List.filled_by(last - first + 1, i => (it.route.order().0, first + i, it.seats_short))
  })

  @move_warnings += warned.size
}

fn Run.check_waits(self, holdups: [Holdup]) {
  expect holdups.size == Who.all.count(who => @model.longest_wait(who) is not none)
  var last_step = 0
  for holdup in holdups {
    planner = @model.bus(holdup.routes[0].order().0).planner
    since = @model.longest_wait(planner) else panic("nothing is waiting for them")
    expect time.date(holdup.since) == march(since.day) and since.step >= last_step
    expect (holdup.reminded is not none)
      == (@model.reminded.get(planner) is some(sent) and sent.step > since.step)
    last_step = since.step
  }
}

fn titles_in(effect: EffectLabel) -> Text {
  match effect {
    :add(stop) | :close(stop) => title_of(stop.route)
    :alter(before, after) => "{title_of(before.route)} to {title_of(after.route)}"
  }
}

fn record_shown(release: ShownRelease) -> List<Text> {
  marks = release.sign_offs.map(it => "{title_of(it.route)} marked by {it.planner}")
  changes = release.changes.map(it => "{titles_in(it.effect)} changed by {it.author}")
  agreements = release.sign_offs.filter(it => it.agreed).map(it => "agreed to by {it.planner}")
  marks + changes.sorted() + agreements + ["released by {release.director}"]
}

fn Run.check_releases(self) {
  shown = @office.director.send(Server.history.list(none)).releases
  expect shown.size == min(@model.diary.size, 20)
  for release in shown {
    entry = @model.diary[release.number - 1]
    expect release.starts == march(entry.day) and record_shown(release) == entry.record
    expect release.passed.map(day_of) == entry.passed.map(at => @model.diary[at].day).sorted()
    for it in release.sign_offs {
      number = @model.bus(it.route.order().0).number
      expect it.new_number == if number == it.route.number { none } else { some(number) }
    }
  }
}

test "whatever people do, each stop is on exactly one sheet on every day" with scenarios {
  set_time_limit(5m)
  seed = each(1, 2, 3, 4)
  play(() => {
    var run = new_run(seed)

    // It goes on until each kind of work has been both allowed and refused.
    for steps in 1..=1200 {
      run.step()
      run.check_sheets()
      run.check_lists()
      run.check_releases()
      if steps >= 500 and run.untried().is_empty() { break }
    }

    expect run.untried() == [] and run.model.diary.size >= 10 and run.move_warnings > 0
  })
}
