// Long random runs of every kind of work, by people who may do it and people who may not. After
// each step, the server's answer is compared with the plain model's, and long_run_checks.tests
// compares all that it shows.
import calls { Edit, Seen }
import random
import time { TimeOfDay }
import server/scenarios { TestClient, kill, move_clock, start }
import ./account { signed_in }
import ./agreements { AgreementVersion }
import ./bus_routes { RouteDetails }
import ./changes { StopDetails, StopVersion }
import ./date_moves
import ./district { PersonName, PlaceName, Reason, Riders, RouteNumber }
import ./helpers { Office, march }
import ./long_run_checks {
  check_change_preview, check_move_preview, check_release_preview, check_screens,
}
import ./main { play }
import ./model { Bus, Model, Place, Who, routes_in }
import ./offices { open_office }
import ./people { id_of }
import ./reminders
import ./reviews { SheetVersion }
import ./sheets { Sheet }

// What the server is asked to do. A run has to see each of these both allowed and refused.
pub type Work =
  | add
  | move
  | adjust
  | close
  | close_and_add
  | withdraw
  | mark
  | agree
  | drop_agreement
  | take_back
  | note
  | remind
  | release
  | go_ahead
  | move_date
  | move_day
  | move_busy_day
  | hand_over
  | retitle
  | retire

pub data Run {
  office: Office,
  model: Model,
  rng: random.Rng,
  route_ids: List<Text>,
  added_ids: Map<Text, Text> = Map(),   // by the model's name, for stops that may share another's
  outcomes: Set<(Work, Bool)> = Set(),  // what has been tried, and whether it was allowed
  move_warnings: Int = 0,
}

fn new_run(seed: Int) -> Run {
  office = open_office()
  var plain = Model {}
  for who, name in ["Director", "Ann", "Bo", "Cy"] { plain.names[Who.all[who]] = name }
  plain.add_route(:ann, [("Alder", 0, 3), ("Birch", 20, 5), ("Beech", 30, 1)])
  plain.add_route(:bo, [("Cedar", 5, 8), ("Dogwood", 25, 9)])
  plain.add_route(:cy, [("Elm", 10, 2), ("Fir", 15, 4)])
  plain.add_route(:ann, [("Gum", 35, 6)])
  plain.add_route(:cy, [("Hazel", 40, 7)])
  route_ids = office.director.send(Server.bus_routes.list()).map(it => it.route.id)
  Run { office, model: plain, rng: random.new(seed), route_ids }
}

fn Run.client(self, who: Who) -> TestClient {
  match who {
    :director => @office.director
    :ann => @office.ann
    :bo => @office.bo
    :cy => @office.cy
  }
}

pub fn Run.id(self, route: Int) -> Text { @route_ids[route - 1] }

fn Run.sheet(self, route: Int) -> Sheet { @office.director.send(Server.sheets.sheet(@id(route))) }

pub fn Run.planners_sheet(self, route: Int) -> Sheet {
  @client(@model.bus(route).planner).send(Server.sheets.sheet(@id(route)))
}

// A crash, or a broken rule, isn't a refusal.
fn Run.compare(edit self, work: Work, is_allowed: Bool, call: fn() fails calls.CallError) {
  @outcomes.add((work, is_allowed))
  call() catch e {
    expect not is_allowed and e.kind is :invalid | :forbidden
    return
  }

  expect is_allowed
}

fn Run.untried(self) -> List<(Work, Bool)> {
  Work.all.flat_map(work => [(work, true), (work, false)]).filter(it => not @outcomes.has(it))
}

// ## Doing the work

fn Run.anyone(edit self) -> Who { Who.all[@rng.below(Who.all.size)] }

// Mostly the right person, so that work gets done.
fn Run.usually(edit self, who: Who) -> Who {
  if @rng.below(4) == 0 { @anyone() } else { who }
}

// Mostly one that runs, since more and more of them are retired.
fn Run.some_route(edit self) -> Int {
  routes = @model.buses.keys()
  running = routes.filter(it => not @model.bus(it).is_retired)
  choices = if @rng.below(4) == 0 { routes } else { running }
  choices[@rng.below(choices.size)]
}

fn Run.details(self, place: Place) -> StopDetails {
  StopDetails {
    route_id: @id(place.route),
    name: PlaceName(place.name),
    time: TimeOfDay.of(7, place.minute, 0) else panic("that's a time"),
    riders: Riders(place.riders),
  }
}

// The stops that are on the route's revised sheet, or are leaving it.
fn Run.stops_listed(self, route: Int) -> List<Text> {
  @model.first_places.keys().filter(stop => {
    @model.released_place(stop)?.route == route or @model.revised_place(stop)?.route == route
  })
}

fn Run.seen(self, route: Int, stop: Str) -> Seen<StopVersion> {
  line = @sheet(route).working_lines.first_where(it => {
    if @added_ids.get(stop) is some(id) { return it.line.stop_id == id }
    it.line.stop.name.cut(' ').0 == stop
  })

  Seen.of(line?.version else panic("it isn't on that sheet"))
}

fn Run.add(edit self, work: Work, who: Who, route: Int, name: Text? = none) {
  stop = "New{@model.first_places.size}"
  place = Place { route, name: name else stop, minute: @rng.below(60), riders: 2 }
  (client, details) = (@client(who), @details(place))
  check_change_preview(self, route, stop, none)
  is_allowed = @model.record(who, stop, place)
  @compare(work, is_allowed, () => client.send(Server.changes.add_stop(details, "")))
  if not is_allowed { return }
  newest_id = @sheet(route).working_lines.map(it => it.line.stop_id).max()
  @added_ids[stop] = newest_id else panic("it was added")
}

fn Run.alter(edit self, work: Work, who: Who, route: Int, stop: Str, wanted: Place?) {
  (client, seen, details) = (@client(who), @seen(route, stop), wanted.map(it => @details(it)))
  check_change_preview(self, wanted?.route else route, stop, seen.value.stop_id)
  @compare(work, @model.record(who, stop, wanted), () => {
    if details is some(it) {
      client.send(Server.changes.alter_stop(seen, it, ""))
    } else {
      client.send(Server.changes.close_stop(seen, ""))
    }
  })
}

// One of the route's listed stops, and where it is on the revised sheet, or was before it closed.
fn Run.some_stop(edit self, route: Int) -> (Text, Place)? {
  stops = @stops_listed(route)
  if stops.is_empty() { return none }
  stop = stops[@rng.below(stops.size)]
  (stop, @model.revised_place(stop) else @model.released_place(stop) else panic("it's listed"))
}

fn Run.move(edit self, who: Who, route: Int) {
  (stop, place) = @some_stop(route) else return
  @alter(:move, who, route, stop, Place { ..place, route: 1 + @rng.below(@route_ids.size) })
}

fn Run.adjust(edit self, who: Who, route: Int) {
  (stop, place) = @some_stop(route) else return
  name = if @rng.below(2) == 0 { stop } else { "{stop} East" }
  adjusted = Place { ..place, name, minute: @rng.below(60), riders: @rng.below(9) }
  @alter(:adjust, who, route, stop, adjusted)
}

fn Run.close(edit self, who: Who, route: Int) {
  (stop, _) = @some_stop(route) else return
  @alter(:close, who, route, stop, none)
}

fn Run.withdraw(edit self, who: Who, route: Int) {
  (stop, _) = @some_stop(route) else return
  (client, withdrawing) = (@client(who), Server.changes.withdraw(@seen(route, stop)))
  @compare(:withdraw, @model.withdraw(who, stop), () => client.send(withdrawing))
}

// Closes a stop and adds one of its name, in either order, on its own route or on another.
fn Run.close_and_add(edit self, route: Int) {
  stop =
    @stops_listed(route).first_where(it => @model.released_place(it)?.route == route) else return
  place = @model.released_place(stop) else panic("it's on that route")
  to = if @rng.below(3) == 0 { route } else { 1 + @rng.below(@route_ids.size) }
  name = " {place.name.upper_ascii().words().list().join("  ")}"
  (closer, adder) = (@model.bus(route).planner, @model.bus(to).planner)
  if @rng.below(2) == 0 {
    @alter(:close, closer, route, stop, none)
    @add(:close_and_add, adder, to, name: name)
  } else {
    @add(:add, adder, to, name: name)
    @alter(:close_and_add, closer, route, stop, none)
  }
}

// Moves every stop off the oldest route that runs, which would seldom happen by chance.
fn Run.empty_a_route(edit self, to: Int) {
  route = @model.buses.keys().first_where(it => not @model.bus(it).is_retired) else return
  for stop in @stops_listed(route) {
    place = @model.revised_place(stop) else continue
    if place.route != route { continue }
    @alter(:move, @model.bus(route).planner, route, stop, Place { ..place, route: to })
  }
}

fn Run.seen_sheet(self, route: Int) -> Seen<SheetVersion> { Seen.of(@sheet(route).version) }

fn Run.mark(edit self, who: Who, route: Int) {
  (client, marking) = (@client(who), Server.reviews.mark_ready(@seen_sheet(route)))
  @compare(:mark, @model.mark(who, route), () => client.send(marking))
}

fn Run.take_back(edit self, who: Who, route: Int) {
  (client, taking_back) = (@client(who), Server.reviews.take_back(@seen_sheet(route)))
  @compare(:take_back, @model.take_back(who, route), () => client.send(taking_back))
}

fn Run.drop_agreement(edit self, who: Who, route: Int) {
  (client, dropping) = (@client(who), Server.reviews.drop_agreement(@seen_sheet(route)))
  @compare(:drop_agreement, @model.drop_agreement(who, route), () => client.send(dropping))
}

fn Run.write_note(edit self, who: Who, route: Int) {
  (client, note) = (@client(who), Reason("Wait {@rng.below(100)}"))
  writing = Server.reviews.set_note(@id(route), Edit.of(@sheet(route).note, note))
  @compare(:note, @model.set_note(who, route, note), () => _ = client.send(writing))
}

// A note seldom lasts until one of these ways of losing it comes up by chance.
fn Run.maybe_lose_note(edit self, who: Who, route: Int) {
  way = @rng.below(3)
  if way == 0 { @hand_over(who, route) }
  if way == 1 {
    for _ in 0..8 { @withdraw(:director, route) }
  }
}

fn Run.mark_all(edit self) {
  for route in routes_in(@model.pending) { @mark(@model.bus(route).planner, route) }
}

// Anyone may send what the route's planner was shown. The day is mostly one of its coming ones.
fn Run.agree(edit self, who: Who, route: Int) {
  sheet = @planners_sheet(route)
  seen = sheet.choices?.version else AgreementVersion { sheet: sheet.version, coming: [] }
  days = @model.coming_days(route)
  day = if @rng.below(8) == 0 or days.is_empty() {
    @some_day()
  } else {
    days[@rng.below(days.size)]
  }

  (client, agreeing) = (@client(who), Server.reviews.agree(Seen.of(seen), march(day)))
  @compare(:agree, @model.agree(who, route, day), () => client.send(agreeing))
}

// Releases some of the route's work for a few days on, and tries to start more of it before that.
fn Run.go_ahead(edit self, route: Int) {
  @mark_all()
  @release_on(:release, :director, route, @model.today + 3 + @rng.below(5))
  last = @model.coming_days(route).last() else return
  match @rng.below(4) {
    0 => @add(:add, @model.bus(route).planner, route)
    1 => @adjust(@model.bus(route).planner, route)
    else => @move(@model.bus(route).planner, route)
  }

  for it in routes_in(@model.group_with(route)) {
    @mark(@model.bus(it).planner, it)
    if @rng.below(8) > 0 { @agree(@model.bus(it).planner, it) }
  }

  check_screens(self)
  @release_on(:go_ahead, :director, route, @model.today + @rng.below(last - @model.today))
}

fn Run.remind(edit self, who: Who, planner: Who) {
  (client, reminding) = (@client(who), Server.reminders.remind(id_of(@client(planner))))
  @compare(:remind, @model.remind(who, planner), () => client.send(reminding))
}

// A day near the last one is sometimes too early, and sometimes makes a tie.
fn Run.some_day(edit self) -> Int { @model.last_day() - 1 + @rng.below(4) }

fn Run.release(edit self, who: Who, route: Int) { @release_on(:release, who, route, @some_day()) }

fn Run.release_on(edit self, work: Work, who: Who, route: Int, day: Int) {
  if not @model.has_pending(route) { return }
  check_release_preview(self, route, day)
  releasing = helpers.release_call(@office.director, @model.bus(route).number, march(day))
  client = @client(who)
  @compare(work, @model.release(who, route, day), () => _ = client.send(releasing))
}

fn Run.move_date(edit self, who: Who) {
  at = @model.diary.size - 1 - @rng.below(3)
  if at < 0 { return }
  nearby = @model.diary[at].day - 2 + @rng.below(5)
  (client, day) = (@client(who), if @rng.below(2) == 0 { nearby } else { @some_day() })
  moving = Server.date_moves.move_one(at + 1, Edit.of(march(@model.diary[at].day), march(day)))
  @move_warnings += check_move_preview(self, :one(at + 1), [at], @model.diary[at].day, day)
  @compare(:move_date, @model.move_date(who, at, day), () => _ = client.send(moving))
}

// Two releases on one day, with one of their routes' on the next, would seldom happen by chance.
fn Run.crowd_a_day(edit self, route: Int) {
  day = @model.last_day() + 1
  for (it, starts) in [(route, day), (@some_route(), day), (route, day + 1)] {
    @adjust(@model.bus(it).planner, it)
    @mark_all()
    @release_on(:release, :director, it, starts)
  }
}

// Anyone may send what the director was shown. It's mostly the day that has the most releases.
fn Run.move_day(edit self, who: Who) {
  coming = @model.diary.map(it => it.day).filter(day => day > @model.today)
  busiest = coming.max_by(day => @model.entries_on(day).size) else @model.today
  from = if @rng.below(4) == 0 { @model.today + @rng.below(4) } else { busiest }
  to = from - 3 + @rng.below(7)
  (entries, seen) = (@model.entries_on(from), helpers.seen_day(@office.director, march(from)))
  expect seen.value.numbers == if from > @model.today { entries.map(at => at + 1) } else { [] }

  @move_warnings += check_move_preview(self, :whole_day(march(from)), entries, from, to)
  (client, moving) = (@client(who), Server.date_moves.move_all(seen, march(to)))
  work = if entries.size > 1 and who is :director { Work.move_busy_day } else { Work.move_day }
  @compare(work, @model.move_day(who, from, to), () => {
    moved = client.send(moving)
    expect moved == if to == from { 0 } else { entries.size }
  })
}

fn Run.hand_over(edit self, who: Who, route: Int) {
  planner = @anyone()
  @edit_route(:hand_over, who, route, Bus { ..@model.bus(route), planner })
}

// Its number keeps its digits, by which the model knows it.
fn Run.retitle(edit self, who: Who, route: Int) {
  number = "{route}{["", "A", "a"][@rng.below(3)]}"
  name = ["Hillside", "Lakeside"][@rng.below(2)]
  @edit_route(:retitle, who, route, Bus { ..@model.bus(route), number, name })
}

fn Run.edit_route(edit self, work: Work, who: Who, route: Int, bus: Bus) {
  (client, saved) = (@client(who), @office.director.send(Server.bus_routes.to_edit(@id(route))))
  edited = RouteDetails {
    ..saved,
    number: RouteNumber(bus.number),
    name: PlaceName(bus.name),
    planner_id: id_of(@client(bus.planner)),
  }

  editing = Server.bus_routes.update(@id(route), Edit.of(saved, edited))
  @compare(work, @model.edit_route(who, route, bus), () => _ = client.send(editing))
}

fn Run.rename(edit self, who: Who) {
  name = PersonName("Person {@rng.below(100)}")
  helpers.rename(@client(who), name)
  @model.names[who] = name
}

// A route that's retired is replaced, so that the district never runs out of them.
fn Run.retire(edit self, who: Who, route: Int) {
  (client, retiring) = (@client(who), Server.bus_routes.retire(@id(route)))
  is_allowed = @model.retire(who, route)
  @compare(:retire, is_allowed, () => client.send(retiring))
  if not is_allowed { return }
  (number, planner) = (@route_ids.size + 1, @anyone())
  @office.add_route(RouteNumber("{number}"), id_of(@client(planner)), "7:50, First{number}, 4")
  @route_ids.push(helpers.route_id(@office.director, "{number}"))
  @model.add_route(planner, [("First{number}", 50, 4)])
}

// A session lasts 30 days, so everyone signs in again each week.
fn Run.next_day(edit self) {
  move_clock(24h)
  @model.today += 1
  if @model.today % 7 != 0 { return }
  @office = Office {
    director: signed_in("director"),
    ann: signed_in("Ann"),
    bo: signed_in("Bo"),
    cy: signed_in("Cy"),
  }
}

// ## Choosing a step

// A step comes up in proportion to its weight.
table Step             | weight: Int {
  add                  | 2
  move                 | 5
  empty_a_route        | 1
  adjust               | 2
  close                | 2
  close_and_add        | 2
  withdraw             | 3
  mark                 | 3
  mark_all             | 2
  take_back            | 1
  agree                | 2
  drop_agreement       | 1
  note                 | 2
  remind               | 2
  release              | 3
  mark_all_and_release | 5
  go_ahead             | 3
  move_date            | 3
  move_day             | 2
  move_crowded_day     | 1
  hand_over            | 1
  retitle              | 2
  retire               | 2
  rename               | 1
  next_day             | 7
  restart              | 1
}

fn Run.some_step(edit self) -> Step {
  lots = Step.all.flat_map(step => List.filled(step.weight, step))
  lots[@rng.below(lots.size)]
}

fn Run.step(edit self) {
  @model.step += 1
  route = @some_route()
  (planner, director) = (@usually(@model.bus(route).planner), @usually(:director))
  match @some_step() {
    :add => @add(:add, planner, route)
    :move => @move(planner, route)
    :empty_a_route => @empty_a_route(route)
    :adjust => @adjust(planner, route)
    :close => @close(planner, route)
    :close_and_add => @close_and_add(route)
    :withdraw => @withdraw(planner, route)
    :mark => @mark(planner, route)
    :mark_all => @mark_all()
    :take_back => @take_back(planner, route)
    :agree => @agree(planner, route)
    :drop_agreement => @drop_agreement(planner, route)
    :note => {
      @write_note(planner, route)
      @maybe_lose_note(director, route)
    }
    :remind => @remind(director, planner)
    :release => @release(director, route)
    :mark_all_and_release => {
      @mark_all()
      @release(director, route)
    }
    :go_ahead => @go_ahead(route)
    :move_date => @move_date(director)
    :move_day => @move_day(director)
    :move_crowded_day => {
      @crowd_a_day(route)
      for _ in 0..3 { @move_day(director) }
    }
    :hand_over => @hand_over(director, route)
    :retitle => @retitle(director, route)
    :retire => for it in 1..=@route_ids.size { @retire(director, it) }
    :rename => @rename(planner)
    :next_day => @next_day()
    :restart => {
      kill()
      start([])
    }
  }
}

test "whatever people do, each stop is on exactly one sheet on every day" with scenarios {
  set_time_limit(5m)
  seed = each(1, 2, 3, 4)
  play(() => {
    var run = new_run(seed)

    // It goes on until each kind of work has been both allowed and refused.
    for steps in 1..=1200 {
      run.step()
      check_screens(run)
      if steps >= 500 and run.untried().is_empty() { break }
    }

    expect run.untried() == [] and run.model.diary.size >= 10 and run.move_warnings > 0
  })
}
