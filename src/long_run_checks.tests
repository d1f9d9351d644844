// Compares what the server shows with the plain model, for long_runs.tests.
import time { Date }
import server/scenarios
import ./board { Group, Holdup }
import ./bus_routes
import ./date_moves { Moving }
import ./editions { Edition, Line }
import ./helpers { march }
import ./history { ShownRelease }
import ./labels { EffectLabel, RouteLabel, StopLabel }
import ./long_runs { Run }
import ./model { Place, Revision, Who, routes_in }
import ./preview
import ./release_preview
import ./sheets { Sheet }
import ./stops
import ./words

pub fn check_screens(run: Run) {
  check_sheets(run)
  check_lists(run)
  check_releases(run)
}

fn place_of(stop: StopLabel) -> Place {
  route = stop.route.order().0
  Place { route, name: stop.name, minute: stop.time.minute, riders: stop.riders }
}

fn title_of(route: RouteLabel) -> Text { "{route.number} {route.name}" }

fn by_name(places: [Place]) -> List<Place> {
  places.sorted_by(it => (it.name[..], it.route, it.minute, it.riders))
}

fn served(edition: Edition?) -> List<Place> {
  lines = edition?.lines else panic("there's always today's")
  by_name(lines.filter(it => it.is_served()).map(it => place_of(it.stop)))
}

fn places_on(run: Run, day: Int) -> List<Place> {
  by_name(run.model.first_places.keys().filter_map(stop => run.model.place_on(stop, day)))
}

// Where a line says that its stop was, and where it is in this edition.
fn step_shown(line: Line) -> (Place?, Place?) {
  here = place_of(line.stop)
  match line.difference {
    :same => (here, here)
    :added => (none, here)
    :closed => (here, none)
    :adjusted(was) | :arrived(was) => (place_of(was), here)
    :left(to) => (here, place_of(to))
  }
}

// An edition marks what happens to the route's stops overnight, or by the pending changes.
fn check_differences(run: Run, route: Int, edition: Edition) {
  steps = run.model.first_places.keys().map(stop => match edition.period {
    :today => (run.model.place_on(stop, run.model.today), run.model.place_on(stop, run.model.today))
    :from(starts) =>
      (run.model.place_on(stop, day_of(starts) - 1), run.model.place_on(stop, day_of(starts)))
    :revised => (run.model.released_place(stop), run.model.revised_place(stop))
  })

  check_steps(route, edition, steps)
}

fn day_of(date: Date) -> Int { date.day_number() - march(0).day_number() }

fn check_steps(route: Int, edition: Edition, steps: [(Place?, Place?)]) {
  expected = steps.filter(((was, now)) => was?.route == route or now?.route == route)
  expect edition.lines.size == expected.size
  expect Set.of(edition.lines.map(step_shown)) == Set.of(expected)
}

fn check_choices(run: Run, route: Int, sheet: Sheet) {
  expect sheet.agreement?.before == run.model.agreed_day(route).map(march)
  expect (sheet.choices is not none) == run.model.has_pending(route)
  choices = sheet.choices else return
  expect choices.offered.map(it => day_of(it.before)) == run.model.offered_days(route)
  expect choices.clashes.flat_map(it => it.stops).sorted()
    == names_before(run.model.clashing(route, run.model.today + 1))
  for choice in choices.offered {
    day = day_of(choice.before) - 1
    steps = run.model.first_places.keys().map(stop => {
      revision = run.model.pending_for(stop)
      if revision is some(it) and it.routes().has(route) { return (it.before, it.after) }
      (run.model.place_on(stop, day), run.model.place_on(stop, day))
    })

    check_steps(route, choice.sheet, steps)
  }
}

fn names_before(revisions: [Revision]) -> List<Text> {
  revisions.filter_map(it => it.before?.name).sorted()
}

// On each day to come, each stop has to be on the sheet of just one route, and that's the model's.
fn check_sheets(run: Run) {
  days = List
    .filled_by(run.model.last_day() - run.model.today + 1, i => run.model.today + i)
    .map(day => (day, places_on(run, day)))
  revised = by_name(run.model.first_places.keys().filter_map(stop => run.model.revised_place(stop)))
  for route, bus in run.model.buses {
    sheet = run.planners_sheet(route)
    check_choices(run, route, sheet)
    expect (sheet.status is :ready(_)) == bus.is_ready
    expect (sheet.status is :unchanged) == not run.model.has_pending(route)
    expect sheet.note == bus.note and sheet.is_retired == bus.is_retired
    expect sheet.planner.name == run.model.name_of(bus.planner)
    expect title_of(sheet.route) == run.model.title(route)
    expect served(sheet.editions.last()) == revised.filter(it => it.route == route)
    for edition in sheet.editions { check_differences(run, route, edition) }
    for (day, places) in days {
      running = sheet.editions.last_where(
        it => it.period is :today or (it.period is :from(starts) and starts <= march(day))
      )
      expect served(running) == places.filter(it => it.route == route)
      expect not bus.is_retired or served(running).is_empty()
    }
  }
}

fn check_lists(run: Run) {
  (director, today) = (run.office.director, places_on(run, run.model.today))
  expect by_name(director.send(Server.stops.list()).filter_map(it => it.today.map(place_of)))
    == today

  running = run.model.buses.keys().filter(route => not run.model.bus(route).is_retired)
  expect director.send(Server.bus_routes.list()).map(it => (it.route.number, it.stops))
    == running.map(route => (run.model.bus(route).number, today.count(it => it.route == route)))

  whole_board = director.send(Server.board.board())
  check_waits(run, whole_board.holdups)
  for group in whole_board.groups {
    check_hold(run, group)
    check_seats(run, group)
  }

  expect director.send(Server.history.upcoming()).map(it => day_of(it.starts))
    == run.model.diary.map(it => it.day).filter(day => day > run.model.today).sorted()
  shown = whole_board.groups.map(group => {
    (group.routes.map(it => it.route.number), group.changes.size, group.is_ready)
  })

  expected = Set.of(routes_in(run.model.pending).map(route => {
    group = run.model.group_with(route)
    routes = routes_in(group)
    (
      routes.map(it => run.model.bus(it).number),
      group.size,
      routes.all(it => run.model.bus(it).is_ready),
    )
  }))

  expect shown.sorted() == expected.keys().sorted()
}

fn check_hold(run: Run, group: Group) {
  for it in group.routes {
    expect it.agreement?.before == run.model.agreed_day(it.route.order().0).map(march)
  }

  revisions = run.model.group_with(group.routes[0].route.order().0)
  earliest = run.model.earliest_day(revisions)
  expect group.may_start_within?.first == march(earliest)
  expect (group.hold is none) == (earliest == run.model.today + 1)
  hold = group.hold else return
  expect hold.until == march(earliest)

  that_day = run.model.entries().filter(at => run.model.diary[at].day == earliest)
  common =
    revisions.filter(it => that_day.any(at => not run.model.stops_in_common([it], at).is_empty()))
  if not common.is_empty() {
    expect hold.reason.ends_with(" also changes {words.list(names_before(common))}.")
    return
  }

  unagreed = Set.of(that_day.flat_map(at => run.model.unagreed(revisions, at))).keys().sorted()
  who = unagreed.map(
    it => "{run.model.name_of(run.model.bus(it).planner)} (Route {run.model.bus(it).number})"
  )
  expect hold.reason.starts_with("{words.list(who)} ha")
}

fn check_seats(run: Run, group: Group) {
  for it in group.routes {
    route = it.route.order().0
    riders = run.model.revised_riders(route).values().sum()
    expect it.seats_short == max(0, riders - run.model.bus(route).seats)
  }
}

// What a planner is told before they put this stop on the route. A new stop has no id yet.
pub fn check_change_preview(run: Run, route: Int, stop: Str, stop_id: Text?) {
  preview = run.office.director.send(Server.preview.of_change(stop_id, run.id(route)))
  others = run.model.revised_riders(route).filter((other, _) => other != stop)
  expect preview.other_riders == others.values().sum()
  expect preview.seats == run.model.bus(route).seats
}

pub fn check_release_preview(run: Run, route: Int, day: Int) {
  preview = run.office.director.send(Server.release_preview.of_release(run.id(route), march(day)))
  revisions = run.model.group_with(route)
  if day < run.model.earliest_day(revisions) {
    expect preview.passed == [] and preview.version.overfull == []
    return
  }

  expect preview.passed.map(it => it.number - 1).sorted() == run.model.passed_on(revisions, day)
  expect preview.version.overfull.all(it => it.from >= march(day))
  for later in day..=max(day, run.model.last_day()) {
    places = run.model.first_places.keys().filter_map(stop => run.model.early_place(stop, later))
    expected = routes_in(revisions).map(bus => {
      (bus, places.filter(it => it.route == bus).sum(it => it.riders) - run.model.bus(bus).seats)
    })

    warned = preview.version.overfull.filter(
      it => it.from <= march(later) <= (it.through else march(later))
    )
    expect warned.map(it => (it.route.order().0, it.seats_short)) == expected.filter(it => it.1 > 0)
  }
}

// The move is tried in a copy of the model, which then counts each bus's riders day by day.
// Returns how many warnings there were.
pub fn check_move_preview(run: Run, what: Moving, entries: [Int], from: Int, to: Int) -> Int {
  var moved = copy run.model
  is_allowed = match what {
    :one(_) => moved.move_date(:director, entries[0], to)
    :whole_day(_) => moved.move_day(:director, from, to)
  }

  var expected = List<(Int, Int, Int)>()
  for route in routes_in(entries.flat_map(at => run.model.diary[at].revisions)) {
    for day in min(from, to)..max(from, to) {
      seats_short = moved.riders_on(route, day) - moved.bus(route).seats
      if is_allowed and seats_short > 0 { expected.push((route, day, seats_short)) }
    }
  }

  warned = run.office.director.send(Server.date_moves.warnings(what, march(to)))
  expect expected == warned.flat_map(it => {
    (first, last) = (day_of(it.from), day_of(it.through else panic("a move has two dates")))
    List.filled_by(last - first + 1, i => (it.route.order().0, first + i, it.seats_short))
  })

  warned.size
}

fn check_waits(run: Run, holdups: [Holdup]) {
  expect holdups.size == Who.all.count(who => run.model.longest_wait(who) is not none)
  var last_step = 0
  for holdup in holdups {
    planner = run.model.bus(holdup.routes[0].order().0).planner
    since = run.model.longest_wait(planner) else panic("nothing is waiting for them")
    expect time.date(holdup.since) == march(since.day) and since.step >= last_step
    expect (holdup.reminded is not none)
      == (run.model.reminded.get(planner) is some(sent) and sent.step > since.step)
    last_step = since.step
  }
}

fn titles_in(effect: EffectLabel) -> Text {
  match effect {
    :add(stop) | :close(stop) => title_of(stop.route)
    :alter(before, after) => "{title_of(before.route)} to {title_of(after.route)}"
  }
}

fn record_shown(release: ShownRelease) -> List<Text> {
  marks = release.sign_offs.map(it => "{title_of(it.route)} marked by {it.planner}")
  changes = release.changes.map(it => "{titles_in(it.effect)} changed by {it.author}")
  agreements = release.sign_offs.filter(it => it.agreed).map(it => "agreed to by {it.planner}")
  marks + changes.sorted() + agreements + ["released by {release.director}"]
}

fn check_releases(run: Run) {
  shown = run.office.director.send(Server.history.list(none)).releases
  expect shown.size == min(run.model.diary.size, 20)
  for release in shown {
    entry = run.model.diary[release.number - 1]
    expect release.starts == march(entry.day) and record_shown(release) == entry.record
    expect release.passed.map(day_of) == entry.passed.map(at => run.model.diary[at].day).sorted()
    for it in release.sign_offs {
      number = run.model.bus(it.route.order().0).number
      expect it.new_number == if number == it.route.number { none } else { some(number) }
    }
  }
}
