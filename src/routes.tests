// What happens between people: calls at the same moment, and long runs of everyday work.
import calls { Edit, Seen }
import random
import tasks
import server/scenarios { TestClient, move_clock }
import ./changes { StopDetails }
import ./helpers {
  Office, group_of, line_of, march, mark_all_ready, move_stop, open_office, sheet_of, stop_at,
  summaries,
}
import ./main { play }
import ./releases
import ./reviews

fn works(call: fn() fails calls.CallError) -> Bool {
  call() catch _ { return false }
  true
}

test "of a release and a new change to its group, whichever comes first wins" with scenarios {
  simulate(only: [], () => play(() => {
    office = open_office()
    move_stop(office.ann, "Birch", from: "1", to: "2")
    mark_all_ready(office)
    releasing = Server.releases.release(Seen.of(group_of(office.bo, "1").version), march(8))
    adding = Server.changes.add_stop(stop_at(office.bo, "2", "Ivy"), "")
    (was_released, _) = tasks.all(
      () => office.director.post_call(releasing).status() == 200,
      () => office.bo.post_call(adding),
    )

    // The new stop is never released on the strength of a mark that was made without it.
    group = group_of(office.bo, "2")
    expect not group.is_ready and group.changes.size == if was_released { 1 } else { 2 }
    expect summaries(office.bo, "2").size == if was_released { 3 } else { 2 }
  }))
}

test "a mark never covers a change that was recorded at the same moment" with scenarios {
  simulate(only: [], () => play(() => {
    office = open_office()
    move_stop(office.ann, "Birch", from: "1", to: "2")
    marking = Server.reviews.mark_ready(Seen.of(sheet_of(office.bo, "2").version))
    seen = Seen.of(line_of(office.cy, "3", "Elm").version)
    moving = Server.changes.alter_stop(seen, stop_at(office.cy, "2", "Elm"), "")
    _ = tasks.all(() => office.bo.post_call(marking), () => office.cy.post_call(moving))
    expect not helpers.is_ready(office.bo, "2") and group_of(office.bo, "2").changes.size == 2
  }))
}

test "when two planners take over one stop at once, just one of them gets it" with scenarios {
  simulate(only: [], () => play(() => {
    office = open_office()
    seen = Seen.of(line_of(office.bo, "1", "Birch").version)
    to_bo = Server.changes.alter_stop(seen, stop_at(office.bo, "2", "Birch"), "")
    to_cy = Server.changes.alter_stop(seen, stop_at(office.cy, "3", "Birch"), "")
    (bos, cys) = tasks.all(() => office.bo.post_call(to_bo), () => office.cy.post_call(to_cy))
    expect (bos.status() == 200) != (cys.status() == 200)
    winner = if bos.status() == 200 { "2" } else { "3" }
    expect group_of(office.ann, "1").routes.map(it => it.route.number) == ["1", winner]
  }))
}

// ## A plain model
// It numbers routes from 1 and days as `march` does, and keeps a diary of every released move.

data Move { stop: Text, from: Int, to: Int }
data Entry { moves: List<Move>, day: Int }

data Model {
  today: Int = 1,
  pending: List<Move> = [],
  ready: Set<Int> = Set(),
  diary: List<Entry> = [],
}

const first_routes: List<(Text, Int)> = [
  ("Alder", 1), ("Beech", 1), ("Birch", 1), ("Cedar", 2), ("Dogwood", 2), ("Elm", 3), ("Fir", 3),
  ("Gum", 4), ("Hazel", 5),
]

fn Move.has(self, route: Int) -> Bool { @from == route or @to == route }

fn Move.meets(self, other: Move) -> Bool { @has(other.from) or @has(other.to) }

// Plays the diary forward to this day. A stop that left a route that it wasn't on would be lost.
fn Model.route_of(self, stop: Str, day: Int) -> Int {
  var route = first_routes.first_where(it => it.0 == stop)?.1 else panic("there's no such stop")
  for entry in @diary.sorted_by(it => it.day).filter(it => it.day <= day) {
    for move in entry.moves.filter(it => it.stop == stop) {
      if move.from != route { panic("a stop has left a route that it wasn't on") }
      route = move.to
    }
  }

  route
}

fn Model.last_day(self) -> Int { max(@today, @diary.map(it => it.day).max() else @today) }

fn Model.group_with(self, first: Move) -> List<Move> {
  var group: List<Move> = [first]
  for _ in @pending {
    group = @pending.filter(move => group.any(it => it.meets(move)))
  }

  group
}

fn Model.unmark(edit self, move: Move) { @ready.retain(route => not move.has(route)) }

// Whether entry number `at` may start on this day.
fn Model.allows(self, at: Int, moves: [Move], day: Int) -> Bool {
  for i, entry in @diary {
    if not entry.moves.any(move => moves.any(it => it.meets(move))) { continue }
    if (i < at and entry.day > day) or (i > at and entry.day < day) { return false }
  }

  day > @today
}

fn planner_of(office: Office, route: Int) -> TestClient {
  match route {
    1 | 4 => office.ann
    2 => office.bo
    else => office.cy
  }
}

fn try_move(edit model: Model, office: Office, stop: Str, to: Int) {
  from = model.route_of(stop, Int.max_value())
  if from == to { return }
  move_stop(planner_of(office, from), stop, from: "{from}", to: "{to}")
  for replaced in model.pending.filter(it => it.stop == stop) { model.unmark(replaced) }
  model.pending.retain(it => it.stop != stop)
  model.pending.push(Move { stop, from, to })
  model.unmark(Move { stop, from, to })
}

fn try_mark(edit model: Model, office: Office, route: Int) {
  is_allowed = model.pending.any(it => it.has(route))
  expect works(() => helpers.mark_ready(planner_of(office, route), "{route}")) == is_allowed
  if is_allowed { model.ready.add(route) }
}

fn try_release(edit model: Model, office: Office, route: Int, day: Int) {
  moves = model.group_with(model.pending.first_where(it => it.has(route)) else return)
  is_allowed = moves.all(it => model.ready.has(it.from) and model.ready.has(it.to))
    and model.allows(model.diary.size, moves, day)
  expect works(() => helpers.release(office.director, "{route}", march(day))) == is_allowed
  if not is_allowed { return }
  for move in moves { model.unmark(move) }
  model.pending.retain(it => not moves.has(it))
  model.diary.push(Entry { moves, day })
}

fn try_new_date(edit model: Model, office: Office, at: Int, day: Int) {
  entry = copy (model.diary.get(at) else return)
  is_allowed = entry.day > model.today and model.allows(at, entry.moves, day)
  moving = Server.releases.move_date(at + 1, Edit.of(march(entry.day), march(day)))
  expect works(() => _ = office.director.send(moving)) == is_allowed
  if is_allowed { model.diary[at].day = day }
}

// On each day to come, each stop has to be on the sheet of just one route, and that's the model's.
fn check_sheets(model: Model, office: Office) {
  for route in 1..=5 {
    sheet = sheet_of(office.director, "{route}")
    expect (sheet.status is :ready(_)) == model.ready.has(route)
    for day in model.today..=model.last_day() {
      running = sheet.editions.last_where(
        it => it.period is :today or (it.period is :from(starts) and starts <= march(day))
      )
      lines = running?.lines else panic("there's always today's")
      expect lines.filter(it => it.is_served()).map(it => it.stop.name).sorted()
        == first_routes.map(it => it.0).filter(stop => model.route_of(stop, day) == route)
    }
  }
}

test "whatever people do, each stop is on exactly one sheet on every day" with scenarios {
  set_time_limit(3m)
  var rng = random.new(each(1, 2, 3, 4))
  play(() => {
    office = open_office()
    var model = Model {}
    while model.diary.size < 10 {
      // A day near the last one is sometimes too early, and sometimes makes a tie.
      (route, day) = (1 + rng.below(5), model.last_day() - 1 + rng.below(4))
      match rng.below(24) {
        0..=4 => try_move(edit model, office, first_routes[rng.below(9)].0, route)
        5..=10 => try_mark(edit model, office, route)
        11..=13 => for each_route in 1..=5 { try_mark(edit model, office, each_route) }
        14..=19 => try_release(edit model, office, route, day)
        20..=22 => try_new_date(edit model, office, model.diary.size - 1 - rng.below(2), day)
        else => {
          move_clock(24h)
          model.today += 1
        }
      }

      check_sheets(model, office)
    }
  })
}
