// These tests break each rule in `State.rules` on purpose. The mutations never do, so nothing else
// would notice if a rule were weakened or removed.
import time { TimeOfDay }
import ./district { Change, Mark, Route, Stop }

fn stop_on(route_id: Str) -> Stop {
  Stop { route_id, name: "Corner", time: TimeOfDay.from_ms_since_midnight(0), riders: 1 }
}

fn move(from: Str, to: Str, author_id: Str) -> Change {
  effect = Effect.alter(stop_on(from), stop_on(to))
  Change { id: "{from}{to}", effect, reason: "", author_id, recorded_at: Moment.epoch() }
}

// Ann plans Route a, and Bo plans Routes b and c. Di is the director. Each route has one stop,
// whose id is the same as the route's.
fn sample() -> District {
  var district = District {}
  for id in ["ann", "bo", "di"] { district.people.insert(id, Person { name: "Someone" }) }
  for (id, planner_id) in [("a", "ann"), ("b", "bo"), ("c", "bo")] {
    district.routes.insert(id, Route { number: id, name: "Somewhere", seats: 50, planner_id })
    district.stops.insert(id, stop_on(id))
  }

  district
}

// The name of the rule that stops `user_id` from making this edit, or none if they may.
fn broken_rule(start: District, user_id: Str, make_edit: fn(edit District)) -> Text? {
  role = if user_id == "di" { Role.director } else { Role.planner }
  before = State { district: copy start }
  var after = copy before, tx = saved_state.fake_tx(user_id, Moment.epoch(), role.rank())
  make_edit(edit after.district)
  saved_state.run_rules(before, after, edit tx)
  tx.broken_rule.map(rule => "{rule.text()}")
}

test "only a director changes someone else's details" {
  rule = "only a director changes someone else's details"
  (renamed, disabled) = (Person { name: "Annie" }, Person { name: "Ann", is_active: false })
  expect broken_rule(sample(), each("ann", "di"), it => it.people.put("ann", renamed)) is none
  expect broken_rule(sample(), "bo", it => it.people.put("ann", renamed)) == rule
  expect broken_rule(sample(), "ann", it => it.people.put("ann", disabled)) == rule
}

test "only a director adds or edits a route" {
  rule = "only a director adds or edits a route"
  (id, route) = (each("b", "new"), Route { number: "9", name: "Hill", seats: 9, planner_id: "ann" })
  expect broken_rule(sample(), "di", it => it.routes.put(id, route)) is none
  expect broken_rule(sample(), "ann", it => it.routes.put(id, route)) == rule
}

test "a stop on a route's sheet changes only by a release" {
  rule = "a stop on a route's sheet changes only by a release"
  expect broken_rule(sample(), "di", it => it.stops.put(each("a", "new"), stop_on("b"))) == rule
  expect broken_rule(sample(), "di", it => it.stops.put("new", stop_on("nowhere"))) == rule
  expect broken_rule(sample(), "di", it => it.stops.remove("a")) == rule
}

test "a change is recorded by a planner of one of its routes" {
  rule = "a change is recorded by a planner of one of its routes"
  planner = each("ann", "bo")
  expect broken_rule(sample(), planner, it => it.pending.put("a", move("a", "b", planner))) is none
  expect broken_rule(sample(), "ann", it => it.pending.put("b", move("b", "c", "ann"))) == rule
  expect broken_rule(sample(), "ann", it => it.pending.put("a", move("a", "b", "bo"))) == rule
}

test "only its planners or a director can take a change away" {
  rule = "only its planners or a director can take a change away"
  var start = sample()
  start.pending.put("b", move("b", "c", "bo"))
  expect broken_rule(start, each("bo", "di"), it => it.pending.remove("b")) is none
  expect broken_rule(start, "ann", it => it.pending.remove("b")) == rule
  expect broken_rule(start, "ann", it => it.pending.put("b", move("b", "a", "ann"))) == rule
}

test "a change leads from where its stop is to a route that exists" {
  rule = "a change leads from where its stop is to a route that exists"
  expect broken_rule(sample(), "ann", it => it.pending.put("a", move("a", "z", "ann"))) == rule
  expect broken_rule(sample(), "ann", it => it.pending.put("c", move("a", "b", "ann"))) == rule
}

fn mark_by(planner_id: Str) -> Mark { Mark { planner_id, at: Moment.epoch() } }

test "only a route's planner can mark it ready" {
  rule = "only a route's planner can mark it ready"
  expect broken_rule(sample(), "ann", it => it.marks.put("a", mark_by("ann"))) is none
  (user, signature) = (each("bo", "di"), each("ann", "bo", "di"))
  expect broken_rule(sample(), user, it => it.marks.put("a", mark_by(signature))) == rule
}

test "any change to a route clears its mark" {
  rule = "any change to a route clears its mark"
  var start = sample()
  start.marks.put(each("a", "b"), mark_by("someone"))
  expect broken_rule(start, "ann", it => it.pending.put("a", move("a", "b", "ann"))) == rule
  expect broken_rule(start, "ann", it => it.put_change("a", move("a", "b", "ann"))) is none
  start.pending.put("a", move("a", "b", "ann"))
  expect broken_rule(start, "ann", it => it.pending.remove("a")) == rule
}
