// These tests break each rule in `State.rules` on purpose. The mutations never do, so nothing else
// would notice if a rule were weakened or removed.

// Ann plans Route a, and Bo plans Routes b and c. Di is the director.
fn sample() -> District {
  var district = District {}
  for id in ["ann", "bo", "di"] { district.people.insert(id, Person { name: "Someone" }) }
  for (id, planner_id) in [("a", "ann"), ("b", "bo"), ("c", "bo")] {
    district.routes.insert(id, Route { number: id, name: "Somewhere", seats: 50, planner_id })
  }

  district
}

// The name of the rule that stops `user_id` from making this edit, or none if they may.
fn broken_rule(start: District, user_id: Str, make_edit: fn(edit District)) -> Text? {
  role = if user_id == "di" { Role.director } else { Role.planner }
  before = State { district: copy start }
  var after = copy before, tx = saved_state.fake_tx(user_id, Moment.epoch(), role.rank())
  make_edit(edit after.district)
  saved_state.run_rules(before, after, edit tx)
  tx.broken_rule.map(rule => "{rule.text()}")
}

test "only a director changes someone else's details" {
  rule = "only a director changes someone else's details"
  (renamed, disabled) = (Person { name: "Annie" }, Person { name: "Ann", is_active: false })
  expect broken_rule(sample(), each("ann", "di"), it => it.people.put("ann", renamed)) is none
  expect broken_rule(sample(), "bo", it => it.people.put("ann", renamed)) == rule
  expect broken_rule(sample(), "ann", it => it.people.put("ann", disabled)) == rule
}

test "only a director adds or edits a route" {
  rule = "only a director adds or edits a route"
  (id, route) = (each("b", "new"), Route { number: "9", name: "Hill", seats: 9, planner_id: "ann" })
  expect broken_rule(sample(), "di", it => it.routes.put(id, route)) is none
  expect broken_rule(sample(), "ann", it => it.routes.put(id, route)) == rule
}
