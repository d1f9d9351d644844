// These tests break each rule in `State.rules` on purpose. The mutations never do, so nothing else
// would notice if a rule were weakened or removed.
import time { Date, TimeOfDay }
import zone
import ./district { Change, Mark, PlaceName, Release, Route, Stop }

fn stop_on(route_id: Str) -> Stop {
  Stop { route_id, name: "Corner", time: TimeOfDay.from_ms_since_midnight(0), riders: 1 }
}

fn move(from: Str, to: Str, author_id: Str) -> Change {
  effect = Effect.alter(stop_on(from), stop_on(to))
  Change { id: "{from}{to}", effect, reason: "", author_id, recorded_at: Moment.epoch() }
}

// Ann plans Route a, and Bo plans Routes b and c. Di is the director. Each route has one stop,
// whose id is the same as the route's.
fn sample() -> District {
  var district = District {}
  _ = district.record_today(zone.Zone.new_utc(), Moment.epoch())
  for id in ["ann", "bo", "di"] { district.people.insert(id, Person { name: "Someone" }) }
  for (id, planner_id) in [("a", "ann"), ("b", "bo"), ("c", "bo")] {
    district.routes.insert(id, Route { number: id, name: "Somewhere", seats: 50, planner_id })
    district.stops.insert(id, stop_on(id))
  }

  district
}

// The name of the rule that stops `user_id` from making this edit, or none if they may.
fn broken_rule(start: District, user_id: Str, make_edit: fn(edit District)) -> Text? {
  role = if user_id == "di" { Role.director } else { Role.planner }
  before = State { district: copy start }
  var after = copy before, tx = saved_state.fake_tx(user_id, Moment.epoch(), role.rank())
  make_edit(edit after.district)
  saved_state.run_rules(before, after, edit tx)
  tx.broken_rule.map(rule => "{rule.text()}")
}

test "only a director changes someone else's details" {
  rule = "only a director changes someone else's details"
  (renamed, disabled) = (Person { name: "Annie" }, Person { name: "Ann", is_active: false })
  expect broken_rule(sample(), each("ann", "di"), it => it.people.put("ann", renamed)) is none
  expect broken_rule(sample(), "bo", it => it.people.put("ann", renamed)) == rule
  expect broken_rule(sample(), "ann", it => it.people.put("ann", disabled)) == rule
}

// These tests' Tx has no accounts, so people.tests tries the senders who do have one.
test "nobody joins by an invitation from someone who's no longer an active director" {
  var start = sample()
  start.invitations.put("ann", "gone")
  expect broken_rule(start, "ann", it => it.invitations.remove("ann"))
    == "Whoever invited you is no longer a director. Ask to be invited again."
  expect broken_rule(start, "di", it => it.invitations.remove("ann")) is none
}

test "only a director adds or edits a route" {
  rule = "only a director adds or edits a route"
  (id, route) = (each("b", "new"), Route { number: "9", name: "Hill", seats: 9, planner_id: "ann" })
  expect broken_rule(sample(), "di", it => it.routes.put(id, route)) is none
  expect broken_rule(sample(), "ann", it => it.routes.put(id, route)) == rule
}

test "a route is never removed, and is only retired once it's empty" {
  rule = "a route is never removed, and is only retired once it's empty"
  var start = sample()
  retired = Route { ..start.route("a"), is_retired: true }
  expect broken_rule(start, "di", it => it.routes.put("a", retired)) == rule
  start.stops.remove("a")
  expect broken_rule(start, "di", it => it.routes.put("a", retired)) is none
  expect broken_rule(start, "di", it => it.routes.remove("a")) == rule
  start.pending.put("b", move("b", "a", "bo"))
  expect broken_rule(start, "di", it => it.routes.put("a", retired)) == rule
}

test "a route runs until its last release has started" {
  rule = "a route runs until its last release has started"
  starts = each(-1, 0, 1)
  var start = with_releases([starts])
  start.stops.remove("a")
  retired = Route { ..start.route("a"), is_retired: true }
  expect broken_rule(start, "di", it => it.routes.put("a", retired))
    == if starts > 0 { some(rule) } else { none }

  start.today.clear()
  expect broken_rule(start, "di", it => it.routes.put("a", retired)) == rule
}

test "a retired route is never edited or brought back" {
  var start = sample()
  start.stops.remove("a")
  start.routes.put("a", Route { ..start.route("a"), is_retired: true })
  edited =
    each(Route { ..start.route("a"), is_retired: false }, Route { ..start.route("a"), seats: 9 })
  expect broken_rule(start, "di", it => it.routes.put("a", edited))
    == "a retired route is never edited or brought back"
}

test "a stop on a route's sheet changes only by a release" {
  rule = "a stop on a route's sheet changes only by a release"
  expect broken_rule(sample(), "di", it => it.stops.put(each("a", "new"), stop_on("b"))) == rule
  expect broken_rule(sample(), "di", it => it.stops.put("new", stop_on("nowhere"))) == rule
  expect broken_rule(sample(), "di", it => it.stops.remove("a")) == rule
}

test "a change is recorded by a planner of one of its routes" {
  rule = "a change is recorded by a planner of one of its routes"
  planner = each("ann", "bo")
  expect broken_rule(sample(), planner, it => it.pending.put("a", move("a", "b", planner))) is none
  expect broken_rule(sample(), "ann", it => it.pending.put("b", move("b", "c", "ann"))) == rule
  expect broken_rule(sample(), "ann", it => it.pending.put("a", move("a", "b", "bo"))) == rule
}

test "only its planners or a director can take a change away" {
  rule = "only its planners or a director can take a change away"
  var start = sample()
  start.pending.put("b", move("b", "c", "bo"))
  expect broken_rule(start, each("bo", "di"), it => it.pending.remove("b")) is none
  expect broken_rule(start, "ann", it => it.pending.remove("b")) == rule
  expect broken_rule(start, "ann", it => it.pending.put("b", move("b", "a", "ann"))) == rule
}

test "an amended change gets a new id" {
  var start = sample()
  start.pending.put("a", move("a", "b", "ann"))
  amended = move("a", "c", "ann")
  expect broken_rule(start, "ann", it => it.pending.put("a", amended)) is none
  expect broken_rule(start, "ann", it => it.pending.put("a", Change { ..amended, id: "ab" }))
    == "an amended change gets a new id"
}

test "a change leads from where its stop is to a route that runs" {
  rule = "a change leads from where its stop is to a route that runs"
  expect broken_rule(sample(), "ann", it => it.pending.put("a", move("a", "z", "ann"))) == rule
  expect broken_rule(sample(), "ann", it => it.pending.put("c", move("a", "b", "ann"))) == rule
}

fn by_bo(effect: Effect) -> Change { Change { ..move("b", "c", "bo"), effect } }

test "a move isn't recorded as a closing and an addition" {
  (name, is_same) = each(
    ("Café Corner", true),
    (" CAFÉ  corner ", true),
    ("Cafe\u{301}\u{a0}\tCorner", true),
    ("CaféCorner", false),
    ("Café Corner North", false),
  )
  (closed, route_id) = (Stop { ..stop_on("b"), name: "Café Corner" }, each("b", "c"))
  added = Stop { ..stop_on(route_id), name: PlaceName(name) }
  closing = ("b", by_bo(:close(closed)))
  addition = ("new", by_bo(:add(added)))
  (first, second) = each((closing, addition), (addition, closing))
  var start = sample()
  start.stops.put("b", closed)
  start.pending.put(first.0, first.1)
  expect broken_rule(start, "bo", it => it.pending.put(second.0, second.1))
    == if is_same and route_id != "b" {
      some("a move isn't recorded as a closing and an addition")
    } else {
      none
    }

  // A pair that an earlier build saved stops no other work, and can be withdrawn.
  start.pending.put(second.0, second.1)
  expect broken_rule(start, "ann", it => it.pending.put("a", move("a", "b", "ann"))) is none
  expect broken_rule(start, "bo", it => it.pending.remove(first.0)) is none
}

fn mark_by(planner_id: Str) -> Mark { Mark { planner_id, at: Moment.epoch() } }

test "only a route's planner can mark it ready" {
  rule = "only a route's planner can mark it ready"
  expect broken_rule(sample(), "ann", it => it.marks.put("a", mark_by("ann"))) is none
  (user, signature) = (each("bo", "di"), each("ann", "bo", "di"))
  expect broken_rule(sample(), user, it => it.marks.put("a", mark_by(signature))) == rule
}

test "only its planner or a change to its sheet removes a mark" {
  rule = "only its planner or a change to its sheet removes a mark"
  var start = sample()
  start.pending.put("c", move("c", "b", "bo"))
  start.marks.put("c", mark_by("bo"))
  expect broken_rule(start, "bo", it => it.marks.remove("c")) is none
  expect broken_rule(start, each("ann", "di"), it => it.marks.remove("c")) == rule
  expect broken_rule(start, "ann", it => it.put_change("a", move("a", "c", "ann"))) is none
  expect broken_rule(start, "di", it => it.remove_change("c")) is none
  expect broken_rule(start, "di", it => it.put_route("c", Route { ..it.route("c"), seats: 9 }))
    is none

  // A change to other routes is no excuse.
  broken = broken_rule(start, "ann", it => {
    it.put_change("a", move("a", "b", "ann"))
    it.marks.remove("c")
  })

  expect broken == rule
}

test "only a route's planner writes its note" {
  rule = "only a route's planner writes its note"
  var start = sample()
  start.pending.put("c", move("c", "b", "bo"))
  start.notes.put("c", "Soon")
  (other, route_id) = (each("ann", "di"), each("b", "c"))
  expect broken_rule(start, "bo", it => it.notes.put(route_id, "Later")) is none
  expect broken_rule(start, other, it => it.notes.put(route_id, "Later")) == rule
  expect broken_rule(start, "bo", it => it.notes.remove("c")) is none
  expect broken_rule(start, other, it => it.notes.remove("c")) == rule
  expect broken_rule(start, "di", it => it.put_route("c", Route { ..it.route("c"), seats: 9 }))
    is none

  start.pending.remove("c")
  expect broken_rule(start, other, it => it.drop_needless_notes()) is none
  expect broken_rule(start, other, it => it.notes.put("c", "Later")) == rule
}

test "any change to a route clears its mark" {
  rule = "any change to a route clears its mark"
  var start = sample()
  start.marks.put(each("a", "b"), mark_by("someone"))
  expect broken_rule(start, "ann", it => it.pending.put("a", move("a", "b", "ann"))) == rule
  expect broken_rule(start, "ann", it => it.put_change("a", move("a", "b", "ann"))) is none
  start.pending.put("a", move("a", "b", "ann"))
  expect broken_rule(start, "ann", it => it.pending.remove("a")) == rule
}

test "editing a route clears its mark" {
  var start = sample()
  start.marks.put("a", mark_by("ann"))
  handed_over = Route { ..start.route("a"), planner_id: "bo" }
  expect broken_rule(start, "di", it => it.routes.put("a", handed_over))
    == "any change to a route clears its mark"
}

test "a wait from before they were saved counts from its newest change, and then stays put" {
  (monday, tuesday, today) = (Moment.epoch(), Moment.epoch() + 24h, Moment.epoch() + 48h)
  var was = sample()
  was.pending.put("a", Change { ..move("a", "b", "ann"), recorded_at: monday })
  was.pending.put("c", Change { ..move("c", "b", "bo"), recorded_at: tuesday })
  expect was.wait_began("a") == monday and was.wait_began("b") == tuesday

  var now = copy was
  if each(true, false) {
    now.remove_change("c")
  } else {
    now.put_change("b", Change { ..move("b", "a", "bo"), recorded_at: today })
  }

  now.time_waits(was, today)
  expect now.wait_began("a") == monday and now.wait_began("b") == tuesday
}

// ## Releases

// Routes a, b and c are chained by two moves, and all three are ready.
fn ready_chain() -> District {
  var district = sample()
  district.pending.put("a", move("a", "b", "ann"))
  district.pending.put("b", move("b", "c", "bo"))
  for id in ["a", "b", "c"] {
    district.marks.put(id, mark_by(district.route(id).planner_id))
  }

  district
}

// Days are counted from that of the rules' clock.
fn day(number: Int) -> Date {
  time.date(Moment.epoch()).plus_days(number) else panic("it's near")
}

fn release_of(district: District, stop_ids: [Str], route_ids: [Str], starts: Int = 5) -> Release {
  release = Release {
    starts: day(starts),
    changes: district.pending.all().to_map().filter((id, _) => stop_ids.has(id)),
    marks: district.marks.all().to_map().filter((id, _) => route_ids.has(id)),
    director_id: "di",
    at: Moment.epoch(),
  }

  Release { ..release, names: district.names_in(release) }
}

fn whole_chain(starts: Int = 5) -> Release {
  release_of(ready_chain(), ["a", "b"], ["a", "b", "c"], starts: starts)
}

test "only a director releases a group" {
  expect broken_rule(ready_chain(), "di", it => it.add_release(whole_chain())) is none
  expect broken_rule(ready_chain(), "bo", it => it.add_release(whole_chain()))
    == "only a director releases a group, or moves its date"
}

test "a group is released whole or not at all" {
  half = release_of(ready_chain(), ["a"], ["a", "b"])
  expect broken_rule(ready_chain(), "di", it => it.add_release(half))
    == "a group is released whole or not at all"
}

test "a release takes exactly one group" {
  rule = "a release takes exactly one group"
  var start = ready_chain()
  start.pending.put("a", Change { ..move("a", "b", "ann"), effect: :close(stop_on("a")) })
  for one in [release_of(start, ["a"], ["a"]), release_of(start, ["b"], ["b", "c"])] {
    expect broken_rule(start, "di", it => it.add_release(one)) is none
  }

  both = release_of(start, ["a", "b"], ["a", "b", "c"])
  expect broken_rule(start, "di", it => it.add_release(both)) == rule
  expect broken_rule(start, "di", it => it.add_release(release_of(start, [], []))) == rule

  // Nor may it bring along a route that has no changes.
  start.pending.remove("a")
  padded = release_of(start, ["b"], ["a", "b", "c"])
  expect broken_rule(start, "di", it => it.add_release(padded)) == rule
}

test "a group is released only when every route in it is ready" {
  var start = ready_chain()
  start.marks.remove("c")
  unsigned_or_forged = each(release_of(start, ["a", "b"], ["a", "b"]), whole_chain())
  expect broken_rule(start, "di", it => it.add_release(unsigned_or_forged))
    == "a group is released only when every route in it is ready"
}

test "a release carries out each of its changes as it was recorded" {
  broken = broken_rule(ready_chain(), "di", it => {
    it.add_release(whole_chain())
    if each(true, false) { it.stops.remove("a") } else { it.stops.put("a", stop_on("c")) }
  })

  expect broken == "a release carries out each of its changes as it was recorded"
}

// The rules before this one already refuse a lost stop, so it's tried by itself.
test "a stop loses its bus only by a change that closes it" {
  var was = ready_chain(), now = ready_chain()
  now.stops.remove("a")
  expect not rules.loses_only_closed_stops(was, now)
  was.pending.put("a", Change { ..move("a", "b", "ann"), effect: :close(stop_on("a")) })
  expect rules.loses_only_closed_stops(was, now)
}

fn with_releases(days: [Int]) -> District {
  var district = sample()
  for i, starts in days { district.releases.insert(i + 1, whole_chain(starts: starts)) }
  district
}

fn broken_by_moving(days: [Int], number: Int, to: Int) -> Text? {
  broken_rule(with_releases(days), "di", it => it.releases.put(number, whole_chain(starts: to)))
}

test "what has been released is never rewritten" {
  rule = "what has been released is never rewritten"
  emptied = Release { ..whole_chain(), changes: Map() }
  unnamed = Release { ..whole_chain(), names: none }
  expect broken_rule(with_releases([5]), "di", it => it.releases.put(1, each(emptied, unnamed)))
    == rule
  expect broken_rule(with_releases([5]), "di", it => it.releases.remove(1)) == rule
}

test "a release gets the next number, and names its director" {
  rule = "a release gets the next number, and names its director"
  forged = Release { ..whole_chain(), director_id: "ann" }
  expect broken_rule(ready_chain(), "di", it => it.add_release(forged)) == rule

  // The rules before this one already refuse stops that change under any other number.
  was = with_releases([5])
  var now = copy was
  number = each(0, 2, 3)
  now.releases.insert(number, whole_chain())
  expect rules.appends_releases(was, now, "di") == (number == 2)
}

test "a release keeps the names that its routes and people have as it's made" {
  rule = "a release keeps the names that its routes and people have as it's made"
  unnamed = Release { ..whole_chain(), names: none }
  expect broken_rule(ready_chain(), "di", it => it.add_release(unnamed)) == rule

  // Cy has recorded a change, but marked nothing, and Ann has done the opposite.
  var start = ready_chain()
  start.people.insert("cy", Person { name: "Someone" })
  start.pending.put("a", move("a", "b", "cy"))
  stale = release_of(start, ["a", "b"], ["a", "b", "c"])
  match each("ann", "cy", "di", "number", "name") {
    "number" => start.routes.put("c", Route { ..start.route("c"), number: "9" })
    "name" => start.routes.put("c", Route { ..start.route("c"), name: "Elsewhere" })
    id => start.people.put(id, Person { name: "Someone else" })
  }

  expect broken_rule(start, "di", it => it.add_release(stale)) == rule
}

test "two dates that move at once can't pass each other" {
  broken = broken_rule(with_releases([3, 7]), "di", it => {
    it.releases.put(1, whole_chain(starts: 6))
    it.releases.put(2, whole_chain(starts: 4))
  })

  expect broken == "a route's releases start in order"
}

test "a route's releases start in order" {
  expect broken_by_moving([3, 5, 7], 2, to: each(3, 7)) is none
  expect broken_by_moving([3, 5, 7], 2, to: each(2, 8)) == "a route's releases start in order"
}

// Release 1 moves this stop from Route b to Route c on day 7. Stop a is then ready to go from Route
// a to Route b, and these routes' marks agree to pass that release.
fn behind_a_release(stop_id: Str, agreeing: [Str]) -> District {
  var district = sample()
  district.pending.put(stop_id, move("b", "c", "bo"))
  for id in ["b", "c"] { district.marks.put(id, mark_by("bo")) }
  district.add_release(release_of(district, [stop_id], ["b", "c"], starts: 7))
  district.pending.put("a", move("a", "b", "ann"))
  for id in ["a", "b"] {
    agrees_to_pass = if agreeing.has(id) { Set.of([1]) } else { Set() }
    district.marks.put(id, Mark { ..mark_by(district.route(id).planner_id), agrees_to_pass })
  }

  district
}

fn add_second_release(edit district: District, starts: Int, passed: [Int]) {
  release = release_of(district, ["a"], ["a", "b"], starts: starts)
  district.add_release(Release { ..release, passed: Set.of(passed) })
}

test "a group goes ahead of a release only by agreement, and with no stop in common" {
  rule = "a group goes ahead of a release only by agreement, and with no stop in common"
  agreed = behind_a_release("b", ["b"])
  expect broken_rule(agreed, "di", it => add_second_release(edit it, 6, [1])) is none
  for refused in [behind_a_release("b", ["a"]), behind_a_release("a", ["a", "b"])] {
    expect broken_rule(refused, "di", it => add_second_release(edit it, 6, [1])) == rule
  }

  // It has to say just which releases it passed.
  expect broken_rule(agreed, "di", it => add_second_release(edit it, 7, [1])) == rule
  expect broken_rule(agreed, "di", it => add_second_release(edit it, 6, [1, 3])) == rule
  expect broken_rule(agreed, "di", it => add_second_release(edit it, 6, []))
    == "a route's releases start in order"
}

test "a release that went ahead stays ahead" {
  var start = behind_a_release("b", ["b"])
  add_second_release(edit start, 5, [1])
  (number, to, is_allowed) = each((2, 7, true), (2, 8, false), (1, 5, true), (1, 4, false))
  expect broken_rule(start, "di", it => _ =
      it.releases.update(number, row => { row.starts = day(to) }))
    == if is_allowed { none } else { some("a route's releases start in order") }
  expect broken_rule(start, "di", it => _ = it.releases.update(2, row => row.passed.clear()))
    == "what has been released is never rewritten"
}

test "no starting date is set or moved in the past" {
  rule = "no starting date is set or moved in the past"
  expect broken_by_moving([5], 1, to: -1) == rule and broken_by_moving([-1], 1, to: 5) == rule
}

test "a release's date stays put once it has come" {
  expect broken_by_moving([1], 1, to: 5) is none
  expect broken_by_moving([0], 1, to: 5) == "a release's date stays put once it has come"
}

test "a starting date is from tomorrow to a year ahead" {
  rule = "a starting date is from tomorrow to a year ahead"
  (allowed, refused) = (each(1, 365), each(0, 366))
  expect broken_by_moving([5], 1, to: allowed) is none
  expect broken_by_moving([5], 1, to: refused) == rule
  expect broken_rule(ready_chain(), "di", it => it.add_release(whole_chain(starts: allowed)))
    is none
  expect broken_rule(ready_chain(), "di", it => it.add_release(whole_chain(starts: refused)))
    == rule
}

test "the rules go by the district's date, which has to be recorded in the same mutation" {
  // At the rules' time, it's still day -1 in California.
  california = zone.parse_posix("PST8") else panic("that's a zone")
  var start = with_releases([0])
  _ = start.record_today(california, Moment.epoch())
  expect broken_rule(start, "di", it => it.releases.put(1, whole_chain())) is none

  _ = start.record_today(california, Moment.epoch() - 1s)
  expect broken_rule(start, "di", it => it.releases.put(1, whole_chain()))
    == "a release's date stays put once it has come"
}

// ## The audit at a start

// Stop a went to Route b on day 3 and to Route c on day 5, and is waiting to go back.
fn with_a_history() -> District {
  var district = sample()
  for (from, to, starts) in [("a", "b", 3), ("b", "c", 5)] {
    district.pending.put("a", move(from, to, "bo"))
    for id in [from, to] { district.marks.put(id, mark_by("bo")) }
    district.add_release(release_of(district, ["a"], [from, to], starts: starts))
  }

  district.pending.put("a", move("c", "a", "bo"))
  district
}

type Damage =
  | renumbered
  | out_of_order
  | overtaken
  | unsigned
  | broken_chain
  | reopened
  | lost_stop
  | stale_change
  | change_to_nowhere
  | retired_route

fn damage(edit district: District, kind: Damage) {
  var first = district.releases.get(1) else panic("there are two")
  var second = district.releases.get(2) else panic("there are two")
  match kind {
    :renumbered => district.releases.insert(4, Release { ..second, changes: Map() })
    :out_of_order => first.starts = day(6)
    :overtaken => {
      (second.starts, second.passed) = (day(2), Set.of([1]))
      second.marks["b"] = Mark { ..mark_by("bo"), agrees_to_pass: Set.of([1]) }
    }
    :unsigned => _ = first.marks.swap_remove("a")
    :broken_chain => first.changes["a"] = move("b", "a", "bo")
    :reopened => {
      first.changes["a"] = Change { ..move("a", "b", "bo"), effect: :close(stop_on("a")) }
      second.changes["a"] = Change { ..move("b", "c", "bo"), effect: :add(stop_on("c")) }
    }
    :lost_stop => {
      district.stops.remove("a")
      district.pending.remove("a")
    }
    :stale_change => district.pending.put("a", move("b", "a", "bo"))
    :change_to_nowhere => district.pending.put("a", move("c", "z", "bo"))
    :retired_route => _ = district.routes.update("b", route => { route.is_retired = true })
  }

  district.releases.put(1, first)
  district.releases.put(2, second)
}

test "a server doesn't start on rows that could leave a stop unserved" {
  var stored = with_a_history()
  stored.people.clear()  // as in the `before` of a start
  expect broken_rule(stored, "di", _ => {}) is none
  damage(edit stored, Damage.all[each(0..Damage.all.size)])
  expect broken_rule(stored, "di", _ => {}) == "each stop's changes form one chain"
}

test "a server starts on a release that went ahead only if that was agreed" {
  agreeing = each("a", "b")
  var stored = behind_a_release("b", [agreeing])
  add_second_release(edit stored, 5, [1])
  expect stored.passes_audit() == (agreeing == "b")
}
