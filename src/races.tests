// Races between people, whose calls arrive at the same moment.
import calls { Edit, Seen }
import tasks
import server/scenarios { Reply, TestClient, anonymous }
import ./account { signed_in }
import ./board
import ./bus_routes { RouteDetails }
import ./changes
import ./date_moves
import ./district { RouteNumber }
import ./helpers {
  close_call, dates, group_of, line_of, march, mark_all_ready, move_stop, release_call, sheet_of,
  stop_at, summaries,
}
import ./history
import ./main { play }
import ./offices { open_office }
import ./people { id_of, invited, send_invitation }
import ./reset
import ./reviews

// The first call has a head start of `lead`. In the few orders that a simulation has time for, the
// same call would otherwise always win.
fn race<A: Owned, B: Owned>(lead: Duration, first: fn() -> A, second: fn() -> B) -> (A, B) {
  tasks.all(
    () => {
      if lead < 0ms { _ = tasks.sleep(-lead) }
      first()
    },
    () => {
      if lead > 0ms { _ = tasks.sleep(lead) }
      second()
    },
  )
}

test "of a release and a new change to its group, whichever comes first wins" with scenarios {
  lead = each(-50ms, 0ms, 50ms)
  simulate(only: [], () => play(() => {
    office = open_office()
    move_stop(office.ann, "Birch", from: "1", to: "2")
    mark_all_ready(office)
    releasing = release_call(office.director, "1", march(8))
    adding = Server.changes.add_stop(stop_at(office.bo, "2", "Ivy"), "")
    (was_released, _) = race(
      lead,
      () => office.director.post_call(releasing).status() == 200,
      () => office.bo.post_call(adding),
    )

    // The new stop is never released on the strength of a mark that was made without it.
    group = group_of(office.bo, "2")
    expect not group.is_ready and group.changes.size == if was_released { 1 } else { 2 }
    expect summaries(office.bo, "2").size == if was_released { 3 } else { 2 }
  }))
}

test "a mark never covers a change that was recorded at the same moment" with scenarios {
  lead = each(-50ms, 0ms, 50ms)
  simulate(only: [], () => play(() => {
    office = open_office()
    move_stop(office.ann, "Birch", from: "1", to: "2")
    marking = Server.reviews.mark_ready(Seen.of(sheet_of(office.bo, "2").version))
    seen = Seen.of(line_of(office.cy, "3", "Elm").version)
    moving = Server.changes.alter_stop(seen, stop_at(office.cy, "2", "Elm"), "")
    _ = race(lead, () => office.bo.post_call(marking), () => office.cy.post_call(moving))
    expect not helpers.is_ready(office.bo, "2") and group_of(office.bo, "2").changes.size == 2
  }))
}

test "when two planners take over one stop at once, just one of them gets it" with scenarios {
  lead = each(-50ms, 0ms, 50ms)
  simulate(only: [], () => play(() => {
    office = open_office()
    seen = Seen.of(line_of(office.bo, "1", "Birch").version)
    to_bo = Server.changes.alter_stop(seen, stop_at(office.bo, "2", "Birch"), "")
    to_cy = Server.changes.alter_stop(seen, stop_at(office.cy, "3", "Birch"), "")
    (bos, cys) = race(lead, () => office.bo.post_call(to_bo), () => office.cy.post_call(to_cy))
    expect (bos.status() == 200) != (cys.status() == 200)
    winner = if bos.status() == 200 { "2" } else { "3" }
    expect group_of(office.ann, "1").routes.map(it => it.route.number) == ["1", winner]
  }))
}

// The director plans both routes, which is quicker to set up. Route 2 has no stops.
fn small_office() -> TestClient {
  director = signed_in("director")
  for (number, stops) in [("1", "7:00, Alder, 3"), ("2", "")] {
    details = RouteDetails {
      number: RouteNumber(number),
      name: "Hillside",
      seats: 20,
      planner_id: id_of(director),
    }

    _ = director.send(Server.bus_routes.add(details, stops))
  }

  director
}

test "a mark that's taken back stops a release, or its planner hears that it's too late"
    with scenarios {
  lead = each(-50ms, 0ms, 50ms)
  simulate(only: [], () => play(() => {
    client = small_office()
    move_stop(client, "Alder", from: "1", to: "2")
    for number in ["1", "2"] { helpers.mark_ready(client, number) }
    releasing = release_call(client, "1", march(8))
    taking_back = Server.reviews.take_back(Seen.of(sheet_of(client, "2").version))
    (was_released, was_taken_back) = race(
      lead,
      () => is_done(client.post_call(releasing)),
      () => is_done(client.post_call(taking_back)),
    )

    expect was_released != was_taken_back
    expect client.send(Server.history.upcoming()).size == if was_released { 1 } else { 0 }
  }))
}

// Release 1 adds a stop to Route 1 on March 15, and another is ready to be added.
fn behind_a_release() -> TestClient {
  client = small_office()
  helpers.add_stop(client, "1", "Birch")
  helpers.mark_ready(client, "1")
  helpers.release(client, "1", march(15))
  helpers.add_stop(client, "1", "Gum")
  helpers.mark_ready(client, "1")
  client
}

test "an agreement that's dropped stops an early start, or its planner hears that it's too late"
    with scenarios {
  lead = each(-50ms, 0ms, 50ms)
  simulate(only: [], () => play(() => {
    client = behind_a_release()
    helpers.agree(client, "1", march(15))
    releasing = release_call(client, "1", march(8))
    dropping = Server.reviews.drop_agreement(Seen.of(sheet_of(client, "1").version))
    (was_released, was_dropped) = race(
      lead,
      () => is_done(client.post_call(releasing)),
      () => is_done(client.post_call(dropping)),
    )

    expect was_released != was_dropped
    expect client.send(Server.history.upcoming()).size == if was_released { 2 } else { 1 }
  }))
}

test "an agreement follows a date that moves at the same moment, or is refused" with scenarios {
  lead = each(-50ms, 0ms, 50ms)
  simulate(only: [], () => play(() => {
    client = behind_a_release()
    agreeing = Server.reviews.agree(Seen.of(helpers.choices_of(client, "1").version), march(15))
    moving = Server.date_moves.move_one(1, Edit.of(march(15), march(10)))
    (has_agreed, was_moved) =
      race(lead, () => is_done(client.post_call(agreeing)), () => is_done(client.post_call(moving)))

    sheet = sheet_of(client, "1")
    expect was_moved and sheet.status is :ready(_)
    expect sheet.agreement?.before == if has_agreed { some(march(10)) } else { none }
  }))
}

test "a group never goes ahead of a release that's moved past it at the same moment"
    with scenarios {
  lead = each(-50ms, 0ms, 50ms)
  simulate(only: [], () => play(() => {
    client = behind_a_release()
    helpers.agree(client, "1", march(15))
    releasing = release_call(client, "1", march(22))
    moving = Server.date_moves.move_one(1, Edit.of(march(15), march(29)))
    (was_released, was_moved) = race(
      lead,
      () => is_done(client.post_call(releasing)),
      () => is_done(client.post_call(moving)),
    )

    expect was_released != was_moved
    expect dates(client) == if was_moved { [march(29)] } else { [march(15), march(22)] }
  }))
}

// Releases 1 and 2 start on March 15, and a third is ready.
fn with_a_busy_day() -> TestClient {
  client = behind_a_release()
  helpers.release(client, "1", march(15))
  helpers.add_stop(client, "2", "Ivy")
  helpers.mark_ready(client, "2")
  client
}

test "a release that's made as its day moves is never moved with it" with scenarios {
  lead = each(-50ms, 0ms, 50ms)
  simulate(only: [], () => play(() => {
    client = with_a_busy_day()
    moving = Server.date_moves.move_all(helpers.seen_day(client, march(15)), march(22))
    releasing = release_call(client, "2", march(15))
    (was_moved, was_released) = race(
      lead,
      () => is_done(client.post_call(moving)),
      () => is_done(client.post_call(releasing)),
    )

    day = if was_moved { march(22) } else { march(15) }
    expect was_released and dates(client) == [day, day, march(15)]
  }))
}

test "when a day and one of its releases are moved at once, just one move is made" with scenarios {
  lead = each(-50ms, 0ms, 50ms)
  simulate(only: [], () => play(() => {
    client = with_a_busy_day()
    all = Server.date_moves.move_all(helpers.seen_day(client, march(15)), march(22))
    one = Server.date_moves.move_one(1, Edit.of(march(15), march(8)))
    (moved_all, moved_one) =
      race(lead, () => is_done(client.post_call(all)), () => is_done(client.post_call(one)))

    expect moved_all != moved_one
    expect dates(client) == if moved_all { [march(22), march(22)] } else { [march(8), march(15)] }
  }))
}

test "a stop is never sent to a route that's being retired" with scenarios {
  lead = each(-50ms, 0ms, 50ms)
  simulate(only: [], () => play(() => {
    client = small_office()
    seen = Seen.of(line_of(client, "1", "Alder").version)
    moving = Server.changes.alter_stop(seen, stop_at(client, "2", "Alder"), "")
    retiring = Server.bus_routes.retire(helpers.route_id(client, "2"))
    (was_moved, was_retired) =
      race(lead, () => is_done(client.post_call(moving)), () => is_done(client.post_call(retiring)))

    expect was_moved != was_retired
    expect client.send(Server.board.board()).groups.size == if was_moved { 1 } else { 0 }
    expect client.send(Server.bus_routes.list()).size == if was_retired { 1 } else { 2 }
  }))
}

test "of a closing and an addition of one name at once, just one is recorded" with scenarios {
  lead = each(-50ms, 0ms, 50ms)
  simulate(only: [], () => play(() => {
    client = small_office()
    closing = close_call(client, "1", "Alder")
    adding = Server.changes.add_stop(stop_at(client, "2", "Alder"), "")
    (was_closed, was_added) =
      race(lead, () => is_done(client.post_call(closing)), () => is_done(client.post_call(adding)))

    expect was_closed != was_added
    expect client.send(Server.board.board()).groups.size == 1
  }))
}

test "an invitee either joins before their director is disabled, or is disabled too"
    with scenarios {
  lead = each(-50ms, 0ms, 50ms)
  simulate(only: [], () => play(() => {
    (first, (di, di_id)) = (signed_in("director"), invited("Di", :director))
    joining = Server.reset.set_password(send_invitation(di, "Eve"), "a-password")
    disabling = Server.people.set_disabled(di_id, true)
    (has_joined, is_out) = race(
      lead,
      () => is_done(anonymous().post_call(joining)),
      () => is_done(first.post_call(disabling)),
    )

    eve = first.send(Server.people.list()).first_where(it => it.name == "Eve")
    expect is_out and eve?.is_invited == not has_joined and eve?.is_disabled == not has_joined
  }))
}

test "an invitation that's sent as its director is ousted is refused, or disabled" with scenarios {
  (lead, is_demoted) = (each(-50ms, 0ms, 50ms), each(false, true))
  simulate(only: [], () => play(() => {
    (first, (di, di_id)) = (signed_in("director"), invited("Di", :director))
    inviting = Server.people.invite("Eve", "eve@example.com", :director)
    ousting = if is_demoted {
      Server.people.set_role(di_id, :planner)
    } else {
      Server.people.set_disabled(di_id, true)
    }

    (was_invited, is_out) =
      race(lead, () => is_done(di.post_call(inviting)), () => is_done(first.post_call(ousting)))

    eve = first.send(Server.people.list()).first_where(it => it.name == "Eve")
    expect is_out and eve?.is_disabled == if was_invited { some(true) } else { none }
  }))
}

// A crash, or a broken rule, isn't a refusal.
fn is_done(reply: Reply) -> Bool {
  expect reply.status() < 500
  reply.status() < 300
}
