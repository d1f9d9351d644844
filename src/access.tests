import calls { Edit, Seen }
import time { TimeOfDay }
import server/access_test { Customer }
import server/scenarios { TestClient, anonymous }
import server/two_worlds
import ./account { signed_in }
import ./agreements { AgreementVersion }
import ./bus_routes { RouteDetails }
import ./changes { StopDetails, StopVersion }
import ./date_moves { DayVersion }
import ./helpers { march }
import ./main { play }
import ./people { invited }
import ./release_preview { PreviewVersion }
import ./releases { GroupVersion }
import ./reminders
import ./reviews { RouteVersion, SheetVersion }

// Everyone who is signed in shares the district, so this looks for an export that lets in a
// visitor or someone who has left, or that lets a planner do a director's job. It finds each export
// by itself.
test "each export refuses those whom it isn't for" with scenarios {
  set_time_limit(5m)
  access_test.run(play, set_up_users, [:shared("/*")])
}

// This plays a scene twice, changing only a secret, and fails if any export then sends an outsider
// something different.
test "only a director can tell what someone's email address is" with scenarios {
  set_time_limit(5m)
  two_worlds.run(play, worlds => {
    (director, (bo, bo_id)) = (signed_in("director"), invited("bo"))
    route = RouteDetails { number: "1", name: "Hillside", seats: 20, planner_id: bo_id }
    _ = director.send(Server.bus_routes.add(route, ""))
    _ = worlds.secretly_either(
      owner: director,
      outsiders: [bo, anonymous()],
      () => director.post_call(Server.people.invite("Ann", "ann@example.com", :planner)),
      () => director.post_call(Server.people.invite("Ann", "amy@example.com", :planner)),
    )
    for outsider in [bo, anonymous()] { try_writes(outsider) }

    // An agreement gets no further than its first check unless a release is coming.
    helpers.mark_ready(bo, "1")
    helpers.release(director, "1", march(8))
    helpers.add_stop(bo, "1", "Birch")
    helpers.agree(bo, "1", march(8))
  })
}

test "neither a visitor nor someone who has left can tell where a stop is" with scenarios {
  set_time_limit(5m)
  two_worlds.run(play, worlds => {
    (director, (ann, ann_id), (leaver, leaver_id)) =
      (signed_in("director"), invited("ann"), invited("bo"))
    director.send(Server.people.set_disabled(leaver_id, true))
    route = RouteDetails { number: "1", name: "Hillside", seats: 20, planner_id: ann_id }
    _ = worlds.secretly_either(
      owner: ann,
      outsiders: [leaver, anonymous()],
      () => director.post_call(Server.bus_routes.add(route, "7:00, Alder, 3")),
      () => director.post_call(Server.bus_routes.add(route, "7:10, Birch, 4")),
    )
    for outsider in [leaver, anonymous()] { try_writes(outsider) }
  })
}

// `two_worlds` can't make up the arguments of these writes, so each outsider sends them itself.
fn try_writes(outsider: TestClient) {
  director = signed_in("director")
  route_id = director.send(Server.bus_routes.list()).first()?.route.id else "none"
  planner_id = director.send(Server.bus_routes.planners())[0].id
  route = RouteDetails { number: "1", name: "Hillside", seats: 20, planner_id }
  stop = StopDetails {
    route_id,
    name: "Alder",
    time: TimeOfDay.from_ms_since_midnight(0),
    riders: 3,
  }

  stop_version = StopVersion { stop_id: "none", released: none, change_id: none }
  route_version = RouteVersion { id: route_id, number: "1", name: "Hillside", seats: 20 }
  sheet_version = SheetVersion { route: route_version, change_ids: [] }
  agreement_version = AgreementVersion { sheet: sheet_version, coming: [] }
  group_version = GroupVersion { route_id, routes: [route_version], change_ids: [] }
  preview = Seen.of(PreviewVersion {})
  day_version = DayVersion { starts: march(8), numbers: [1] }

  _ = outsider.post_call(Server.bus_routes.add(route, ""))
  _ = outsider.post_call(Server.bus_routes.update(route_id, Edit.of(route, route)))
  _ = outsider.post_call(Server.changes.add_stop(stop, ""))
  _ = outsider.post_call(Server.changes.alter_stop(Seen.of(stop_version), stop, ""))
  _ = outsider.post_call(Server.reviews.mark_ready(Seen.of(sheet_version)))
  _ = outsider.post_call(Server.reviews.agree(Seen.of(agreement_version), march(8)))
  _ = outsider.post_call(Server.reviews.drop_agreement(Seen.of(sheet_version)))
  _ = outsider.post_call(Server.reviews.take_back(Seen.of(sheet_version)))
  _ = outsider.post_call(Server.reviews.set_note(route_id, Edit.of("", "Soon")))
  _ = outsider.post_call(Server.releases.release(Seen.of(group_version), preview, march(8)))
  _ = outsider.post_call(Server.date_moves.move_one(1, Edit.of(march(8), march(9))))
  _ = outsider.post_call(Server.date_moves.move_all(Seen.of(day_version), march(9)))
  _ = outsider.post_call(Server.reminders.remind(planner_id))
}

// What's open is listed after `except`, so that an export that's added later is refused too.
const only_for_directors = """
  /_calls/* except /_calls/account/* /_calls/reset/* /_calls/session /_calls/sign_out
  /_calls/board/* /_calls/bus_routes/list /_calls/changes/* /_calls/reviews/* /_calls/sheets/*
  /_calls/history/* /_calls/preview/* /_calls/stops/*
  """

const only_for_the_signed_in =
  "/_calls/* except /_calls/account/sign_in /_calls/reset/* /_calls/session /_calls/sign_out"

// This is called for each of two names, on one server.
fn set_up_users(name: Str) -> Customer {
  director = signed_in("director")
  ((planner, _), (leaver, leaver_id)) = (invited(name), invited("left-{name}", :director))
  director.send(Server.people.set_disabled(leaver_id, true))
  director.send(Server.people.invite("Invitee", "invitee-{name}@example.com", :planner))
  Customer {
    people: [copy planner],
    staff: [director],
    staff_only: ["/_calls/people/*"],
    refused: [(planner, only_for_directors), (leaver, only_for_the_signed_in)],
  }
}
