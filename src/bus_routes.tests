import test_tabs { css, wait }
import server/scenarios
import ./account { signed_in }
import ./helpers {
  add_stop, is_ready, march, mark_and_release, mark_ready, move_stop, open, open_sheet, route_id,
}
import ./main { play, play_in }
import ./offices { open_office }
import ./people { id_of, invited }

fn route_for(planner_id: Str, number: RouteNumber) -> RouteDetails {
  RouteDetails { number, name: "Hillside", seats: 50, planner_id }
}

test "a director adds routes, which are listed by number" with scenarios, test_tabs {
  play(() => {
    ((ann, ann_id), tab) = (invited("Ann"), signed_in("director").open_tab("/routes"))
    for number in ["10", "9B", "9A"] {
      tab.click("Add a route")
      tab.type("Number", number)
      tab.type("Name", "Hillside")
      tab.type("Planner", ann_id)
      tab.click("Add route")
      tab.visit("/routes")
    }

    anns_tab = ann.open_tab("/routes", browser: "ann")
    expect anns_tab.texts(css("tbody .route-number")) == ["9A", "9B", "10"]
    expect not anns_tab.is_visible("Add a route")
    expect ann.send(Server.bus_routes.add(route_for(ann_id, "1"), "")) fails e
      and e.kind is :forbidden
  })
}

test "a route needs a number of its own, and a planner who can sign in" with scenarios {
  play(() => {
    ((_, ann_id), director) = (invited("Ann"), signed_in("director"))
    _ = director.send(Server.bus_routes.add(route_for(ann_id, "7a"), ""))
    expect director.send(Server.bus_routes.add(route_for(ann_id, "7A"), "")) fails e
      and e.message == "There's already a Route 7A."

    director.send(Server.people.set_disabled(ann_id, true))
    expect director.send(Server.bus_routes.add(route_for(each(ann_id, "nobody"), "8"), "")) fails e
      and e.message == "Choose a planner who can sign in."
  })
}

test "a route is added only if each pasted line can be read" with scenarios {
  unreadable = each("7:05:30, Elm, 4", "7:05, Elm, 4, 12")
  play(() => {
    director = signed_in("director")
    route = route_for(id_of(director), "1")
    lines = "7:05:00 AM, Elm, 4\n14:45:00, Oak, 2\n7:10, Elm St, Apt 4, 12"
    expect director.send(Server.bus_routes.add(route, "{lines}\n{unreadable}")) fails e
      and e.message.starts_with("Line 4 needs")
    expect director.send(Server.bus_routes.list()).is_empty()

    _ = director.send(Server.bus_routes.add(route, lines))
    expect helpers.summary(director, "1") == "Elm, Elm St, Apt 4, Oak: 18 riders"
  })
}

test "a route's new planner has to mark it ready themselves" with scenarios, test_tabs {
  play(() => {
    office = open_office()
    add_stop(office.ann, "1", "Ivy")
    mark_ready(office.ann, "1")
    expect not open_sheet(office.ann, "1").is_visible("Edit route")
    tab = open_sheet(office.director, "1")
    tab.click("Edit route")
    tab.click("Save")
    expect is_ready(office.bo, "1")  // Nothing was changed.

    tab.click("Edit route")
    tab.type("Planner", id_of(office.bo))
    tab.click("Save")
    expect tab.texts(css(".review h2")) == ["Waiting for Bo"]
    expect mark_ready(office.ann, "1") fails e and e.kind is :forbidden
    mark_ready(office.bo, "1")
  })
}

test "a route is retired only once its last stop has gone to another" with scenarios, test_tabs {
  play(() => {
    office = open_office()
    id = route_id(office.ann, "4")
    retiring = Server.bus_routes.retire(id)
    move_stop(office.ann, "Gum", from: "4", to: "1")
    expect office.director.send(retiring) fails e and e.message.contains("still has stops")
    mark_and_release(office, "4", march(2))
    expect office.director.send(retiring) fails e and e.message.contains("has to keep running")

    wait(24h)
    tab = open_sheet(office.director, "4")
    tab.click("Edit route")
    tab.click("Retire…")
    tab.click("Retire")
    expect tab.texts(css("tbody .route-number")) == ["1", "2", "3", "5"]
    expect helpers.move_stop_to_id(office.ann, helpers.line_of(office.ann, "1", "Gum"), id) fails e
      and e.message == "Choose a route that's still running."
    office.add_route("4", id_of(office.bo), "")  // Its number is free again.
  })
}

test "a route runs until midnight in the district, and then can't be brought back" with scenarios {
  play_in("PST8", () => {
    office = open_office()
    id = route_id(office.ann, "4")
    move_stop(office.ann, "Gum", from: "4", to: "1")
    mark_and_release(office, "4", march(2))
    scenarios.move_clock(22h)  // It's March 2 in UTC, and 11 p.m. on March 1 in the district.
    expect office.director.send(Server.bus_routes.retire(id)) fails e
      and e.message == "Route 4 has to keep running until its last release starts."

    scenarios.move_clock(1h)
    office.director.send(Server.bus_routes.retire(id))
    details = office.director.send(Server.bus_routes.to_edit(id))
    editing = Server.bus_routes.update(id, Edit.of(details, RouteDetails { ..details, seats: 9 }))
    expect office.director.send(editing) fails e and e.message == "Route 4 has been retired."
  })
}

test "the list has today's figures, and where each revised sheet stands" with scenarios, test_tabs {
  play(() => {
    office = open_office()
    move_stop(office.ann, "Birch", from: "1", to: "2")
    mark_and_release(office, "1", march(8))
    move_stop(office.ann, "Gum", from: "4", to: "5")
    mark_ready(office.ann, "4")
    tab = open(office.ann, "/routes")
    expect tab.texts(css("tbody .status")) == ["Ready", "Waiting"]
    tab.click("Only mine")
    expect tab.texts(css("tbody .route-number")) == ["1", "4"]
    expect tab.texts(css("tbody .load")) == ["9 riders, 20 seats", "6 riders, 20 seats"]
    expect office.ann.send(Server.bus_routes.list()).map(it => it.stops) == [3, 2, 2, 1, 1]
    expect tab.texts(css("tbody td:nth-child(4)")) == ["3", "1"]
  })
}
