import test_tabs { css }
import server/scenarios
import ./account { signed_in }
import ./main { play }
import ./people { invited }

fn route_for(planner_id: Str, number: RouteNumber) -> RouteDetails {
  RouteDetails { number, name: "Hillside", seats: 50, planner_id }
}

test "a director adds routes, which are listed by number" with scenarios, test_tabs {
  play(() => {
    ((ann, ann_id), tab) = (invited("Ann"), signed_in("director").open_tab("/routes"))
    for number in ["10", "9B", "9A"] {
      tab.click("Add a route")
      tab.type("Number", number)
      tab.type("Name", "Hillside")
      tab.type("Planner", ann_id)
      tab.click("Add route")
      tab.visit("/routes")
    }

    anns_tab = ann.open_tab("/routes", browser: "ann")
    expect anns_tab.texts(css("tbody .route-number")) == ["9A", "9B", "10"]
    expect not anns_tab.is_visible("Add a route")
    expect ann.send(Server.bus_routes.add(route_for(ann_id, "1"), "")) fails e
      and e.kind is :forbidden
  })
}

test "a route needs a number of its own, and a planner who can sign in" with scenarios {
  play(() => {
    ((_, ann_id), director) = (invited("Ann"), signed_in("director"))
    _ = director.send(Server.bus_routes.add(route_for(ann_id, "7a"), ""))
    expect director.send(Server.bus_routes.add(route_for(ann_id, "7A"), "")) fails e
      and e.message == "There's already a Route 7A."

    director.send(Server.people.set_disabled(ann_id, true))
    expect director.send(Server.bus_routes.add(route_for(each(ann_id, "nobody"), "8"), "")) fails e
      and e.message == "Choose a planner who can sign in."
  })
}
