// The district that most scenes start from, and the calls that they make in it.
import test_tabs { BrowserTab }
import server/scenarios { TestClient }
import ./account { signed_in }
import ./bus_routes { RouteDetails }
import ./district { RouteNumber }
import ./people { invited }

pub data Office { director: TestClient, ann: TestClient, bo: TestClient, cy: TestClient }

// Ann plans Routes 1 and 4, Bo plans Route 2, and Cy plans Routes 3 and 5. Each bus has 20 seats.
pub fn open_office() -> Office {
  ((ann, ann_id), (bo, bo_id), (cy, cy_id)) = (invited("Ann"), invited("Bo"), invited("Cy"))
  office = Office { director: signed_in("director"), ann, bo, cy }
  office.add_route("1", ann_id, "7:20, Birch, 5\n7:00, Alder, 3\n7:30, Beech, 1")
  office.add_route("2", bo_id, "7:05, Cedar, 8\n7:25, Dogwood, 9")
  office.add_route("3", cy_id, "7:10, Elm, 2\n7:15, Fir, 4")
  office.add_route("4", ann_id, "7:35, Gum, 6")
  office.add_route("5", cy_id, "7:40, Hazel, 7")
  office
}

pub fn Office.add_route(self, number: RouteNumber, planner_id: Str, stops: Str) {
  details = RouteDetails { number, name: "Hillside", seats: 20, planner_id }
  _ = @director.send(Server.bus_routes.add(details, stops))
}

pub fn route_id(client: TestClient, number: Str) -> Text {
  listed = client.send(Server.bus_routes.list()).first_where(it => it.route.number == number)
  listed?.route.id else panic("there's no such route")
}

// Each person has a browser of their own, so that they don't share a session.
pub fn open_sheet(client: TestClient, number: Str) -> BrowserTab {
  open(client, "/routes/{route_id(client, number)}")
}

pub fn open(client: TestClient, address: Str) -> BrowserTab {
  client.open_tab(address, browser: client.send(Server.account.me()).name)
}
