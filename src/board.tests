import test_tabs { css, wait }
import time
import server/scenarios { TestClient, move_clock }
import ./account { signed_in }
import ./bus_routes { RouteDetails }
import ./district { RouteNumber }
import ./helpers {
  Office, add_stop, alter, close, mark_ready, move_stop, open, open_sheet, stop_at, withdraw,
}
import ./main { play }
import ./offices { open_office, open_two_routes, open_with_birch_released }
import ./people { id_of }
import ./reminders

test "the board starts empty" with scenarios, test_tabs {
  play(() => {
    expect open(signed_in("director"), "/").is_visible("Invite planners")
    tab = open(open_office().director, "/")
    expect tab.is_visible("Nothing is waiting to be released") and not tab.is_visible("Waiting on")
  })
}

test "a change joins two groups, and withdrawing it parts them" with scenarios, test_tabs {
  play(() => {
    Office { director, ann, bo, cy } = open_office()
    move_stop(ann, "Birch", from: "1", to: "2")
    move_stop(cy, "Gum", from: "4", to: "3")
    add_stop(cy, "5", "Ivy")
    tab = open(director, "/")
    expect tab.texts(css(".group h2")) == ["Routes 1 and 2", "Routes 3 and 4", "Route 5"]

    move_stop(bo, "Cedar", from: "2", to: "4")
    wait(2s)
    expect tab.texts(css(".group h2")) == ["Routes 1, 2, 3, and 4", "Route 5"]
    expect tab.is_visible("4 changes in 2 groups, 0 ready to release")

    withdraw(ann, "4", "Cedar")
    wait(2s)
    expect tab.texts(css(".group h2")) == ["Routes 1 and 2", "Routes 3 and 4", "Route 5"]
  })
}

test "the board says who is holding up each group, and since when" with scenarios, test_tabs {
  play(() => {
    Office { director, ann, bo, cy } = open_office()
    move_stop(cy, "Elm", from: "3", to: "5")
    wait(2h)
    move_stop(ann, "Birch", from: "1", to: "2")
    wait(1h)
    add_stop(ann, "4", "Ivy")
    mark_ready(bo, "2")
    tab = open(director, "/")
    expect tab.texts(css(".verdict")) == [
      "1 of 2 ready · waiting on Ann",
      "0 of 2 ready · waiting on Cy",
      "0 of 1 ready · waiting on Ann",
    ]
    expect tab.texts(css(".tile.is-ready .route-number")) == ["2"]
    expect tab.texts(css(".holdups .person-name")) == ["Cy", "Ann"]
    expect tab.texts(css(".holdups .route-number")) == ["3", "5", "1", "4"]
    expect tab.texts(css(".holdups small")) == [
      "Holds up 1 group",
      "Waiting since Mar 1, 2027 · 3 hours ago",
      "Holds up 2 groups",
      "Waiting since Mar 1, 2027 · 1 hour ago",
    ]
  })
}

// Each planner who is waited on, with their routes, the day that their wait began, and whether a
// reminder is shown.
fn waits(client: TestClient) -> List<Text> {
  client.send(Server.board.board()).holdups.map(it => {
    numbers = it.routes.map(route => route.number).join(" and ")
    reminder = if it.reminded is none { "" } else { ", reminded" }
    "{it.planner.name}: {numbers} since {time.date(it.since)}{reminder}"
  })
}

test "a wait begins when a mark is cleared, and again only for a new planner" with scenarios {
  play(() => {
    office = open_two_routes()
    Office { director, ann, bo, .. } = office
    for stop in ["Alder", "Birch"] { move_stop(ann, stop, from: "1", to: "2") }
    director.send(Server.reminders.remind(id_of(bo)))
    expect waits(director) == ["Ann: 1 since 2027-03-01", "Bo: 2 since 2027-03-01, reminded"]
    mark_ready(bo, "2")

    move_clock(9 * 24h)
    withdraw(ann, "1", "Birch")
    expect waits(director) == ["Ann: 1 since 2027-03-01", "Bo: 2 since 2027-03-10"]

    move_clock(2 * 24h)
    move_stop(ann, "Cedar", from: "1", to: "2")
    expect waits(director) == ["Ann: 1 since 2027-03-01", "Bo: 2 since 2027-03-10"]

    move_clock(24h)
    office.edit_route("1", it => RouteDetails { ..it, planner_id: id_of(bo) })
    expect waits(director) == ["Bo: 1 and 2 since 2027-03-10"]
  })
}

test "the board gives a sheet's whole wait, and the sheet its latest change"
    with scenarios, test_tabs {
  play(() => {
    office = open_two_routes()
    move_stop(office.ann, "Birch", from: "1", to: "2")
    mark_ready(office.ann, "1")
    move_clock(3 * 24h)
    move_stop(office.bo, "Birch", from: "1", to: "2")  // an amendment of its only change
    mark_ready(office.ann, "1")
    move_clock(2h)
    expect open(office.director, "/").is_visible("Waiting since Mar 1, 2027 · 3 days ago")
    expect open_sheet(office.bo, "2")
      .is_visible("This sheet has 1 pending change, the latest from 2 hours ago.")
  })
}

test "groups that wait for you come first, and then ready ones" with scenarios, test_tabs {
  play(() => {
    Office { ann, bo, cy, .. } = open_office()
    add_stop(ann, "1", "Ivy")
    add_stop(bo, "2", "Juniper")
    add_stop(cy, "3", "Larch")
    mark_ready(bo, "2")
    tab = open(cy, "/")
    expect tab.texts(css(".group h2")) == ["Route 3", "Route 2", "Route 1"]
    expect tab.texts(css(".verdict"))[..2] == ["0 of 1 ready · waiting on you", "Ready to release"]
    expect tab.is_visible("3 changes in 3 groups, 1 ready to release")
  })
}

test "each change is put in words, and drawn between its routes" with scenarios, test_tabs {
  play(() => {
    Office { director, ann, bo, .. } = open_office()
    move_stop(ann, "Birch", from: "1", to: "3")
    move_stop(bo, "Fir", from: "3", to: "2")
    add_stop(bo, "2", "Ivy")
    close(bo, "2", "Cedar")
    alter(ann, "1", "Alder", stop_at(ann, "1", "Aspen"))
    tab = open(director, "/")
    expect tab.texts(css(".sentence")) == [
      "Birch moves from Route 1 to Route 3",
      "Fir moves from Route 3 to Route 2",
      "Ivy is added to Route 2 at 8:00 AM",
      "Cedar closes on Route 2",
      "Aspen is adjusted on Route 1 7:00 AM → 8:00 AM 3 → 2 riders was “Alder”",
    ]

    drawn: List<List<Text>> = [
      ["leaves-right", "crosses", "arrives-right"],
      ["clear", "arrives-left", "leaves-left"],
      ["clear", "adds", "clear"],
      ["clear", "closes", "clear"],
      ["adjusts", "clear", "clear"],
    ]
    for row, shapes in drawn {
      for lane, shape in shapes {
        cell = css(".change-map li:nth-child({row + 1}) .lane:nth-child({lane + 1})")
        expect (tab.attribute(cell, "class") else "").contains(shape)
      }
    }
  })
}

test "a group of more than ten routes has its changes in words, and no diagram"
    with scenarios, test_tabs {
  play(() => {
    office = open_with_birch_released()
    for n in 4..=14 {
      office.add_route(RouteNumber("{n}"), id_of(office.cy), "7:00, Stop {n}, 1")
    }

    for n in 4..=12 { move_stop(office.cy, "Stop {n}", from: "{n}", to: "{n + 1}") }
    sentences = List.filled_by(10, i => "Stop {i + 4} moves from Route {i + 4} to Route {i + 5}")
    tab = open(office.director, "/")
    expect tab.texts(css(".group h2")) == ["Routes 4, 5, 6, 7, 8, 9, 10, 11, 12, and 13"]
    expect tab.count(css(".change-map .lane")) == 9 * 10
    expect tab.texts(css(".sentence")) == sentences[..9]

    move_stop(office.cy, "Stop 13", from: "13", to: "14")
    wait(2s)
    expect tab.count(css(".group")) == 1 and tab.count(css(".change-map .lanes")) == 0
    expect tab.texts(css(".sentence")) == sentences
  })
}

test "a sheet names the rest of its group, and any bus that would be overfull"
    with scenarios, test_tabs {
  play(() => {
    Office { ann, bo, cy, .. } = open_office()
    move_stop(ann, "Birch", from: "1", to: "2")
    move_stop(cy, "Fir", from: "3", to: "2")
    move_stop(cy, "Elm", from: "3", to: "2")
    move_stop(ann, "Gum", from: "4", to: "2")
    move_stop(bo, "Dogwood", from: "2", to: "4")
    add_stop(cy, "5", "Ivy")
    tab = open_sheet(ann, "1")
    expect tab.texts(css(".tile .route-number")) == ["2", "3", "4"]
    expect tab.texts(css(".overfull")) == ["5 riders without a seat"]  // 17 + 5 + 4 + 2 + 6 - 9
    expect not open_sheet(cy, "5").is_visible("Changes together with")
  })
}
