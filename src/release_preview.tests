import test_tabs { css }
import server/scenarios
import ./agreements { with_cedar_released }
import ./bus_routes { RouteDetails }
import ./helpers { add_gum, agree, april, move_stop, open, open_with_birch_released }
import ./main { play }

test "the dialog lists what a date goes ahead of, and warns of an overfull bus"
    with scenarios, test_tabs {
  play(() => {
    office = open_with_birch_released()
    add_gum(office.ann)
    agree(office.ann, "1", april(5))
    tab = open(office.director, "/")
    tab.click("Release Route 1")
    tab.type("Starting date", "2027-04-04")
    expect tab.texts(css(".preview .danger")) == ["Route 1 will be 2 over its seats on Sun, Apr 4."]
    tab.type("Starting date", each("2027-04-05", "2027-03-01"))
    expect tab.count(css(".preview")) == 0

    tab.type("Starting date", "2027-03-03")
    expect tab.texts(css(".preview li")) == [
      "This goes ahead of the release of Routes 1 and 2 on Mon, Apr 5.",
      "Route 1 will be 2 over its seats from Wed, Mar 3 to Sun, Apr 4.",
    ]
    tab.click("Release group")
    expect tab.is_visible("Route 1 will change on Wednesday, March 3, 2027.")
  })
}

test "each overfull sheet of the group's routes has its own warning" with scenarios, test_tabs {
  play(() => {
    office = with_cedar_released()
    office.edit_route("1", it => RouteDetails { ..it, seats: 9 })
    office.edit_route("2", it => RouteDetails { ..it, seats: 1 })  // It isn't in the group.
    office.edit_route("3", it => RouteDetails { ..it, seats: 1 })  // It will be just full.
    move_stop(office.cy, "Elm", from: "3", to: "1")
    helpers.mark_ready(office.cy, "3")
    agree(office.ann, "1", april(5))
    tab = open(office.director, "/")
    tab.click("Release Routes 1 and 3")
    expect tab.texts(css(".preview li")) == [
      "This goes ahead of the release of Routes 1 and 2 on Mon, Apr 5.",
      "This goes ahead of the release of Route 1 on Mon, May 3.",
      "Route 1 will be 5 over its seats from Mon, Mar 8 to Sun, Apr 4.",
      "Route 1 will be 1 over its seats from Mon, Apr 5 to Sun, May 2.",
      "Route 1 will be 1 over its seats from Mon, May 3 on.",
    ]

    tab.type("Starting date", "2027-05-03")
    expect tab.texts(css(".preview li")) == ["Route 1 will be 1 over its seats from Mon, May 3 on."]
  })
}
