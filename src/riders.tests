// A planner's dialog, the board and the director's dialogs have to agree about a bus's load.
import test_tabs { css, wait }
import server/scenarios
import ./bus_routes { RouteDetails }
import ./helpers {
  Office, agree, april, choose_move, close, march, open, open_release_dialog, open_sheet,
  preview_lines,
}
import ./main { play }
import ./offices { open_with_birch_released }

test "a planner's dialog, the board and the release dialog count the same riders"
    with scenarios, test_tabs {
  play(() => {
    Office { director, ann, .. } = open_with_birch_released()
    anns = open_sheet(ann, "1")
    anns.click("Change Alder")
    anns.click("Adjust time, name or riders…")
    anns.type("Riders", "9")
    expect anns.is_visible("The bus will have 11 riders for 10 seats.")
    anns.click("Record change")

    agree(ann, "1", april(5))
    tab = open_release_dialog(director, "Route 1")
    expect tab.texts(css(".overfull")) == ["1 rider without a seat"]
    expect tab.value("Starting date") == "2027-03-08"
    expect tab.texts(css(".preview .danger")) == [
      "Route 1 will be 5 over its seats from Mon, Mar 8 to Sun, Apr 4.",
      "Route 1 will be 1 over its seats from Mon, Apr 5 on.",
    ]

    close(ann, "1", "Cedar")
    agree(ann, "1", april(5))
    wait(2s)
    expect tab.count(css(".overfull")) == 0
    expect tab.texts(css(".preview .danger"))
      == ["Route 1 will be 3 over its seats from Mon, Mar 8 to Sun, Apr 4."]
  })
}

test "moving a date counts a moved stop's riders on the route that would have it"
    with scenarios, test_tabs {
  play(() => {
    office = open_with_birch_released()
    office.edit_route("1", it => RouteDetails { ..it, seats: 8 })
    office.edit_route("2", it => RouteDetails { ..it, seats: 7 })
    tab = open(office.director, "/releases")
    choose_move(tab, 1, april(6))
    expect preview_lines(tab) == [
      "Route 1 will be 1 over its seats on Mon, Apr 5.",
      "Route 2 will be 1 over its seats on Mon, Apr 5.",
    ]

    choose_move(tab, 1, march(29))
    expect preview_lines(tab)
      == ["Route 2 will be 5 over its seats from Mon, Mar 29 to Sun, Apr 4."]
  })
}
