import test_tabs { css }
import server/scenarios
import ./helpers { add_stop, mark_all_ready, move_stop, open_sheet, route_id }
import ./main { play }
import ./offices { open_office }

test "a planner sees which groups a move joins, and whose marks it clears"
    with scenarios, test_tabs {
  play(() => {
    office = open_office()
    move_stop(office.ann, "Alder", from: "1", to: "4")
    move_stop(office.bo, "Elm", from: "3", to: "2")
    mark_all_ready(office)
    tab = open_sheet(office.ann, "1")
    tab.click("Change Birch")
    tab.click("Move to another route…")
    tab.type("To route", route_id(office.ann, "2"))
    expect tab.texts(css(".preview li")) == [
      "Routes 1, 2, 3, and 4 will have to be released together.",
      "Routes 1 and 2 will have to be marked ready again.",
      "The bus will have 24 riders for 20 seats.",
    ]

    tab.type("Riders", "1")
    expect tab.is_visible("The bus will have 20 riders for 20 seats.")
    expect tab.count(css(".preview .danger")) == 0
    tab.type("Riders", "")
    expect tab.count(css(".preview li")) == 2 and tab.value("Riders") == ""
  })
}

test "an amendment's preview leaves out the change that it replaces" with scenarios, test_tabs {
  play(() => {
    office = open_office()
    move_stop(office.ann, "Birch", from: "1", to: "2")
    add_stop(office.cy, "5", "Ivy")
    mark_all_ready(office)
    tab = open_sheet(office.ann, "1")
    tab.click("Change Birch")
    tab.click("Amend this change…")
    expect tab.is_visible("The bus will have 22 riders for 20 seats.")
    tab.type("To route", route_id(office.ann, "5"))
    expect tab.texts(css(".preview li")) == [
      "Routes 1 and 5 will have to be released together.",
      "Routes 1, 2, and 5 will have to be marked ready again.",
      "The bus will have 14 riders for 20 seats.",
    ]
  })
}
