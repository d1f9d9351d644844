import test_tabs { css }
import server/scenarios { anonymous }
import ./helpers { open, open_sheet, route_id }
import ./main { play }
import ./offices { open_office }
import ./people { id_of }

test "a sheet lists its stops by time, and adds up their riders" with scenarios, test_tabs {
  play(() => {
    tab = open_sheet(open_office().bo, "1")
    expect tab.texts(css(".stops strong")) == ["Alder", "Birch", "Beech"]
    expect tab.texts(css(".stops .time")) == ["7:00 AM", "7:20 AM", "7:30 AM"]
    expect tab.texts(css(".stops .riders")) == ["3 riders", "5 riders", "1 rider"]
    expect tab.is_visible("9 riders, 20 seats") and tab.texts(css("main .person-name")) == ["Ann"]
  })
}

test "a pasted line that can't be read is named, and then mended" with scenarios, test_tabs {
  play(() => {
    office = open_office()
    tab = open(office.director, "/routes")
    tab.click("Add a route")
    tab.type("Number", "6")
    tab.type("Name", "Lakeside")
    tab.type("Seats", "10")
    tab.type("Planner", id_of(office.bo))
    expect tab.has_text(css("dialog"), "A time without AM or PM is on the 24-hour clock")
    tab.type(css("textarea"), "7:00, Ivy, 5\n7:10 Juniper 6")
    tab.click("Add route")
    expect tab.has_text(css("dialog"), "Line 2 needs a time, a name and a number of riders")
    tab.type(css("textarea"), "7:00, Ivy, 5\n7:10, Juniper, 6")
    tab.click("Add route")
    expect tab.texts(css(".stops strong")) == ["Ivy", "Juniper"]
    expect tab.is_visible("11 riders, 10 seats") and tab.is_visible("1 over")
  })
}

test "a visitor can't read a sheet, and a wrong address says so" with scenarios, test_tabs {
  play(() => {
    ann = open_office().ann
    expect anonymous().send(Server.sheets.sheet(route_id(ann, "1"))) fails e
      and e.kind is :signed_out
    expect open(ann, "/routes/nowhere").is_visible("There's no such route.")
  })
}
