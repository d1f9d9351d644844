import test_tabs { css, wait }
import server/scenarios
import ./helpers { add_stop, march, mark_and_release, move_stop, open_sheet, summaries }
import ./main { play }
import ./offices { open_office }

test "a moved stop changes buses on the starting date, and not before" with scenarios, test_tabs {
  play(() => {
    office = open_office()
    move_stop(office.ann, "Birch", from: "1", to: "2")
    mark_and_release(office, "1", march(3))
    wait(38h)  // It's 11 p.m. on March 2.
    expect summaries(office.cy, "1")
      == ["Alder, Birch, Beech: 9 riders", "Alder, Birch to 2, Beech: 4 riders"]
    expect summaries(office.cy, "2")
      == ["Cedar, Dogwood: 17 riders", "Cedar, Birch from 1, Dogwood: 22 riders"]
    wait(1h)
    expect summaries(office.cy, "1") == ["Alder, Beech: 4 riders"]
    expect summaries(office.cy, "2") == ["Cedar, Birch, Dogwood: 22 riders"]
  })
}

test "two releases that start on one day make one edition" with scenarios {
  play(() => {
    office = open_office()
    for (from, to) in [("1", "2"), ("2", "4")] {
      move_stop(office.ann, "Birch", from: from, to: to)
      mark_and_release(office, to, march(8))
    }

    expect summaries(office.cy, "1")[1..] == ["Alder, Birch to 4, Beech: 4 riders"]
    expect summaries(office.cy, "2")[1..] == ["Cedar, Dogwood: 17 riders"]
    expect summaries(office.cy, "4")[1..] == ["Birch from 1, Gum: 11 riders"]
  })
}

test "a stop arrives from the route that has it the day before" with scenarios {
  play(() => {
    office = open_office()
    move_stop(office.bo, "Birch", from: "1", to: "2")
    add_stop(office.bo, "2", "Ivy")
    mark_and_release(office, "2", march(8))
    for name in ["Birch", "Ivy"] { move_stop(office.bo, name, from: "2", to: "3") }
    mark_and_release(office, "3", march(15))
    expect summaries(office.cy, "3")[1..] == ["Elm, Fir, Birch from 2, Ivy from 2: 13 riders"]
  })
}

test "each edition has a tab, and only the last can be changed" with scenarios, test_tabs {
  play(() => {
    office = open_office()
    move_stop(office.bo, "Birch", from: "1", to: "2")
    mark_and_release(office, "1", march(8))
    move_stop(office.bo, "Birch", from: "2", to: "3")
    mark_and_release(office, "2", march(15))
    tab = open_sheet(office.bo, "2")
    expect tab.is_visible("Change Cedar") and not tab.is_visible("Change Birch")

    add_stop(office.bo, "2", "Ivy")
    wait(2s)
    expect tab.texts(css("[role=tab]"))
      == ["Today", "From Mon, Mar 8", "From Mon, Mar 15", "Revised"]
    expect tab.texts(css(".stops strong")) == ["Cedar", "Dogwood", "Ivy"]
    tab.click("From Mon, Mar 8")
    expect tab.is_visible("Starts Monday, March 8, 2027") and tab.is_visible("22 riders, 20 seats")
    expect tab.texts(css(".stops .badge")) == ["From Route 1"]
    expect not tab.is_visible("Change Cedar") and not tab.is_visible("Add a stop")
    tab.click("Today")
    expect tab.texts(css(".stops strong")) == ["Cedar", "Dogwood"]
  })
}
