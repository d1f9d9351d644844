// The dialog that moves a release's date, or that of all its day's releases.
import test_tabs { BrowserTab, css, wait }
import time { Date }
import zone
import server/scenarios { TestClient, move_clock }
import ./account { signed_in }
import ./bus_routes { RouteDetails }
import ./calendar
import ./changes { StopDetails }
import ./district { RouteNumber, Seats }
import ./helpers {
  Office, add_stop, agree, april, choose_move, close, dates, march, mark_and_release, mark_ready,
  move_date, move_day, open, open_move_dialog, open_sheet, preview_lines, release, retime, sheet_of,
  stop_at,
}
import ./history
import ./main { play }
import ./offices { add_gum, open_term, open_with_birch_released, release_fir, three_on }
import ./people { id_of, invited }
import ./sheets { Sheet }

// ## A whole day

const all_three = "Move all 3 releases that start on Mon, Apr 5"

// The dialog of Elm's release, with all three chosen and April 19 picked.
fn about_to_move(director: TestClient) -> BrowserTab {
  tab = open(director, "/releases")
  choose_move(tab, 2, april(19), is_whole_day: true)
  tab
}

fn listed(tab: BrowserTab) -> List<Text> { tab.texts(css("dialog li")) }

test "the dialog offers a day's releases, lists them and moves them" with scenarios, test_tabs {
  play(() => {
    office = open_term()
    tab = open(office.director, "/releases")
    open_move_dialog(tab, 2)
    expect not tab.is_checked(all_three) and listed(tab) == []
    tab.click(all_three)
    expect listed(tab) == ["Routes 1 and 2", "Route 3", "Route 1"]
    tab.type("Starting date", "2027-04-19")
    tab.set_network(each(:ok, :lost_reply(1)))
    tab.click("Save date")
    wait(3s)
    expect tab.is_visible("3 releases moved to Monday, April 19, 2027.")
    expect tab.count(css("dialog")) == 0

    tab.click("Board")
    expect tab.texts(css(".upcoming strong"))
      == ["Mon, Apr 12", "Mon, Apr 19", "Mon, Apr 19", "Mon, Apr 19"]
    expect tab.texts(css(".upcoming .route-number")) == ["4", "1", "2", "3", "1"]
    expect open_sheet(office.ann, "1").texts(css("[role=tab]")) == ["Today", "From Mon, Apr 19"]
  })
}

test "the choice starts switched off each time that the dialog opens" with scenarios, test_tabs {
  play(() => {
    tab = about_to_move(open_term().director)
    if each(false, true) { tab.reload() } else { tab.click("Cancel") }
    if tab.count(css("dialog")) == 0 { open_move_dialog(tab, 2) }
    expect not tab.is_checked(all_three) and listed(tab) == []
  })
}

// By itself, Birch's release couldn't pass Alder's, which follows it on Route 1.
test "the dialog gives a whole day its own limits, and says why it refuses a date"
    with scenarios, test_tabs {
  play(() => {
    office = open_term()
    release_fir(office, april(26))
    tab = open(office.director, "/releases")
    open_move_dialog(tab, 1)
    expect tab.attribute("Starting date", "max") == "2027-04-05"
    tab.click(all_three)
    for (typed, reason) in [
      ("2027-03-01", "Choose a day after today"),
      ("2027-04-27", "A later release of Route 3 starts then."),
    ] {
      tab.type("Starting date", typed)
      tab.click("Save date")
      expect tab.has_text(css("dialog"), reason)
    }

    tab.type("Starting date", "2027-04-26")
    tab.click("Save date")
    expect dates(office.ann) == three_on(april(26)) + [april(26)]
  })
}

test "saving the date that a day already has says that nothing moved" with scenarios, test_tabs {
  play(() => {
    office = open_term()
    tab = open(office.director, "/releases")
    open_move_dialog(tab, 3)
    expect tab.has_text(css("dialog"), "The earliest possible is Mon, Apr 5.")
    tab.click(all_three)
    expect tab.has_text(css("dialog"), "The earliest possible is Tue, Mar 2.")
    tab.click("Save date")
    expect tab.is_visible("Nothing moved. They already start on Monday, April 5, 2027.")
    expect dates(office.ann) == three_on(april(5))
  })
}

test "a release that's alone has no such choice, and one that isn't can still move by itself"
    with scenarios, test_tabs {
  play(() => {
    office = open_term()
    tab = open(office.director, "/releases")
    open_move_dialog(tab, 4)
    expect tab.count(css("dialog [type=checkbox]")) == 0
    tab.click("Cancel")
    expect move_day(office.director, april(5), april(12)) == 3
    wait(2s)
    open_move_dialog(tab, 4)
    for _ in 0..each(0, 2) { tab.click("Move all 4 releases that start on Mon, Apr 12") }
    expect not tab.is_checked("Move all 4 releases that start on Mon, Apr 12")
    tab.type("Starting date", "2027-04-26")
    tab.click("Save date")
    expect dates(office.ann) == [april(12), april(12), april(12), april(26)]
  })
}

// The page may or may not have heard of each change by the time of the press.
test "a press is refused if the day has changed, even if the dialog's own release has left it"
    with scenarios, test_tabs {
  delay = each(0s, 2s)
  play(() => {
    office = open_term()
    (di, _) = invited("Di", :director)
    tab = about_to_move(office.director)
    release_fir(office, april(5))
    wait(delay)
    tab.click("Save date")
    expect tab.has_text(css("dialog"), "changed since")
    expect dates(di) == three_on(april(5)) + [april(5)]

    wait(2s)
    expect listed(tab) == ["Routes 1 and 2", "Route 3", "Route 1", "Route 3"]
    move_date(di, 2, april(2))
    wait(delay)
    tab.click("Save date")
    expect tab.has_text(css("dialog"), "changed since")
    expect dates(di) == [april(5), april(2), april(5), april(12), april(5)]

    wait(2s)
    expect tab.is_checked(all_three) and listed(tab) == ["Routes 1 and 2", "Route 1", "Route 3"]
    tab.click("Save date")
    expect dates(di) == [april(19), april(2), april(19), april(12), april(19)]
  })
}

test "a day that's left with one release is still moved as a day" with scenarios, test_tabs {
  play(() => {
    office = open_with_birch_released()
    release_fir(office, april(5))
    tab = open(office.director, "/releases")
    choose_move(tab, 1, april(19), is_whole_day: true)
    move_date(invited("Di", :director).0, 2, april(12))
    wait(1m)
    expect tab.is_checked("Move the one release that starts on Mon, Apr 5")
    tab.click("Save date")
    expect tab.has_text(css("dialog"), "has changed since")
    expect dates(office.ann) == [april(5), april(12)]

    tab.click("Save date")
    expect tab.is_visible("1 release moved to Monday, April 19, 2027.")
    expect dates(office.ann) == [april(19), april(12)]
  })
}

test "a day that someone else has moved isn't followed to its new date" with scenarios, test_tabs {
  play(() => {
    office = open_term()
    tab = about_to_move(office.director)
    expect move_day(invited("Di", :director).0, april(5), april(12)) == 3
    wait(2s)
    expect tab.is_checked("No release is left to move from Mon, Apr 5") and listed(tab) == []
    for reason in ["changed since", "No release starts on April 5, 2027."] {
      tab.click("Save date")
      expect tab.has_text(css("dialog"), reason) and dates(office.ann) == three_on(april(12))
    }
  })
}

test "a release that came before the day was chosen doesn't stop the press"
    with scenarios, test_tabs {
  play(() => {
    office = open_term()
    tab = open(office.director, "/releases")
    open_move_dialog(tab, 2)
    release_fir(office, april(5))
    wait(2s)
    tab.click("Move all 4 releases that start on Mon, Apr 5")
    tab.type("Starting date", "2027-04-19")
    tab.click("Save date")
    expect tab.is_visible("4 releases moved to Monday, April 19, 2027.")
  })
}

test "a dialog that was opened the day before is refused once the day has come"
    with scenarios, test_tabs {
  play(() => {
    _ = open_term()
    move_clock(24h * 34 + 14h)  // to the last hour of April 4
    director = signed_in("director")
    tab = about_to_move(director)
    move_clock(2h)  // Given time to hear of the new day, the page would close the dialog.
    tab.click("Save date")
    expect tab.has_text(css("body"), "That day has come, so its releases can't be moved.")
    expect dates(director) == three_on(april(5))
  })
}

test "the dialog names a route as its release does" with scenarios, test_tabs {
  play(() => {
    office = open_term()
    office.edit_route("2", it => RouteDetails { ..it, number: "9" })
    expect listed(about_to_move(office.director))
      == ["Routes 1 and 2 Route 2 is now Route 9", "Route 3", "Route 1"]
  })
}

test "the dialog lists and moves the releases on every page" with scenarios, test_tabs {
  play(() => {
    office = open_term()
    more = List.filled_by(22, i => "{5 + i}")
    for number in more {
      office.add_route(RouteNumber(number), id_of(office.bo), "7:00, Ivy, 1")
      retime(office.bo, number, "Ivy", 1)
      mark_and_release(office, number, april(5))
    }

    tab = open(office.director, "/releases")
    open_move_dialog(tab, 26)
    tab.click("Move all 25 releases that start on Mon, Apr 5")
    expect listed(tab) == ["Routes 1 and 2", "Route 3", "Route 1"] + more.map(it => "Route {it}")
    tab.type("Starting date", "2027-04-19")
    tab.click("Save date")
    expect tab.is_visible("25 releases moved to Monday, April 19, 2027.")
    expect office.ann.send(Server.history.upcoming()).map(it => it.starts)
      == [april(12)] + List.filled(25, april(19))
  })
}

// ## Its seat warnings

// Route 4 has 10 seats. Kale fills them on March 8. On April 12, release 2 adds Ivy, and release 3
// closes Juniper, which each have two riders.
fn with_a_full_bus() -> Office {
  office = open_with_birch_released()
  (director, cy) = (office.director, office.cy)
  office.add_route("4", id_of(cy), "7:30, Hazel, 3\n7:40, Juniper, 2", seats: 10)
  add_stop(cy, "4", "Ivy")
  mark_ready(cy, "4")
  release(director, "4", april(12))
  close(cy, "4", "Juniper")
  mark_ready(cy, "4")
  release(director, "4", april(12))
  cy.send(Server.changes.add_stop(StopDetails { ..stop_at(cy, "4", "Kale"), riders: 5 }, ""))
  agree(cy, "4", april(12))
  release(director, "4", march(8))
  office
}

test "moving two releases of one day apart warns of the bus that it overfills, and stops nothing"
    with scenarios, test_tabs {
  set_time_limit(2m)
  play(() => {
    office = with_a_full_bus()
    tab = open(office.director, "/releases")
    choose_move(tab, 2, april(5))
    expect preview_lines(tab)
      == ["Route 4 will be 2 over its seats from Mon, Apr 5 to Sun, Apr 11."]
    choose_move(tab, 3, april(19), is_whole_day: true)
    expect preview_lines(tab) == []
    choose_move(tab, 3, april(19))
    expect preview_lines(tab)
      == ["Route 4 will be 2 over its seats from Mon, Apr 12 to Sun, Apr 18."]
    tab.click("Save date")
    expect dates(office.cy) == [april(5), april(12), april(19), march(8)]
  })
}

test "putting a release back warns of a bus that stays overfull for longer"
    with scenarios, test_tabs {
  play(() => {
    office = open_with_birch_released()
    add_gum(office.ann)
    agree(office.ann, "1", april(5))
    release(office.director, "1", march(8))
    release_fir(office, april(5))
    tab = open(office.director, "/releases")
    for is_whole_day in [false, true] {
      choose_move(tab, 1, april(19), is_whole_day: is_whole_day)
      expect preview_lines(tab)
        == ["Route 1 will be 2 over its seats from Mon, Apr 5 to Sun, Apr 18."]
      for day in [march(22), april(5)] {
        tab.type("Starting date", "{day}")
        expect preview_lines(tab) == []
      }
    }

    choose_move(tab, 3, april(19))
    expect preview_lines(tab) == []
  })
}

// How many riders have no seat that day, going by the route's own sheet.
fn unseated(sheet: Sheet, day: Date) -> Int {
  running = sheet.editions.last_where(
    it => it.period is :today or (it.period is :from(starts) and starts <= day)
  )
  max(0, (running?.riders else panic("there's always today's")) - sheet.seats)
}

fn short_day(day: Date) -> Text { zone.format("%a, %b %-d", day.start_of_day()) }

test "the dialog warns of just the overfull days that the sheets have once the date is saved"
    with scenarios, test_tabs {
  set_time_limit(3m)
  (number, is_whole_day) = each((2, false), (3, false), (4, false), (3, true))
  seats = each(Seats(9), Seats(10))
  play(() => {
    office = with_a_full_bus()
    office.edit_route("4", it => RouteDetails { ..it, seats })
    tab = open(office.director, "/releases")
    for to in [march(2), march(22), april(5), april(12), april(19), april(26), april(12)] {
      from = dates(office.cy)[number - 1]
      choose_move(tab, number, to, is_whole_day: is_whole_day)
      warned = preview_lines(tab)
      tab.click("Save date")

      // There are no such days if the date was refused.
      saved = dates(office.cy)[number - 1]
      (first, last) = (min(from, saved), calendar.day_before(max(from, saved)))
      sheet = sheet_of(office.cy, "4")
      if first > last or unseated(sheet, first) == 0 {
        expect warned == []
      } else {
        expect warned == [
          "Route 4 will be {unseated(sheet, last)} over its seats from {short_day(first)} to {short_day(last)}.",
        ]
      }
    }
  })
}
