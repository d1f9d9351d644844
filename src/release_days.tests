import test_tabs { BrowserTab, css, wait }
import server/scenarios { TestClient, kill, move_clock, start }
import ./account { signed_in }
import ./bus_routes { RouteDetails }
import ./district { RouteNumber }
import ./helpers {
  agree, april, choose_move, dates, is_ready, march, mark_and_release, move_date, move_day, open,
  open_move_dialog, open_sheet, release, retime, seen_day, sheet_of,
}
import ./main { play }
import ./offices { add_gum, open_term, release_fir }
import ./people { id_of, invited }
import ./stops

// The dates of `open_term`, with its first three releases on this day.
fn three_on(day: Date) -> List<Date> { [day, day, day, april(12)] }

// Each stop's name, route and minute past seven.
fn served_today() -> List<Text> {
  served = signed_in("Bo").send(Server.stops.list()).filter_map(it => it.today)
  served.map(it => "{it.name} {it.route.number} {it.time.minute}").sorted()
}

test "a day's releases all start on their new date, even after a restart" with scenarios {
  play(() => {
    expect move_day(open_term().director, april(5), april(19)) == 3
    move_clock(24h * 48)  // to April 18
    kill()
    start([])
    expect served_today() == [
      "Alder 1 0", "Birch 1 10", "Cedar 1 20", "Dogwood 2 5", "Elm 3 15", "Fir 3 25", "Hazel 4 45",
    ]
    move_clock(24h)
    expect served_today() == [
      "Alder 1 2", "Birch 2 10", "Cedar 1 20", "Dogwood 2 5", "Elm 3 17", "Fir 3 25", "Hazel 4 45",
    ]
  })
}

test "a day moves to any date from tomorrow to a year ahead" with scenarios {
  play(() => {
    director = open_term().director
    expect move_day(director, april(5), march(1)) fails e
      and e.message == "Choose a day after today, so that drivers and families can be told."
    expect move_day(director, april(5), march(367)) fails e
      and e.message == "Choose February 29, 2028 or earlier."
    expect dates(director) == three_on(april(5))
    expect move_day(director, april(5), april(5)) == 0 and dates(director) == three_on(april(5))
    expect move_day(director, april(5), march(2)) == 3 and dates(director) == three_on(march(2))
    expect move_day(director, march(2), march(366)) == 3 and dates(director) == three_on(march(366))
  })
}

test "a day isn't moved if it has gained or lost a release since it was shown" with scenarios {
  play(() => {
    office = open_term()
    (director, (di, _)) = (office.director, invited("Di", :director))
    three = seen_day(director, april(5))
    release_fir(office, april(5))
    expect director.send(Server.release_days.move_all(three, april(19))) fails e
      and e.message == "That day's releases have changed since you saw them, so none was moved."
    expect dates(director) == three_on(april(5)) + [april(5)]

    // The day then has three releases again, but not the first three.
    four = seen_day(director, april(5))
    move_date(di, 2, april(2))
    expect director.send(Server.release_days.move_all(each(four, three), april(19))) fails e
      and e.message.contains("changed since you saw")
    expect dates(director) == [april(5), april(2), april(5), april(12), april(5)]
  })
}

test "a day that has no releases can't be moved" with scenarios {
  play(() => {
    expect move_day(open_term().director, april(6), april(19)) fails e
      and e.message == "No release starts on April 6, 2027."
  })
}

test "a mark and its agreement follow a day that moves" with scenarios {
  play(() => {
    office = open_term()
    add_gum(office.ann)
    agree(office.ann, "1", april(5))
    expect move_day(office.director, april(5), april(19)) == 3
    agreement = sheet_of(office.ann, "1").agreement
    expect is_ready(office.ann, "1") and agreement?.before == april(19)
    expect agreement?.is_partial == false
    release(office.director, "1", march(3))
    expect dates(office.ann) == three_on(april(19)) + [march(3)]
  })
}

test "only a director moves a day, and only until it has come" with scenarios {
  play(() => {
    office = open_term()
    moving = Server.release_days.move_all(seen_day(office.director, april(5)), april(19))
    expect office.ann.send(moving) fails e and e.kind is :forbidden
    move_clock(24h * 35)  // to April 5
    director = signed_in("director")
    expect director.send(moving) fails e
      and e.message == "That day has come, so its releases can't be moved."
    expect dates(director) == three_on(april(5))
  })
}

test "a day may reach a later release of one of its routes, but not pass it" with scenarios {
  play(() => {
    office = open_term()
    release_fir(office, april(12))
    expect move_day(office.director, april(5), april(13)) fails e
      and e.message == "Choose April 12, 2027 or earlier. A later release of Route 3 starts then."
    expect move_day(office.director, april(12), april(4)) fails e
      and e.message == "Choose April 5, 2027 or later. An earlier release of Route 3 starts then."
    expect dates(office.ann) == three_on(april(5)) + [april(12)]
    expect move_day(office.director, april(5), april(12)) == 3
    expect move_day(office.director, april(12), april(19)) == 5
  })
}

test "a release that went ahead of a day stays ahead, even once they've moved together"
    with scenarios {
  play(() => {
    office = open_term()
    add_gum(office.ann)
    agree(office.ann, "1", april(5))
    release(office.director, "1", march(8))
    expect move_day(office.director, april(5), march(7)) fails e
      and e.message == "Choose March 8, 2027 or later. An earlier release of Route 1 starts then."
    expect move_day(office.director, april(5), march(8)) == 3
    expect move_day(office.director, march(8), april(19)) == 4
    expect move_date(office.director, 5, april(20)) fails e
      and e.message.starts_with("Choose April 19, 2027 or earlier.")
    move_date(office.director, 5, march(8))
    expect dates(office.ann) == three_on(april(19)) + [march(8)]
  })
}

// ## Through the page

const all_three = "Move all 3 releases that start on Mon, Apr 5"

// The dialog of Elm's release, with all three chosen and April 19 picked.
fn about_to_move(director: TestClient) -> BrowserTab {
  tab = open(director, "/releases")
  choose_move(tab, 2, april(19), is_whole_day: true)
  tab
}

fn listed(tab: BrowserTab) -> List<Text> { tab.texts(css("dialog li")) }

test "the dialog offers a day's releases, lists them and moves them" with scenarios, test_tabs {
  play(() => {
    office = open_term()
    tab = open(office.director, "/releases")
    open_move_dialog(tab, 2)
    expect not tab.is_checked(all_three) and listed(tab) == []
    tab.click(all_three)
    expect listed(tab) == ["Routes 1 and 2", "Route 3", "Route 1"]
    tab.type("Starting date", "2027-04-19")
    tab.set_network(each(:ok, :lost_reply(1)))
    tab.click("Save date")
    wait(3s)
    expect tab.is_visible("3 releases moved to Monday, April 19, 2027.")
    expect tab.count(css("dialog")) == 0

    tab.click("Board")
    expect tab.texts(css(".upcoming strong"))
      == ["Mon, Apr 12", "Mon, Apr 19", "Mon, Apr 19", "Mon, Apr 19"]
    expect tab.texts(css(".upcoming .route-number")) == ["4", "1", "2", "3", "1"]
    expect open_sheet(office.ann, "1").texts(css("[role=tab]")) == ["Today", "From Mon, Apr 19"]
  })
}

test "the choice starts switched off each time that the dialog opens" with scenarios, test_tabs {
  play(() => {
    tab = about_to_move(open_term().director)
    if each(false, true) { tab.reload() } else { tab.click("Cancel") }
    if tab.count(css("dialog")) == 0 { open_move_dialog(tab, 2) }
    expect not tab.is_checked(all_three) and listed(tab) == []
  })
}

// By itself, Birch's release couldn't pass Alder's, which follows it on Route 1.
test "the dialog gives a whole day its own limits, and says why it refuses a date"
    with scenarios, test_tabs {
  play(() => {
    office = open_term()
    release_fir(office, april(26))
    tab = open(office.director, "/releases")
    open_move_dialog(tab, 1)
    expect tab.attribute("Starting date", "max") == "2027-04-05"
    tab.click(all_three)
    for (typed, reason) in [
      ("2027-03-01", "Choose a day after today"),
      ("2027-04-27", "A later release of Route 3 starts then."),
    ] {
      tab.type("Starting date", typed)
      tab.click("Save date")
      expect tab.has_text(css("dialog"), reason)
    }

    tab.type("Starting date", "2027-04-26")
    tab.click("Save date")
    expect dates(office.ann) == three_on(april(26)) + [april(26)]
  })
}

test "saving the date that a day already has says that nothing moved" with scenarios, test_tabs {
  play(() => {
    office = open_term()
    tab = open(office.director, "/releases")
    open_move_dialog(tab, 3)
    expect tab.has_text(css("dialog"), "The earliest possible is Mon, Apr 5.")
    tab.click(all_three)
    expect tab.has_text(css("dialog"), "The earliest possible is Tue, Mar 2.")
    tab.click("Save date")
    expect tab.is_visible("Nothing moved. They already start on Monday, April 5, 2027.")
    expect dates(office.ann) == three_on(april(5))
  })
}

test "a release that's alone has no such choice, and one that isn't can still move by itself"
    with scenarios, test_tabs {
  play(() => {
    office = open_term()
    tab = open(office.director, "/releases")
    open_move_dialog(tab, 4)
    expect tab.count(css("dialog [type=checkbox]")) == 0
    tab.click("Cancel")
    expect move_day(office.director, april(5), april(12)) == 3
    wait(2s)
    open_move_dialog(tab, 4)
    for _ in 0..each(0, 2) { tab.click("Move all 4 releases that start on Mon, Apr 12") }
    expect not tab.is_checked("Move all 4 releases that start on Mon, Apr 12")
    tab.type("Starting date", "2027-04-26")
    tab.click("Save date")
    expect dates(office.ann) == [april(12), april(12), april(12), april(26)]
  })
}

// The page may or may not have heard of each change by the time of the press.
test "a press is refused if the day has changed, even if the dialog's own release has left it"
    with scenarios, test_tabs {
  delay = each(0s, 2s)
  play(() => {
    office = open_term()
    (di, _) = invited("Di", :director)
    tab = about_to_move(office.director)
    release_fir(office, april(5))
    wait(delay)
    tab.click("Save date")
    expect tab.has_text(css("dialog"), "changed since")
    expect dates(di) == three_on(april(5)) + [april(5)]

    wait(2s)
    expect listed(tab) == ["Routes 1 and 2", "Route 3", "Route 1", "Route 3"]
    move_date(di, 2, april(2))
    wait(delay)
    tab.click("Save date")
    expect tab.has_text(css("dialog"), "changed since")
    expect dates(di) == [april(5), april(2), april(5), april(12), april(5)]

    wait(2s)
    expect tab.is_checked(all_three) and listed(tab) == ["Routes 1 and 2", "Route 1", "Route 3"]
    tab.click("Save date")
    expect dates(di) == [april(19), april(2), april(19), april(12), april(19)]
  })
}

test "a day that someone else has moved isn't followed to its new date" with scenarios, test_tabs {
  play(() => {
    office = open_term()
    tab = about_to_move(office.director)
    expect move_day(invited("Di", :director).0, april(5), april(12)) == 3
    wait(2s)
    expect tab.is_checked("No release is left to move from Mon, Apr 5") and listed(tab) == []
    for reason in ["changed since", "No release starts on April 5, 2027."] {
      tab.click("Save date")
      expect tab.has_text(css("dialog"), reason) and dates(office.ann) == three_on(april(12))
    }
  })
}

test "a release that came before the day was chosen doesn't stop the press"
    with scenarios, test_tabs {
  play(() => {
    office = open_term()
    tab = open(office.director, "/releases")
    open_move_dialog(tab, 2)
    release_fir(office, april(5))
    wait(2s)
    tab.click("Move all 4 releases that start on Mon, Apr 5")
    tab.type("Starting date", "2027-04-19")
    tab.click("Save date")
    expect tab.is_visible("4 releases moved to Monday, April 19, 2027.")
  })
}

test "a dialog that was opened the day before is refused once the day has come"
    with scenarios, test_tabs {
  play(() => {
    _ = open_term()
    move_clock(24h * 34 + 14h)  // to the last hour of April 4
    director = signed_in("director")
    tab = about_to_move(director)
    move_clock(2h)  // Given time to hear of the new day, the page would close the dialog.
    tab.click("Save date")
    expect tab.has_text(css("body"), "That day has come, so its releases can't be moved.")
    expect dates(director) == three_on(april(5))
  })
}

test "the dialog names a route as its release does" with scenarios, test_tabs {
  play(() => {
    office = open_term()
    office.edit_route("2", it => RouteDetails { ..it, number: "9" })
    expect listed(about_to_move(office.director))
      == ["Routes 1 and 2 Route 2 is now Route 9", "Route 3", "Route 1"]
  })
}

test "the dialog lists and moves the releases on every page" with scenarios, test_tabs {
  play(() => {
    office = open_term()
    more = List.filled_by(22, i => "{5 + i}")
    for number in more {
      office.add_route(RouteNumber(number), id_of(office.bo), "7:00, Ivy, 1")
      retime(office.bo, number, "Ivy", 1)
      mark_and_release(office, number, april(5))
    }

    tab = open(office.director, "/releases")
    open_move_dialog(tab, 26)
    tab.click("Move all 25 releases that start on Mon, Apr 5")
    expect listed(tab) == ["Routes 1 and 2", "Route 3", "Route 1"] + more.map(it => "Route {it}")
    tab.type("Starting date", "2027-04-19")
    tab.click("Save date")
    expect tab.is_visible("25 releases moved to Monday, April 19, 2027.")
    expect office.ann.send(Server.history.upcoming()).map(it => it.starts)
      == [april(12)] + List.filled(25, april(19))
  })
}
