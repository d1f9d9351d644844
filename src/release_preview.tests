import calls { Seen }
import test_tabs { css }
import zone
import server/scenarios
import ./bus_routes { RouteDetails }
import ./changes { StopDetails }
import ./district { Seats }
import ./helpers {
  Office, add_stop, agree, april, choose_move, close, dates, march, mark_ready, move_stop, open,
  open_release_dialog, preview_lines, release, sheet_of, stop_at,
}
import ./main { play }
import ./offices { add_gum, open_with_birch_released, release_fir, with_cedar_released }
import ./people { id_of }
import ./sheets { Sheet }
import ./releases

test "the dialog lists what a date goes ahead of, and warns of an overfull bus"
    with scenarios, test_tabs {
  play(() => {
    office = open_with_birch_released()
    add_gum(office.ann)
    agree(office.ann, "1", april(5))
    tab = open_release_dialog(office.director, "Route 1")
    tab.type("Starting date", "2027-04-04")
    expect tab.texts(css(".preview .danger")) == ["Route 1 will be 2 over its seats on Sun, Apr 4."]
    tab.type("Starting date", each("2027-04-05", "2027-03-01"))
    expect tab.count(css(".preview")) == 0

    tab.type("Starting date", "2027-03-03")
    expect preview_lines(tab) == [
      "This goes ahead of the release of Routes 1 and 2 on Mon, Apr 5.",
      "Route 1 will be 2 over its seats from Wed, Mar 3 to Sun, Apr 4.",
    ]
    tab.click("Release group")
    expect tab.is_visible("Route 1 will change on Wednesday, March 3, 2027.")
  })
}

test "each overfull sheet of the group's routes has its own warning" with scenarios, test_tabs {
  play(() => {
    office = with_cedar_released()
    office.edit_route("1", it => RouteDetails { ..it, seats: 9 })
    office.edit_route("2", it => RouteDetails { ..it, seats: 1 })  // It isn't in the group.
    office.edit_route("3", it => RouteDetails { ..it, seats: 1 })  // It will be just full.
    move_stop(office.cy, "Elm", from: "3", to: "1")
    mark_ready(office.cy, "3")
    agree(office.ann, "1", april(5))
    tab = open_release_dialog(office.director, "Routes 1 and 3")
    expect preview_lines(tab) == [
      "This goes ahead of the release of Routes 1 and 2 on Mon, Apr 5.",
      "This goes ahead of the release of Route 1 on Mon, May 3.",
      "Route 1 will be 5 over its seats from Mon, Mar 8 to Sun, Apr 4.",
      "Route 1 will be 1 over its seats from Mon, Apr 5 to Sun, May 2.",
      "Route 1 will be 1 over its seats from Mon, May 3 on.",
    ]

    tab.type("Starting date", "2027-05-03")
    expect preview_lines(tab) == ["Route 1 will be 1 over its seats from Mon, May 3 on."]
  })
}

test "a group isn't released if only its warnings differ from those that were shown"
    with scenarios {
  play(() => {
    office = open_with_birch_released()
    add_gum(office.ann)
    agree(office.ann, "1", april(5))
    group = helpers.group_of(office.director, "1")
    right = office.director.send(Server.release_preview.of_release(group.id, march(8))).version
    warning = right.overfull[0]
    overfull: List<Overfull> = match each(0..5) {
      0 => []
      1 => [warning, warning]
      2 => [Overfull { ..warning, from: march(9) }]
      3 => [Overfull { ..warning, through: none }]
      else => [Overfull { ..warning, seats_short: 1 }]
    }

    (seen, shown) = (Seen.of(group.version), Seen.of(PreviewVersion { ..right, overfull }))
    expect office.director.send(Server.releases.release(seen, shown, march(8))) fails e
      and e.message.contains("or its seat warnings, have changed")
    expect office.director.send(Server.releases.release(seen, Seen.of(right), march(8))) == 2
  })
}

// ## Moving a date

// Route 4 has 10 seats. Kale fills them on March 8. On April 12, release 2 adds Ivy, and release 3
// closes Juniper, which each have two riders.
fn with_a_full_bus() -> Office {
  office = open_with_birch_released()
  (director, cy) = (office.director, office.cy)
  office.add_route("4", id_of(cy), "7:30, Hazel, 3\n7:40, Juniper, 2", seats: 10)
  add_stop(cy, "4", "Ivy")
  mark_ready(cy, "4")
  release(director, "4", april(12))
  close(cy, "4", "Juniper")
  mark_ready(cy, "4")
  release(director, "4", april(12))
  cy.send(Server.changes.add_stop(StopDetails { ..stop_at(cy, "4", "Kale"), riders: 5 }, ""))
  agree(cy, "4", april(12))
  release(director, "4", march(8))
  office
}

test "moving two releases of one day apart warns of the bus that it overfills, and stops nothing"
    with scenarios, test_tabs {
  set_time_limit(2m)
  play(() => {
    office = with_a_full_bus()
    tab = open(office.director, "/releases")
    choose_move(tab, 2, april(5))
    expect preview_lines(tab)
      == ["Route 4 will be 2 over its seats from Mon, Apr 5 to Sun, Apr 11."]
    choose_move(tab, 3, april(19), is_whole_day: true)
    expect preview_lines(tab) == []
    choose_move(tab, 3, april(19))
    expect preview_lines(tab)
      == ["Route 4 will be 2 over its seats from Mon, Apr 12 to Sun, Apr 18."]
    tab.click("Save date")
    expect dates(office.cy) == [april(5), april(12), april(19), march(8)]
  })
}

test "putting a release back warns of a bus that stays overfull for longer"
    with scenarios, test_tabs {
  play(() => {
    office = open_with_birch_released()
    add_gum(office.ann)
    agree(office.ann, "1", april(5))
    release(office.director, "1", march(8))
    release_fir(office, april(5))
    tab = open(office.director, "/releases")
    for is_whole_day in [false, true] {
      choose_move(tab, 1, april(19), is_whole_day: is_whole_day)
      expect preview_lines(tab)
        == ["Route 1 will be 2 over its seats from Mon, Apr 5 to Sun, Apr 18."]
      for day in [march(22), april(5)] {
        tab.type("Starting date", "{day}")
        expect preview_lines(tab) == []
      }
    }

    choose_move(tab, 3, april(19))
    expect preview_lines(tab) == []
  })
}

// How many riders have no seat that day, going by the route's own sheet.
fn unseated(sheet: Sheet, day: Date) -> Int {
  running = sheet.editions.last_where(
    it => it.period is :today or (it.period is :from(starts) and starts <= day)
  )
  max(0, (running?.riders else panic("there's always today's")) - sheet.seats)
}

fn short_day(day: Date) -> Text { zone.format("%a, %b %-d", day.start_of_day()) }

test "the dialog warns of just the overfull days that the sheets have once the date is saved"
    with scenarios, test_tabs {
  set_time_limit(3m)
  (number, is_whole_day) = each((2, false), (3, false), (4, false), (3, true))
  seats = each(Seats(9), Seats(10))
  play(() => {
    office = with_a_full_bus()
    office.edit_route("4", it => RouteDetails { ..it, seats })
    tab = open(office.director, "/releases")
    for to in [march(2), march(22), april(5), april(12), april(19), april(26), april(12)] {
      from = dates(office.cy)[number - 1]
      choose_move(tab, number, to, is_whole_day: is_whole_day)
      warned = preview_lines(tab)
      tab.click("Save date")

      // There are no such days if the date was refused.
      saved = dates(office.cy)[number - 1]
      (first, last) = (min(from, saved), timetable.day_before(max(from, saved)))
      sheet = sheet_of(office.cy, "4")
      if first > last or unseated(sheet, first) == 0 {
        expect warned == []
      } else {
        expect warned == [
          "Route 4 will be {unseated(sheet, last)} over its seats from {short_day(first)} to {short_day(last)}.",
        ]
      }
    }
  })
}
