import calls { Seen }
import test_tabs { css }
import server/scenarios
import ./bus_routes { RouteDetails }
import ./helpers { agree, april, march, mark_ready, move_stop, open_release_dialog, preview_lines }
import ./main { play }
import ./offices { add_gum, open_with_birch_released, with_cedar_released }
import ./releases

test "the dialog lists what a date goes ahead of, and warns of an overfull bus"
    with scenarios, test_tabs {
  play(() => {
    office = open_with_birch_released()
    add_gum(office.ann)
    agree(office.ann, "1", april(5))
    tab = open_release_dialog(office.director, "Route 1")
    tab.type("Starting date", "2027-04-04")
    expect tab.texts(css(".preview .danger")) == ["Route 1 will be 2 over its seats on Sun, Apr 4."]
    tab.type("Starting date", each("2027-04-05", "2027-03-01"))
    expect tab.count(css(".preview")) == 0

    tab.type("Starting date", "2027-03-03")
    expect preview_lines(tab) == [
      "This goes ahead of the release of Routes 1 and 2 on Mon, Apr 5.",
      "Route 1 will be 2 over its seats from Wed, Mar 3 to Sun, Apr 4.",
    ]
    tab.click("Release group")
    expect tab.is_visible("Route 1 will change on Wednesday, March 3, 2027.")
  })
}

test "each overfull sheet of the group's routes has its own warning" with scenarios, test_tabs {
  play(() => {
    office = with_cedar_released()
    office.edit_route("1", it => RouteDetails { ..it, seats: 9 })
    office.edit_route("2", it => RouteDetails { ..it, seats: 1 })  // It isn't in the group.
    office.edit_route("3", it => RouteDetails { ..it, seats: 1 })  // It will be just full.
    move_stop(office.cy, "Elm", from: "3", to: "1")
    mark_ready(office.cy, "3")
    agree(office.ann, "1", april(5))
    tab = open_release_dialog(office.director, "Routes 1 and 3")
    expect preview_lines(tab) == [
      "This goes ahead of the release of Routes 1 and 2 on Mon, Apr 5.",
      "This goes ahead of the release of Route 1 on Mon, May 3.",
      "Route 1 will be 5 over its seats from Mon, Mar 8 to Sun, Apr 4.",
      "Route 1 will be 1 over its seats from Mon, Apr 5 to Sun, May 2.",
      "Route 1 will be 1 over its seats from Mon, May 3 on.",
    ]

    tab.type("Starting date", "2027-05-03")
    expect preview_lines(tab) == ["Route 1 will be 1 over its seats from Mon, May 3 on."]
  })
}

test "a group isn't released if only its warnings differ from those that were shown"
    with scenarios {
  play(() => {
    office = open_with_birch_released()
    add_gum(office.ann)
    agree(office.ann, "1", april(5))
    group = helpers.group_of(office.director, "1")
    right = office.director.send(Server.release_preview.of_release(group.id, march(8))).version
    warning = right.overfull[0]
    overfull: List<Overfull> = match each(0..5) {
      0 => []
      1 => [warning, warning]
      2 => [Overfull { ..warning, from: march(9) }]
      3 => [Overfull { ..warning, through: none }]
      else => [Overfull { ..warning, seats_short: 1 }]
    }

    (seen, shown) = (Seen.of(group.version), Seen.of(PreviewVersion { ..right, overfull }))
    expect office.director.send(Server.releases.release(seen, shown, march(8))) fails e
      and e.message.contains("or its seat warnings, have changed")
    expect office.director.send(Server.releases.release(seen, Seen.of(right), march(8))) == 2
  })
}
