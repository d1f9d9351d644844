import calls { Edit }
import test_tabs { css }
import server/scenarios { kill, start }
import ./bus_routes { RouteDetails }
import ./helpers {
  add_stop, agree, april, choose_move, march, mark_all_ready, mark_and_release, mark_ready, may,
  move_date, move_stop, open, open_sheet, release, rename, route_id,
}
import ./main { play }
import ./offices {
  add_gum, open_office, open_two_routes, with_birch_moving_twice, with_cedar_released,
  with_gum_ahead,
}
import ./people { id_of }

test "the releases screen says who signed, and moves a date" with scenarios, test_tabs {
  play(() => {
    tab = open(with_birch_moving_twice().director, "/releases")
    expect tab.texts(css(".group h2")) == ["Routes 2 and 3", "Routes 1 and 2"]
    expect tab.is_visible("Marked ready by Bo (2) and Cy (3). Released by Director on Mar 1, 2027.")
    choose_move(tab, 2, march(20))
    expect tab.has_text(css("dialog"), "Saturday, March 20, 2027, which is on a weekend")
    tab.click("Save date")
    expect tab.is_visible("Starts Saturday, March 20, 2027")
    tab.click("Board")
    expect tab.texts(css(".upcoming strong")) == ["Mon, Mar 8", "Sat, Mar 20"]
  })
}

test "a release still names whoever signed it, after a route changes hands" with scenarios {
  play(() => {
    office = with_birch_moving_twice()
    id = route_id(office.ann, "3")
    saved = office.director.send(Server.bus_routes.to_edit(id))
    handed_over = RouteDetails { ..saved, planner_id: id_of(office.ann) }
    _ = office.director.send(Server.bus_routes.update(id, Edit.of(saved, handed_over)))
    newest = copy office.ann.send(Server.history.list(none)).releases[0]
    expect newest.sign_offs.map(it => it.planner) == ["Bo", "Cy"]
  })
}

test "a release keeps the names of its day, and says what a route's number is now"
    with scenarios, test_tabs {
  play(() => {
    office = open_two_routes()
    move_stop(office.bo, "Birch", from: "1", to: "2")
    mark_and_release(office, "1", march(8))
    office.edit_route("2", it => RouteDetails { ..it, number: "9", name: "Lakeside" })
    office.edit_route("1", it => RouteDetails { ..it, name: "Uplands" })
    rename(office.bo, "Cy")
    rename(office.director, "Dana")
    move_date(office.director, 1, march(9))
    kill()
    start([])

    tab = open(office.ann, "/releases")
    expect tab.texts(css(".sentence")) == ["Birch moves from Route 1 to Route 2"]
    expect tab.texts(css(".group h2")) == ["Routes 1 and 2"]
    expect tab.has_text(css(".attribution"), "Bo, ")
    expect tab.is_visible(
      "Marked ready by Ann (1) and Bo (2). Released by Director on Mar 1, 2027."
    )
    expect tab.count(css(".group .route-name"), showing: "Hillside") == 2
    expect tab.texts(css(".renumbered")) == ["Route 2 is now Route 9"]

    tab.click("Board")
    expect tab.texts(css(".upcoming .route-number")) == ["1", "9"]
    tab.click("Routes")
    expect tab.texts(css("tbody .route-number")) == ["1", "9"]
    expect tab.texts(css("tbody .person-name")) == ["Ann", "Cy"]
  })
}

test "a release that went ahead says so, and who agreed" with scenarios, test_tabs {
  play(() => {
    office = with_gum_ahead()
    rename(office.ann, "Annie")
    tab = open(office.cy, "/releases")
    expect tab.texts(css(".status"))
      == ["Starts Wednesday, March 3, 2027", "Starts Monday, April 5, 2027"]
    expect tab.texts(css(".went-ahead"))
      == ["Went ahead of the release for Apr 5, 2027, as Ann (1) agreed."]
    expect tab.is_visible(
      "Marked ready by Ann (1) and Bo (2). Released by Director on Mar 1, 2027."
    )
  })
}

test "the releases that were passed are given by the dates that they have now, each date once"
    with scenarios, test_tabs {
  play(() => {
    office = with_cedar_released()
    add_gum(office.ann)
    agree(office.ann, "1", april(5))
    release(office.director, "1", march(8))
    tab = open(office.cy, "/releases")
    expect tab.texts(css(".went-ahead"))
      == ["Went ahead of the releases for Apr 5, 2027 and May 3, 2027, as Ann (1) agreed."]

    move_date(office.director, 1, may(3))
    tab.reload()
    expect tab.texts(css(".went-ahead"))
      == ["Went ahead of the releases for May 3, 2027, as Ann (1) agreed."]
    expect open_sheet(office.ann, "1").texts(css("[role=tab]"))
      == ["Today", "From Mon, Mar 8", "From Mon, May 3"]
  })
}

test "a release names just those whose agreement it took" with scenarios {
  play(() => {
    office = with_gum_ahead()
    move_stop(office.bo, "Alder", from: "1", to: "2")
    move_stop(office.bo, "Elm", from: "3", to: "2")
    mark_all_ready(office)
    for (planner, number) in [(office.ann, "1"), (office.bo, "2")] {
      agree(planner, number, april(5))
    }

    (day, agreed) = each((march(8), "Ann, Bo"), (april(5), ""))
    release(office.director, "2", day)
    newest = copy office.cy.send(Server.history.list(none)).releases[0]
    expect newest.sign_offs.filter(it => it.agreed).map(it => it.planner).join(", ") == agreed
    expect newest.passed.is_empty() == agreed.is_empty()
  })
}

test "the second page starts where the first one ends" with scenarios {
  play(() => {
    office = open_office()
    for i in 0..=page_size {
      add_stop(office.ann, "1", "Ivy")
      mark_ready(office.ann, "1")
      release(office.director, "1", march(2 + i))
    }

    first = office.bo.send(Server.history.list(none))
    expect first.releases.size == 20 and first.releases[0].number == 21
    expect office.bo.send(Server.history.list(first.next)).releases.map(it => it.number) == [1]
  })
}
