import test_tabs { css, wait }
import server/scenarios { TestClient, kill, start }
import ./helpers {
  Office, add_stop, group_of, march, mark_all_ready, mark_and_release, mark_ready, move_stop, open,
  open_release_dialog, release_call, summary,
}
import ./main { play, play_in }
import ./board
import ./bus_routes { RouteDetails }
import ./offices { open_office }

// Routes 1, 2 and 3 are chained by two moves, and Route 5 is a group of its own.
fn office_with_chain() -> Office {
  office = open_office()
  move_stop(office.ann, "Birch", from: "1", to: "2")
  move_stop(office.bo, "Cedar", from: "2", to: "3")
  add_stop(office.cy, "5", "Ivy")
  office
}

fn pending_groups(client: TestClient) -> List<Text> {
  client.send(Server.board.board()).groups
    .map(group => group.routes.map(it => it.route.number).join(""))
}

test "a release takes the whole group, and nothing else, and survives a restart" with scenarios {
  play(() => {
    office = office_with_chain()
    mark_and_release(office, "2", march(8))
    kill()
    start([])
    expect pending_groups(office.director) == ["5"]
    expect summary(office.ann, "1") == "Alder, Birch to 2, Beech: 4 riders"
    expect summary(office.ann, "2") == "Cedar to 3, Birch from 1, Dogwood: 14 riders"
    expect summary(office.ann, "3") == "Cedar from 2, Elm, Fir: 14 riders"
  })
}

test "a route that's two changes away still holds up the group" with scenarios {
  play(() => {
    office = office_with_chain()
    mark_ready(office.ann, "1")
    mark_ready(office.bo, "2")
    expect helpers.release(office.director, "1", march(8)) fails e
      and e.message == "Route 3 is still waiting for Cy to mark it ready."
    expect pending_groups(office.director) == ["123", "5"]
  })
}

test "a planner can't release a group" with scenarios {
  play(() => {
    office = office_with_chain()
    mark_all_ready(office)
    expect office.cy.send(release_call(office.director, "5", march(8))) fails e
      and e.kind is :forbidden
  })
}

test "a group isn't released if it has grown since the director saw it" with scenarios {
  play(() => {
    office = office_with_chain()
    mark_all_ready(office)
    releasing = release_call(office.director, "1", march(8))
    move_stop(office.cy, "Elm", from: "3", to: "5")
    mark_all_ready(office)
    expect office.director.send(releasing) fails e
      and e.message.contains("changed since you saw it")
  })
}

test "a group isn't released if one of its buses has shrunk since the director saw it"
    with scenarios {
  play(() => {
    office = office_with_chain()
    mark_all_ready(office)
    releasing = release_call(office.director, "1", march(8))
    office.edit_route("2", it => RouteDetails { ..it, seats: 5 })
    mark_all_ready(office)
    expect office.director.send(releasing) fails e and e.message.contains("has changed since")
  })
}

test "a group is released only once, and its marks are then used up" with scenarios {
  play(() => {
    office = office_with_chain()
    mark_all_ready(office)
    releasing = release_call(office.director, "1", march(8))
    again = release_call(office.director, "1", march(9))
    expect office.director.send(releasing) == 1
    expect office.director.send(again) fails e
      and e.message == "That group has already been released or withdrawn."

    expect helpers.take_back(office.ann, "1") fails e
      and e.message == "This sheet's changes have been released or withdrawn."
    add_stop(office.ann, "1", "Juniper")
    expect not group_of(office.director, "1").is_ready
  })
}

// A scene starts on March 1, 2027.
test "a starting date is from tomorrow to a year ahead" with scenarios {
  play(() => {
    office = office_with_chain()
    mark_all_ready(office)
    expect helpers.release(office.director, "5", march(each(0, 1))) fails e
      and e.message.starts_with("Choose a day after today")
    expect helpers.release(office.director, "5", march(367)) fails e
      and e.message == "Choose February 29, 2028 or earlier."
    helpers.release(office.director, "5", march(2))
    helpers.release(office.director, "1", march(366))
  })
}

test "days follow the server's time zone" with test_tabs, scenarios {
  play_in("PST8", () => {
    office = office_with_chain()
    mark_all_ready(office)
    wait(20h)  // It's March 2 in UTC, and still the evening of March 1 in the district.
    helpers.release(office.director, "5", march(2))
    wait(4h)
    expect helpers.release(office.director, "1", march(2)) fails _
  })
}

test "a stop can't leave a route before it has arrived there" with scenarios {
  play(() => {
    office = office_with_chain()
    mark_and_release(office, "1", march(15))
    move_stop(office.bo, "Birch", from: "2", to: "4")
    mark_all_ready(office)
    expect helpers.release(office.director, "4", march(14)) fails e
      and e.message.starts_with("Choose March 15, 2027 or later.")
    helpers.release(office.director, "4", march(15))
    helpers.release(office.director, "5", march(2))  // Route 5 shares nothing with those.
  })
}

// ## Through the page

test "the director releases a group once it's ready, starting on a Monday"
    with scenarios, test_tabs {
  play(() => {
    office = office_with_chain()
    tab = open(office.director, "/")
    expect not tab.is_visible("Release Routes 1, 2, and 3")
    mark_all_ready(office)
    expect not open(office.ann, "/").is_visible("Release Routes 1, 2, and 3")

    wait(2s)
    tab.click("Release Routes 1, 2, and 3")
    expect tab.texts(css(".recap li"))
      == ["Birch moves from Route 1 to Route 2", "Cedar moves from Route 2 to Route 3"]
    expect tab.value("Starting date") == "2027-03-08"
    tab.set_network(each(:ok, :lost_reply(1)))
    tab.click("Release group")
    wait(3s)
    expect tab.is_visible("Routes 1, 2, and 3 will change on Monday, March 8, 2027.")
    expect tab.texts(css(".group h2")) == ["Route 5"]
    expect tab.texts(css(".upcoming .route-number")) == ["1", "2", "3"]
    expect tab.texts(css(".upcoming small")) == ["2 changes take effect"]
  })
}

test "a mark that's taken back stops a release whose dialog is open" with scenarios, test_tabs {
  play(() => {
    office = office_with_chain()
    mark_all_ready(office)
    tab = open_release_dialog(office.director, "Routes 1, 2, and 3")
    helpers.take_back(office.bo, "2")
    tab.click("Release group")
    expect tab.has_text(css("dialog"), "Route 2 is still waiting for Bo to mark it ready.")
    expect pending_groups(office.ann).size == 2
  })
}
