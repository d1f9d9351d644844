import test_tabs { BrowserTab, css, wait }
import server/scenarios { TestClient, kill, start }
import ./board
import ./helpers {
  Office, alter, close, line_of, march, mark_and_release, move_stop, open_sheet, route_id, stop_at,
  summary,
}
import ./main { play }
import ./offices { open_office, open_two_routes }

const not_yours = "A change has to touch one of your own routes."

test "a move shows on the sheets of both its routes" with scenarios {
  play(() => {
    office = open_office()
    move_stop(each(office.ann, office.bo), "Birch", from: "1", to: "2")
    expect summary(office.cy, "1") == "Alder, Birch to 2, Beech: 4 riders"
    expect summary(office.cy, "2") == "Cedar, Birch from 1, Dogwood: 22 riders"
  })
}

test "a planner adds, adjusts and closes stops, and withdraws a change" with scenarios {
  play(() => {
    ann = open_office().ann
    helpers.add_stop(ann, "1", "Aspen")
    close(ann, "1", "Beech")
    alter(ann, "1", "Alder", stop_at(ann, "1", "Alder", hour: 9))
    expect summary(ann, "1") == "Birch, Beech closed, Aspen added, Alder adjusted: 9 riders"

    helpers.withdraw(ann, "1", "Beech")
    helpers.withdraw(ann, "1", "Aspen")
    expect summary(ann, "1") == "Birch, Beech, Alder adjusted: 8 riders"
  })
}

test "amending a change replaces it" with scenarios {
  play(() => {
    ann = open_office().ann
    move_stop(ann, "Birch", from: "1", to: "2")
    move_stop(ann, "Birch", from: "1", to: "3")
    expect summary(ann, "1") == "Alder, Birch to 3, Beech: 4 riders"
    expect summary(ann, "2") == "Cedar, Dogwood: 17 riders"
  })
}

test "nobody records a change between other people's routes" with scenarios {
  play(() => {
    office = open_office()
    outsider = each(office.cy, office.director)
    expect move_stop(outsider, "Birch", from: "1", to: "2") fails e and e.message == not_yours
    expect helpers.add_stop(outsider, "1", "Aspen") fails e and e.message == not_yours
    expect close(outsider, "1", "Birch") fails e and e.message == not_yours
  })
}

test "only a change's planners or a director can withdraw it or replace it" with scenarios {
  play(() => {
    office = open_office()
    move_stop(office.ann, "Birch", from: "1", to: "2")
    expect helpers.withdraw(office.cy, "1", "Birch") fails e and e.kind is :forbidden
    expect move_stop(office.cy, "Birch", from: "1", to: "3") fails e and e.kind is :forbidden
    helpers.withdraw(each(office.ann, office.bo, office.director), "1", "Birch")
    expect summary(office.cy, "1") == "Alder, Birch, Beech: 9 riders"
  })
}

test "a change that's empty, or that leads nowhere, is refused" with scenarios {
  play(() => {
    ann = open_office().ann
    expect move_stop(ann, "Birch", from: "1", to: "1") fails e
      and e.message == "That's how the stop already is."
    expect helpers.move_stop_to_id(ann, line_of(ann, "1", "Birch"), "nowhere") fails e
      and e.message == "Choose a route that's still running."
  })
}

test "a screen that's out of date can't undo someone else's change" with scenarios {
  play(() => {
    office = open_office()
    seen = Seen.of(line_of(office.ann, "1", "Birch").version)
    move_stop(office.bo, "Birch", from: "1", to: "2")
    expect office.ann.send(Server.changes.close_stop(seen, "")) fails e
      and e.message.contains("changed since you saw it")
  })
}

test "a stop is added once, even if it's sent again after the server is killed" with scenarios {
  play(() => {
    ann = open_office().ann
    adding = Server.changes.add_stop(stop_at(ann, "4", "Aspen"), "")
    ann.with_header("idempotency-key", "k1").send(adding)
    kill()
    start([])
    ann.with_header("idempotency-key", "k1").send(adding)
    expect summary(ann, "4") == "Gum, Aspen added: 8 riders"
  })
}

// ## A closing and an addition that should be a move

const ann_is_closing =
  "Route 1, which Ann plans, is closing “Birch”. Have that withdrawn, and record a move instead."

const bo_is_adding =
  "Route 2, which Bo plans, is adding “Birch”. Have that withdrawn, and record a move instead."

test "a stop that's closing on one route can't be added to another" with scenarios {
  play(() => {
    Office { ann, bo, .. } = open_two_routes()
    close(ann, "1", "Birch")
    helpers.mark_ready(ann, "1")
    expect helpers.add_stop(bo, "2", " birch ") fails e and e.message == ann_is_closing
    expect helpers.is_ready(ann, "1")

    helpers.withdraw(ann, "1", "Birch")
    move_stop(ann, "Birch", from: "1", to: "2")
    groups = ann.send(Server.board.board()).groups
    expect groups.map(group => group.routes.map(it => it.route.number)) == [["1", "2"]]
  })
}

test "a stop that's being added to one route can't be closed on another" with scenarios {
  play(() => {
    Office { ann, bo, .. } = open_two_routes()
    helpers.add_stop(bo, "2", "Birch")
    expect close(ann, "1", "Birch") fails e and e.message == bo_is_adding
    alter(bo, "2", "Birch", stop_at(bo, "2", "Birch North"))
    close(ann, "1", "Birch")
    expect alter(bo, "2", "Birch North", stop_at(bo, "2", "Birch")) fails e
      and e.message == ann_is_closing
    expect summary(bo, "2") == "Dogwood, Birch North added: 11 riders"
  })
}

test "a name may be closed and added on one route, or added once its closing is released"
    with scenarios {
  play(() => {
    Office { director, ann, bo, .. } = open_two_routes()
    close(ann, "1", "Birch")
    helpers.add_stop(ann, "1", "Birch")
    expect summary(ann, "1") == "Alder, Birch closed, Cedar, Birch added: 13 riders"

    addition = Seen.of(helpers.sheet_of(ann, "1").working_lines[3].version)
    expect ann.send(Server.changes.alter_stop(addition, stop_at(ann, "2", "Birch"), "")) fails e
      and e.message == not_yours
    ann.send(Server.changes.withdraw(addition))
    helpers.mark_ready(ann, "1")
    helpers.release(director, "1", march(8))
    helpers.add_stop(bo, "2", "Birch")
    expect summary(bo, "2") == "Dogwood, Birch added: 11 riders"
  })
}

test "a planner of both routes can't amend an addition away from its closing" with scenarios {
  play(() => {
    ann = open_office().ann
    close(ann, "1", "Birch")
    helpers.add_stop(ann, "1", "birch")
    expect alter(ann, "1", "birch", stop_at(ann, "4", "birch")) fails e
      and e.message == ann_is_closing
  })
}

test "a closing and an addition are refused even within one group" with scenarios, test_tabs {
  play(() => {
    Office { ann, bo, .. } = open_two_routes()
    move_stop(ann, "Alder", from: "1", to: "2")
    helpers.add_stop(bo, "2", "Birch")
    tab = open_sheet(ann, "1")
    tab.click("Change Birch")
    tab.click("Close this stop…")
    tab.click("Record change")
    expect tab.has_text(css("dialog"), bo_is_adding)
  })
}

// ## Through the page

test "a planner moves a stop, and the other planner amends its time" with scenarios, test_tabs {
  play(() => {
    office = open_office()
    (anns, bos) = (open_sheet(office.ann, "1"), open_sheet(office.bo, "2"))
    anns.click("Change Birch")
    anns.click("Move to another route…")
    anns.type("To route", route_id(office.ann, "2"))
    anns.type("Reason (optional)", "Bridge works")
    anns.click("Record change")
    expect anns.texts(css(".lost .badge")) == ["Moves to Route 2"]
    expect anns.is_visible("2 stops") and anns.is_visible("4 riders, 20 seats")

    wait(2s)
    expect bos.texts(css(".gained .badge")) == ["From Route 1"] and bos.is_visible("2 over")
    bos.click("Change Birch")
    bos.click("Amend this change…")
    bos.type("Pickup time", "07:45")
    bos.click("Record change")
    expect bos.texts(css(".stops strong")) == ["Cedar", "Dogwood", "Birch"]
    expect bos.texts(css(".stops .time")) == ["7:05 AM", "7:25 AM", "7:45 AM"]
    wait(2s)
    expect anns.texts(css(".stops q")) == ["Bridge works"]
  })
}

test "a planner adds, adjusts, closes and withdraws on the page" with scenarios, test_tabs {
  play(() => {
    tab = open_sheet(open_office().ann, "1")
    tab.click("Add a stop")
    tab.type("Stop name", "Aspen")
    tab.type("Pickup time", "07:10")
    tab.type("Riders", "-1")
    tab.click("Record change")
    expect tab.is_visible("Enter from 0 to 200 riders.")
    tab.type("Riders", "4")
    tab.click("Record change")

    tab.click("Change Birch")
    tab.click("Adjust time, name or riders…")
    tab.type("Pickup time", "07:22")
    tab.type("Riders", "6")
    tab.click("Record change")

    tab.click("Change Beech")
    tab.click("Close this stop…")
    tab.click("Record change")
    expect tab.texts(css(".stops .badge"))
      == ["New stop", "7:20 AM → 7:22 AM, 5 → 6 riders", "Closes"]
    expect tab.is_visible("13 riders, 20 seats")

    tab.click("Change Aspen")
    tab.click("Withdraw this change…")
    tab.click("Withdraw")
    expect tab.texts(css(".stops strong")) == ["Alder", "Birch", "Beech"]
  })
}

test "on someone else's sheet, a planner can only take a stop over" with scenarios, test_tabs {
  play(() => {
    office = open_office()
    tab = open_sheet(office.cy, "1")
    tab.click("Change Birch")
    expect tab.texts(css("[role=menuitem]")) == ["Move to one of my routes…"]
    tab.click("Move to one of my routes…")
    expect tab.texts(css("option")) == ["Choose a route", "3 · Hillside", "5 · Hillside"]
    expect not tab.is_visible("Add a stop")
    expect not open_sheet(office.director, "1").is_visible("Change Birch")
  })
}

test "an open dialog shows a change that has just been made to its stop" with scenarios, test_tabs {
  play(() => {
    office = open_office()
    tab = open_sheet(office.ann, "1")
    tab.click("Change Birch")
    tab.click("Close this stop…")
    move_stop(office.bo, "Birch", from: "1", to: "2")
    wait(2s)
    tab.click("Record change")
    expect tab.texts(css("dialog .sentence")) == ["Birch moves from Route 1 to Route 2"]
    expect tab.has_text(css("dialog"), "has changed since")
    expect summary(office.ann, "1") == "Alder, Birch to 2, Beech: 4 riders"
  })
}

test "an open dialog doesn't put back riders that another planner has corrected"
    with scenarios, test_tabs {
  play(() => {
    office = open_office()
    move_stop(office.ann, "Birch", from: "1", to: "2")
    tab = open_sheet(office.ann, "1")
    tab.click("Change Birch")
    tab.click("Amend this change…")
    tab.type("Reason (optional)", "Bridge works")
    alter(office.bo, "2", "Birch", stop_at(office.bo, "2", "Birch"))
    record_despite_warning(tab)
    expect line_of(office.bo, "2", "Birch").line.stop.riders == 2
  })
}

fn record_despite_warning(tab: BrowserTab) {
  wait(3s)
  tab.click("Record change")
  expect tab.has_text(css("dialog"), "has changed since")
  wait(1s)
  tab.click("Record change")
}

test "an amendment differs from the latest change only in what its planner typed"
    with scenarios, test_tabs {
  field = each("To route", "Stop name", "Pickup time", "Riders", "Reason (optional)")
  play(() => {
    office = open_office()
    move_stop(office.ann, "Birch", from: "1", to: "3")
    tab = open_sheet(office.ann, "1")
    tab.click("Change Birch")
    tab.click("Amend this change…")
    (typed, amended) = match field {
      "To route" => (route_id(office.ann, "2"), "2, Birch Road, 8h, 2, Low bridge")
      "Stop name" => ("Birch Lane", "5, Birch Lane, 8h, 2, Low bridge")
      "Pickup time" => ("09:00", "5, Birch Road, 9h, 2, Low bridge")
      "Riders" => ("7", "5, Birch Road, 8h, 7, Low bridge")
      else => ("Icy hill", "5, Birch Road, 8h, 2, Icy hill")
    }

    tab.type(field, typed)
    seen = Seen.of(line_of(office.cy, "3", "Birch").version)
    details = stop_at(office.cy, "5", "Birch Road")
    office.cy.send(Server.changes.alter_stop(seen, details, "Low bridge"))
    record_despite_warning(tab)
    expect pending_birch(office.ann) == amended
  })
}

test "an adjustment that replaces another planner's move takes nothing from it"
    with scenarios, test_tabs {
  play(() => {
    office = open_office()
    tab = open_sheet(office.ann, "1")
    tab.click("Change Birch")
    tab.click("Adjust time, name or riders…")
    tab.type("Riders", "6")
    seen = Seen.of(line_of(office.cy, "1", "Birch").version)
    office.cy.send(Server.changes.alter_stop(seen, stop_at(office.cy, "5", "Birch Road"), "Closer"))
    record_despite_warning(tab)
    expect pending_birch(office.ann) == "1, Birch, 7h, 6, "
  })
}

// Its route, name, hour, riders and reason.
fn pending_birch(client: TestClient) -> Text {
  change = helpers.group_of(client, "1").changes.first() else panic("a group has a change")
  :alter(_, stop) = change.effect else panic("it's only moved or adjusted")
  "{stop.route.number}, {stop.name}, {stop.time.hour}h, {stop.riders}, {change.reason}"
}

test "however a stop leaves a sheet and returns, its dialog stays closed"
    with scenarios, test_tabs {
  way = each("withdrawn", "sent elsewhere", "released and moved on")
  play(() => {
    office = open_office()
    move_stop(office.ann, "Birch", from: "1", to: "2")
    tab = open_sheet(office.bo, "2")
    tab.click("Change Birch")
    tab.click("Amend this change…")
    match way {
      "withdrawn" => helpers.withdraw(office.ann, "1", "Birch")
      "sent elsewhere" => move_stop(office.ann, "Birch", from: "1", to: "3")
      else => {
        mark_and_release(office, "2", march(8))
        move_stop(office.ann, "Birch", from: "2", to: "1")
        mark_and_release(office, "2", march(9))
      }
    }

    wait(3s)
    expect tab.count(css("dialog")) == 0
    move_stop(office.ann, "Birch", from: "1", to: "2")
    wait(3s)
    expect tab.is_visible("Change Birch") and tab.count(css("dialog")) == 0
  })
}
