import test_tabs { BrowserTab, css, wait }
import server/scenarios { TestClient }
import ./helpers {
  Office, add_stop, is_ready, move_stop, open, open_sheet, route_id, sheet_of, withdraw,
}
import ./main { play }
import ./bus_routes { RouteDetails }
import ./offices { add_gum, open_office, open_with_birch_released }
import ./people { id_of }

test "only a route's planner can mark it ready, or take the mark back" with scenarios {
  play(() => {
    office = open_office()
    move_stop(office.bo, "Birch", from: "1", to: "2")
    other = each(office.bo, office.director)
    expect helpers.mark_ready(other, "1") fails e
      and e.message == "Only Ann can do that for Route 1."
    helpers.mark_ready(office.ann, "1")
    expect helpers.take_back(other, "1") fails e and e.kind is :forbidden
    expect is_ready(other, "1") and not is_ready(other, "2")
  })
}

test "a sheet with no pending changes can't be marked ready" with scenarios {
  play(() => {
    expect helpers.mark_ready(open_office().ann, "1") fails e and e.message == nothing_pending
  })
}

fn ready_routes(client: TestClient) -> List<Text> {
  numbers: List<Text> = ["1", "2", "3", "4", "5"]
  numbers.filter(number => is_ready(client, number))
}

// Routes 1 and 2 share a move, Routes 3 and 4 each have a new stop, and all four are ready.
fn office_with_marks() -> Office {
  office = open_office()
  move_stop(office.ann, "Birch", from: "1", to: "2")
  add_stop(office.cy, "3", "Ivy")
  add_stop(office.ann, "4", "Juniper")
  for (planner, number) in [
    (office.ann, "1"),
    (office.bo, "2"),
    (office.cy, "3"),
    (office.ann, "4"),
  ] {
    helpers.mark_ready(planner, number)
  }

  office
}

test "a new change clears the marks of the routes that it touches, and no others" with scenarios {
  play(() => {
    office = office_with_marks()
    move_stop(office.cy, "Cedar", from: "2", to: "3")
    expect ready_routes(office.ann) == ["1", "4"]
  })
}

test "withdrawing a change clears its routes' marks" with scenarios {
  play(() => {
    office = office_with_marks()
    withdraw(office.bo, "2", "Birch")
    expect ready_routes(office.ann) == ["3", "4"]
  })
}

test "amending a move clears the marks of its old route and its new one" with scenarios {
  play(() => {
    office = office_with_marks()
    add_stop(office.bo, "2", "Larch")
    helpers.mark_ready(office.bo, "2")
    move_stop(office.ann, "Birch", from: "1", to: "3")
    expect ready_routes(office.ann) == ["4"]
  })
}

test "a sheet isn't marked ready if it has changed since its planner saw it" with scenarios {
  play(() => {
    office = open_office()
    add_stop(office.ann, "1", "Aspen")
    seen = Seen.of(sheet_of(office.ann, "1").version)
    move_stop(office.bo, "Cedar", from: "2", to: "1")
    expect office.ann.send(Server.reviews.mark_ready(seen)) fails e
      and e.message.contains("changed since you saw it")
    expect not is_ready(office.ann, "1")
  })
}

// ## Through the page

test "a planner marks their sheet ready, and takes that back" with scenarios, test_tabs {
  play(() => {
    office = open_office()
    tab = open_sheet(office.ann, "1")
    expect tab.texts(css(".review h2")) == ["No pending changes"]
    move_stop(office.bo, "Birch", from: "1", to: "2")
    bos = open_sheet(office.bo, "1")
    expect bos.texts(css(".review h2")) == ["Waiting for Ann"] and not bos.is_visible("Mark ready")

    wait(2s)
    tab.click("Mark ready")
    expect tab.texts(css(".review h2")) == ["Marked ready"] and is_ready(office.bo, "1")
    tab.click("Take back my mark")
    expect tab.texts(css(".review h2")) == ["Waiting for you"] and not is_ready(office.bo, "1")
  })
}

test "Mark ready is refused once if a change has just appeared" with scenarios, test_tabs {
  play(() => {
    office = open_office()
    add_stop(office.ann, "1", "Aspen")
    tab = open_sheet(office.ann, "1")
    move_stop(office.bo, "Cedar", from: "2", to: "1")
    wait(2s)
    tab.click("Mark ready")
    expect tab.has_text(css("body"), "has changed since") and not is_ready(office.ann, "1")
    tab.click("Mark ready")
    expect is_ready(office.ann, "1")
  })
}

test "Mark ready is refused once if a change has just cleared the mark" with scenarios, test_tabs {
  play(() => {
    office = open_office()
    add_stop(office.ann, "1", "Aspen")
    tab = open_sheet(office.ann, "1")
    tab.click("Mark ready")
    move_stop(office.bo, "Cedar", from: "2", to: "1")
    wait(2s)
    tab.click("Mark ready")
    expect tab.has_text(css("body"), "has changed since") and not is_ready(office.ann, "1")
  })
}

test "Mark ready is refused once if the changes were replaced, even with none in between"
    with scenarios, test_tabs {
  play(() => {
    office = open_office()
    move_stop(office.bo, "Cedar", from: "2", to: "1")
    tab = open_sheet(office.ann, "1")
    withdraw(office.bo, "2", "Cedar")
    wait(2s)
    expect tab.texts(css(".review h2")) == ["No pending changes"]
    move_stop(office.bo, "Dogwood", from: "2", to: "1")
    wait(2s)
    tab.click("Mark ready")
    expect tab.has_text(css("body"), "has changed since") and not is_ready(office.ann, "1")
    tab.click("Mark ready")
    expect is_ready(office.ann, "1")
  })
}

test "from another tab, one press shows the revised sheet, and another marks it ready"
    with scenarios, test_tabs {
  play(() => {
    office = open_with_birch_released()
    tab = open_sheet(office.ann, "1")
    tab.click("Today")
    move_stop(office.cy, "Fir", from: "3", to: "1")
    wait(2s)
    expect tab.texts(css(".review h2")) == ["Waiting for you"] and not tab.is_visible("Mark ready")
    tab.click("From Mon, Apr 5")
    expect tab.texts(css(".review h2")) == ["Waiting for you"] and not tab.is_visible("Mark ready")

    if each(false, true) {
      tab.double_click("Show the revised sheet")
    } else {
      tab.click("Show the revised sheet")
      expect tab.is_focused("Revised")
    }

    expect tab.texts(css(".stops strong")) == ["Alder", "Cedar", "Fir"]
    wait(1s)
    expect not is_ready(office.cy, "1")
    tab.click("Mark ready")
    expect is_ready(office.cy, "1")

    tab.click("Today")
    tab.click("Take back my mark")
    expect not is_ready(office.cy, "1") and not tab.is_visible("Mark ready")
  })
}

type NewWork = added | arrived | left | adjusted

// A stop's line says who recorded its change only while that's pending.
fn pending_shown(tab: BrowserTab) -> Int { tab.count(css(".stops .attribution")) }

test "Mark ready is offered just while all of the pending changes are on the page"
    with scenarios, test_tabs {
  set_time_limit(2m)
  (earlier_changes, opened_at, work) = (each(0, 1), each(0..3), each(NewWork.all))
  play(() => {
    office = open_with_birch_released()
    if earlier_changes > 0 { add_gum(office.ann) }
    tab = open_sheet(office.ann, "1")
    tab.click(tab.texts(css("[role=tab]")).get(opened_at) else return)
    match work {
      :added => add_stop(office.ann, "1", "Ivy")
      :arrived => move_stop(office.cy, "Fir", from: "3", to: "1")
      :left => move_stop(office.cy, "Cedar", from: "1", to: "3")
      :adjusted => helpers.retime(office.ann, "1", "Alder", 2)
    }

    wait(2s)
    for next in ["Today", "From Mon, Apr 5", "Revised", "Today"] {
      is_all_shown = pending_shown(tab) == earlier_changes + 1
      expect tab.is_visible("Mark ready") == is_all_shown
      expect tab.is_visible("Show the revised sheet") == not is_all_shown
      tab.click(next)
    }

    tab.click("Show the revised sheet")
    expect pending_shown(tab) == earlier_changes + 1
    tab.click("Mark ready")
    expect is_ready(office.cy, "1")
  })
}

test "a planner writes a note, agrees and drops that from any tab" with scenarios, test_tabs {
  play(() => {
    office = open_with_birch_released()
    add_gum(office.ann)
    tab = open_sheet(office.ann, "1")
    tab.click(each("Today", "From Mon, Apr 5"))
    tab.type(css("textarea"), "Timing the turn")
    tab.click("Save note")
    expect sheet_of(office.bo, "1").note == "Timing the turn"

    tab.click("Agree to start early…")
    expect tab.texts(css("dialog .gained strong")) == ["Gum", "Gum"]
    tab.click("Agree and mark ready")
    expect sheet_of(office.bo, "1").agreement is not none
    tab.click("Drop my agreement")
    expect sheet_of(office.bo, "1").agreement is none and is_ready(office.bo, "1")
  })
}

test "a planner hears that it's too late to take a mark back, even if there's new work"
    with scenarios, test_tabs {
  play(() => {
    office = open_office()
    move_stop(office.ann, "Birch", from: "1", to: "2")
    helpers.mark_all_ready(office)
    tab = open_sheet(office.bo, "2")
    tab.set_network(:late_request(20s))
    tab.click("Take back my mark")
    helpers.release(office.director, "2", helpers.march(8))
    move_stop(office.ann, "Alder", from: "1", to: "2")
    tab.set_network(:ok)
    wait(25s)
    expect tab.has_text(css("body"), "has changed since")
  })
}

fn leave_note(client: TestClient, number: Str) {
  sheet = sheet_of(client, number)
  _ = client.send(Server.reviews.set_note(sheet.route.id, Edit.of(sheet.note, "Timing the turn")))
}

test "a planner says what they're waiting for, until they mark it ready" with scenarios, test_tabs {
  play(() => {
    office = open_office()
    move_stop(office.bo, "Birch", from: "1", to: "2")
    tab = open_sheet(office.ann, "1")
    tab.type(css("textarea"), "The school may move its bell")
    tab.click("Save note")
    expect leave_note(each(office.bo, office.director), "1") fails e and e.kind is :forbidden
    add_stop(office.ann, "1", "Ivy")
    expect open(office.director, "/").texts(css(".tile q")) == ["The school may move its bell"]
    expect open_sheet(office.bo, "1").texts(css(".review q")) == ["The school may move its bell"]

    helpers.mark_ready(office.ann, "1")
    expect sheet_of(office.bo, "1").note == ""
    expect leave_note(office.ann, "1") fails e and e.message.contains("already been marked ready")
  })
}

test "a note goes with its route's last pending change" with scenarios {
  play(() => {
    office = open_office()
    move_stop(office.ann, "Birch", from: "1", to: "2")
    leave_note(office.bo, "2")
    if each(true, false) {
      withdraw(office.ann, "1", "Birch")
    } else {
      move_stop(office.ann, "Birch", from: "1", to: "3")
    }

    add_stop(office.bo, "2", "Ivy")
    expect sheet_of(office.bo, "2").note == ""
  })
}

test "a note goes when its route is handed to another planner" with scenarios {
  play(() => {
    office = open_office()
    add_stop(office.ann, "1", "Ivy")
    id = route_id(office.ann, "1")
    _ = office.ann.send(Server.reviews.set_note(id, Edit.of("", "Asking the driver")))
    saved = office.director.send(Server.bus_routes.to_edit(id))
    edited = RouteDetails { ..saved, planner_id: id_of(office.bo) }
    _ = office.director.send(Server.bus_routes.update(id, Edit.of(saved, edited)))
    expect sheet_of(office.bo, "1").note == ""
  })
}

test "a sheet counts its pending changes, and dates the latest" with scenarios, test_tabs {
  play(() => {
    office = open_office()
    add_stop(office.ann, "1", "Ivy")
    add_stop(office.ann, "4", "Juniper")
    wait(3h)
    move_stop(office.bo, "Cedar", from: "2", to: "1")
    wait(2h)
    expect open_sheet(office.cy, "1").texts(css(".review p"))
      == ["This sheet has 2 pending changes, the latest from 2 hours ago."]
  })
}
