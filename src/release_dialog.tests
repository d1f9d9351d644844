// A group is released only on what its dialog showed, whatever happens while that's open.
import test_tabs { css, wait }
import time { Date }
import server/scenarios { move_clock }
import ./bus_routes { RouteDetails }
import ./helpers {
  Office, add_stop, agree, april, dates, drop_agreement, group_of, march, mark_all_ready,
  mark_and_release, mark_ready, may, move_date, open_release_dialog, preview_lines, retime,
  take_back,
}
import ./main { play }
import ./offices { add_gum, open_office, open_with_birch_released, with_birch_moving_twice }
import ./people { invited }

fn with_gum_ready(is_agreed: Bool) -> Office {
  office = open_with_birch_released()
  add_gum(office.ann)
  if is_agreed { agree(office.ann, "1", april(5)) } else { mark_ready(office.ann, "1") }
  office
}

// A scene starts at 9 on the Monday before.
fn go_to_five_before_march_8() { move_clock(24h * 6 + 14h + 55m) }

// ## Its date

test "the date that's suggested waits for an earlier release of the same route"
    with scenarios, test_tabs {
  play(() => {
    office = with_birch_moving_twice()
    add_stop(office.cy, "3", "Ivy")
    mark_all_ready(office)
    tab = open_release_dialog(office.director, "Route 3")
    expect tab.value("Starting date") == "2027-03-15"
    expect tab.has_text(css("dialog"), "The earliest possible is Mon, Mar 15.")
  })
}

test "the date that's suggested is allowed, even if no Monday is" with scenarios, test_tabs {
  play(() => {
    office = open_office()
    add_stop(office.cy, "3", "Ivy")
    mark_and_release(office, "3", march(366))
    add_stop(office.cy, "3", "Juniper")
    mark_all_ready(office)
    tab = open_release_dialog(office.director, "Route 3")
    expect tab.value("Starting date") == "2028-02-29"
  })
}

test "a suggested date stays when an agreement is dropped, until the dialog is opened again"
    with scenarios, test_tabs {
  play(() => {
    office = with_gum_ready(true)
    tab = open_release_dialog(office.director, "Route 1")
    expect tab.value("Starting date") == "2027-03-08"
    drop_agreement(office.ann, "1")
    wait(1m)
    expect tab.value("Starting date") == "2027-03-08"
    tab.click("Release group")
    expect tab.has_text(css("dialog"), "Choose April 5, 2027 or later. Ann (Route 1) hasn't agreed")
    expect dates(office.bo) == [april(5)]

    tab.click("Cancel")
    tab.click("Release Route 1")
    expect tab.value("Starting date") == "2027-04-05"
    tab.click("Release group")
    expect dates(office.bo) == [april(5), april(5)]
  })
}

test "a suggested date stays when a planner agrees, or another release moves"
    with scenarios, test_tabs {
  agrees = each(true, false)
  play(() => {
    office = with_gum_ready(false)
    tab = open_release_dialog(office.director, "Route 1")
    expect tab.value("Starting date") == "2027-04-05"
    if agrees { agree(office.ann, "1", april(5)) } else { move_date(office.director, 1, may(3)) }
    wait(1m)
    expect tab.value("Starting date") == "2027-04-05"
    tab.click("Release group")
    expect dates(office.bo) == if agrees { [april(5), april(5)] } else { [may(3)] }
    expect agrees or tab.has_text(css("dialog"), "Choose May 3, 2027 or later.")
  })
}

test "a suggested date stays at midnight, and is then refused" with scenarios, test_tabs {
  play(() => {
    office = open_with_birch_released()
    retime(office.cy, "3", "Fir", 27)
    mark_ready(office.cy, "3")
    go_to_five_before_march_8()
    tab = open_release_dialog(office.director, "Route 3")
    expect tab.value("Starting date") == "2027-03-08"
    wait(10m)
    expect tab.has_text(css("dialog"), "The earliest possible is Tue, Mar 9.")
    expect tab.value("Starting date") == "2027-03-08"
    tab.click("Release group")
    expect tab.has_text(css("dialog"), "Choose a day after today")
    expect dates(office.bo) == [april(5)]
  })
}

// Each way in which the earliest date of Gum's group can change.
type Shift = agreed | dropped | marked_again | birch_sooner | birch_later | midnight

fn shift_earliest_date(office: Office, shift: Shift) {
  match shift {
    :agreed => agree(office.ann, "1", april(5))
    :dropped => drop_agreement(office.ann, "1")
    :marked_again => {
      take_back(office.ann, "1")
      mark_ready(office.ann, "1")
    }
    :birch_sooner => move_date(office.director, 1, march(22))
    :birch_later => move_date(office.director, 1, may(3))
    :midnight => move_clock(10m)
  }
}

test "a group is released for the date that the director read, or they're told why it can't be"
    with scenarios, test_tabs {
  set_time_limit(2m)
  (is_agreed, is_typed, shift) = (each(false, true), each(false, true), each(Shift.all))
  play(() => {
    office = with_gum_ready(is_agreed)
    go_to_five_before_march_8()
    tab = open_release_dialog(office.director, "Route 1")
    if is_typed { tab.type("Starting date", "2027-04-12") }
    chosen = Date.parse(tab.value("Starting date")) else panic("a date is suggested")
    shift_earliest_date(office, shift)
    wait(1m)
    window = group_of(office.director, "1").may_start_within else panic("they're a director")

    // The first press may be stopped, if the dialog has something new to show.
    for _ in 0..2 {
      if tab.count(css("dialog")) == 0 { break }
      expect tab.value("Starting date") == "{chosen}"
      tab.click("Release group")
    }

    if window.has(chosen) {
      expect dates(office.bo)[1..] == [chosen]
    } else {
      expect dates(office.bo).size == 1 and tab.has_text(css(".form-error"), "Choose ")
    }
  })
}

// ## What it goes ahead of, and its warnings

test "a late press is refused if the group would now go ahead of a release that wasn't shown"
    with scenarios, test_tabs {
  moved_to = each(april(19), april(6))
  play(() => {
    office = with_gum_ready(true)
    (di, _) = invited("Di", :director)
    tab = open_release_dialog(office.director, "Route 1")
    tab.type("Starting date", "2027-04-12")
    expect preview_lines(tab) == []
    tab.set_network(:late_request(20s))
    tab.click("Release group")
    move_date(di, 1, moved_to)
    tab.set_network(:ok)
    wait(25s)
    if moved_to == april(19) {
      expect dates(di) == [april(19)] and tab.has_text(css(".form-error"), "changed since")
      expect tab.value("Starting date") == "2027-04-12"
      expect preview_lines(tab) == [
        "This goes ahead of the release of Routes 1 and 2 on Mon, Apr 19.",
        "Route 1 will be 2 over its seats from Mon, Apr 12 to Sun, Apr 18.",
      ]
      tab.click("Release group")
    }

    expect dates(di) == [moved_to, april(12)]
  })
}

// When the page hears of a change: after its press was sent, or just before.
type Heard = too_late | just_before

test "the first press releases a group just if a new dialog would show the same for that day"
    with scenarios, test_tabs {
  set_time_limit(2m)
  (chosen, moved_to) = (each(march(29), april(5), april(12)), each(march(22), april(5), april(19)))
  heard = each(Heard.all)
  play(() => {
    office = with_gum_ready(true)
    (di, _) = invited("Di", :director)
    tab = open_release_dialog(office.director, "Route 1")
    tab.type("Starting date", "{chosen}")
    shown = preview_lines(tab)
    if heard is :too_late {
      tab.set_network(:late_request(20s))
      tab.click("Release group")
    }

    // A new name for a route outside the group changes neither the releases nor the warnings.
    move_date(di, 1, moved_to)
    office.edit_route("2", it => RouteDetails { ..it, name: "Lakeside" })
    other_tab = open_release_dialog(di, "Route 1")
    other_tab.type("Starting date", "{chosen}")
    current = preview_lines(other_tab)
    tab.set_network(:ok)
    wait(25s)
    if heard is :just_before { tab.click("Release group") }

    if current != shown {
      expect dates(di) == [moved_to] and tab.has_text(css("dialog"), "changed since")
      expect tab.value("Starting date") == "{chosen}" and preview_lines(tab) == current
      tab.click("Release group")
    }

    expect dates(di) == [moved_to, chosen]
  })
}

test "a date that's only allowed by the time that its press arrives isn't released unseen"
    with scenarios, test_tabs {
  play(() => {
    office = with_gum_ready(each(false, true))
    tab = open_release_dialog(office.director, "Route 1")
    tab.type("Starting date", "2027-03-08")
    drop_agreement(office.ann, "1")
    wait(5s)
    expect preview_lines(tab) == []
    tab.set_network(:late_request(20s))
    tab.click("Release group")
    agree(office.ann, "1", april(5))
    tab.set_network(:ok)
    wait(25s)
    expect dates(office.bo) == [april(5)] and tab.has_text(css(".form-error"), "changed since")
    expect preview_lines(tab).size == 2
    tab.click("Release group")
    expect dates(office.bo) == [april(5), march(8)]
  })
}

test "a change to one date's preview doesn't stop a press for another" with scenarios, test_tabs {
  play(() => {
    office = with_gum_ready(true)
    tab = open_release_dialog(office.director, "Route 1")
    if each(true, false) {
      drop_agreement(office.ann, "1")
    } else {
      move_date(office.director, 1, april(6))
    }

    wait(1m)
    tab.type("Starting date", "2027-04-12")
    tab.click("Release group")
    expect dates(office.bo)[1..] == [april(12)]
  })
}

test "a change to both the group and its warnings stops only one press" with scenarios, test_tabs {
  play(() => {
    office = with_gum_ready(true)
    tab = open_release_dialog(office.director, "Route 1")
    office.edit_route("1", it => RouteDetails { ..it, seats: 9 })
    agree(office.ann, "1", april(5))
    move_date(office.director, 1, april(6))
    wait(each(0s, 2s))
    tab.click("Release group")
    expect dates(office.bo) == [april(6)] and tab.has_text(css("dialog"), "changed since")
    wait(2s)
    tab.click("Release group")
    expect dates(office.bo) == [april(6), march(8)]
  })
}
