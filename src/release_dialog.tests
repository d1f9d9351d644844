// A group is released only on what its dialog showed, whatever happens while that's open.
import test_tabs { BrowserTab, css, wait }
import time { Date }
import server/scenarios { move_clock }
import ./helpers {
  Office, add_gum, agree, april, drop_agreement, mark_ready, may, move_date, open,
  open_with_birch_released, retime,
}
import ./main { play }
import ./release_days { dates }

fn open_dialog(office: Office, number: Str) -> BrowserTab {
  tab = open(office.director, "/")
  tab.click("Release Route {number}")
  tab
}

fn with_gum_ready(is_agreed: Bool) -> Office {
  office = open_with_birch_released()
  add_gum(office.ann)
  if is_agreed { agree(office.ann, "1", april(5)) } else { mark_ready(office.ann, "1") }
  office
}

// ## Its date

test "a suggested date stays when an agreement is dropped, until the dialog is opened again"
    with scenarios, test_tabs {
  play(() => {
    office = with_gum_ready(true)
    tab = open_dialog(office, "1")
    expect tab.value("Starting date") == "2027-03-08"
    drop_agreement(office.ann, "1")
    wait(1m)
    expect tab.value("Starting date") == "2027-03-08"
    tab.click("Release group")
    expect tab.has_text(css("dialog"), "Choose April 5, 2027 or later. Ann (Route 1) hasn't agreed")
    expect dates(office.bo) == [april(5)]

    tab.click("Cancel")
    tab.click("Release Route 1")
    expect tab.value("Starting date") == "2027-04-05"
    tab.click("Release group")
    expect dates(office.bo) == [april(5), april(5)]
  })
}

test "a suggested date stays when a planner agrees, or another release moves"
    with scenarios, test_tabs {
  agrees = each(true, false)
  play(() => {
    office = with_gum_ready(false)
    tab = open_dialog(office, "1")
    expect tab.value("Starting date") == "2027-04-05"
    if agrees { agree(office.ann, "1", april(5)) } else { move_date(office.director, 1, may(3)) }
    wait(1m)
    expect tab.value("Starting date") == "2027-04-05"
    tab.click("Release group")
    expect dates(office.bo) == if agrees { [april(5), april(5)] } else { [may(3)] }
    expect agrees or tab.has_text(css("dialog"), "Choose May 3, 2027 or later.")
  })
}

test "a suggested date stays at midnight, and is then refused" with scenarios, test_tabs {
  play(() => {
    office = open_with_birch_released()
    retime(office.cy, "3", "Fir", 27)
    mark_ready(office.cy, "3")
    move_clock(24h * 6 + 14h + 55m)  // to 11:55 PM on Sunday, March 7
    tab = open_dialog(office, "3")
    expect tab.value("Starting date") == "2027-03-08"
    wait(10m)
    expect tab.has_text(css("dialog"), "The earliest possible is Tue, Mar 9.")
    expect tab.value("Starting date") == "2027-03-08"
    tab.click("Release group")
    expect tab.has_text(css("dialog"), "Choose a day after today")
    expect dates(office.bo) == [april(5)]
  })
}
