// People decide only on what they were shown. This tries each button that decides on a sheet, a
// group or a day's releases, with each way that those can change.
import test_tabs { BrowserTab, css, wait }
import server/scenarios
import ./bus_routes { RouteDetails }
import ./helpers {
  Office, april, choose_move, dates, march, mark_all_ready, mark_and_release, move_day, move_stop,
  open, open_sheet, withdraw,
}
import ./main { play }
import ./board
import ./offices { open_office, open_term, release_fir }

type Press = mark_ready | agree | drop_agreement | take_back | release

// What happens to Route 2 while a press is on its way.
type Meanwhile = added | amended | withdrawn | replaced | renumbered | renamed | resized

fn press_slowly(office: Office, press: Press) -> BrowserTab {
  if press is not :mark_ready { mark_all_ready(office) }
  if press is :drop_agreement { helpers.agree(office.bo, "2", march(2)) }
  tab = if press is :release { open(office.director, "/") } else { open_sheet(office.bo, "2") }
  if press is :release { tab.click("Release Routes 1 and 2") }
  if press is :agree { tab.click("Agree to start early…") }
  tab.set_network(:late_request(20s))
  tab.click(match press {
    :mark_ready => "Mark ready"
    :agree => "Agree"
    :drop_agreement => "Drop my agreement"
    :take_back => "Take back my mark"
    :release => "Release group"
  })

  tab
}

fn change_route_2(office: Office, meanwhile: Meanwhile) {
  match meanwhile {
    :added => move_stop(office.ann, "Beech", from: "1", to: "2")
    :amended => move_stop(office.ann, "Alder", from: "1", to: "3")
    :withdrawn => withdraw(office.ann, "1", "Alder")
    :replaced => {
      mark_and_release(office, "2", march(2))
      move_stop(office.ann, "Beech", from: "1", to: "2")
    }
    :renumbered => office.edit_route("2", it => RouteDetails { ..it, number: "2A" })
    :renamed => office.edit_route("2", it => RouteDetails { ..it, name: "Lakeside" })
    :resized => office.edit_route("2", it => RouteDetails { ..it, seats: 5 })
  }
}

test "a press that arrives after its subject has changed does nothing, and says so"
    with scenarios, test_tabs {
  set_time_limit(2m)
  (press, meanwhile) = (each(Press.all), each(Meanwhile.all))
  play(() => {
    office = open_office()
    if press is :agree | :drop_agreement {
      helpers.add_stop(office.bo, "2", "Ivy")
      mark_and_release(office, "2", march(2))
    }

    for name in ["Alder", "Birch"] { move_stop(office.ann, name, from: "1", to: "2") }
    tab = press_slowly(office, press)
    change_route_2(office, meanwhile)

    // A missing mark mustn't be what stops it.
    if press is not :mark_ready { mark_all_ready(office) }
    number = if meanwhile is :renumbered { "2A" } else { "2" }
    if press is :drop_agreement { helpers.agree(office.bo, number, march(2)) }
    board = office.cy.send(Server.board.board())
    tab.set_network(:ok)
    wait(25s)
    expect office.cy.send(Server.board.board()) == board
    expect tab.has_text(css("body"), "has changed since")
  })
}

// What happens to April 5 while the press that moves its releases is on its way.
type DayChange = released | joined | left | swapped | moved

test "a press that arrives after its day's releases have changed moves none, and says so"
    with scenarios, test_tabs {
  change = each(DayChange.all)
  play(() => {
    office = open_term()
    tab = open(office.director, "/releases")
    choose_move(tab, 2, april(19), is_whole_day: true)
    tab.set_network(:late_request(20s))
    tab.click("Save date")
    if change is :released { release_fir(office, april(5)) }
    if change is :joined | :swapped { helpers.move_date(office.director, 4, april(5)) }
    if change is :left | :swapped { helpers.move_date(office.director, 1, april(2)) }
    if change is :moved { _ = move_day(office.director, april(5), april(6)) }

    expected = dates(office.cy)
    tab.set_network(:ok)
    wait(25s)
    expect dates(office.cy) == expected
    expect tab.has_text(css("dialog"), "That day's releases have changed since you saw them")
  })
}
