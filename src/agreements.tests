import calls { Seen }
import test_tabs { css, wait }
import server/scenarios { TestClient, kill, move_clock, start }
import ./bus_routes { RouteDetails }
import ./helpers {
  agree, april, choices_of, drop_agreement, is_ready, march, mark_ready, may, move_date, move_stop,
  open_sheet, release, retime, sheet_of, summary_of,
}
import ./main { play }
import ./offices { add_gum, open_with_birch_released, with_cedar_released }

fn offered(client: TestClient, number: Str) -> List<Date> {
  choices_of(client, number).offered.map(it => it.before)
}

fn agreed_date(client: TestClient, number: Str) -> Date? {
  sheet_of(client, number).agreement?.before
}

test "each date comes with the sheet that would run before it" with scenarios {
  play(() => {
    office = with_cedar_released()
    add_gum(office.ann)
    move_stop(office.ann, "Elm", from: "3", to: "1")
    expect choices_of(office.ann, "1").offered.map(it => (it.before, summary_of(it.sheet))) == [
      (april(5), "Alder, Birch, Elm from 3, Gum added, Cedar: 17 riders"),
      (may(3), "Alder, Elm from 3, Gum added, Cedar: 13 riders"),
    ]
    expect offered(office.cy, "3") == [] and sheet_of(office.bo, "1").choices is none
  })
}

test "a date isn't offered if a release on or after it changes a pending stop" with scenarios {
  play(() => {
    office = with_cedar_released()
    move_stop(office.ann, "Birch", from: "2", to: "1")
    expect offered(office.ann, "1") == [may(3)]
    expect agree(office.ann, "1", april(5)) fails e
      and e.message
        == "The release on April 5, 2027 also changes Birch, so this sheet can't start before it."

    retime(office.ann, "1", "Cedar", 24)
    expect offered(office.ann, "1") == []
    expect choices_of(office.ann, "1").clashes
      == [Clash { starts: may(3), stops: ["Cedar"] }, Clash { starts: april(5), stops: ["Birch"] }]
    expect agree(office.ann, "1", each(april(5), may(3))) fails e and e.message.contains("Cedar")
    expect not is_ready(office.ann, "1")
  })
}

test "an agreement has to name one of the route's coming dates" with scenarios {
  play(() => {
    office = with_cedar_released()
    retime(office.bo, "2", "Dogwood", 6)
    expect agree(office.bo, "2", each(march(1), april(4), may(3))) fails e
      and e.message == "Choose one of this route's coming starting dates."
  })
}

test "an agreement is changed or dropped while its sheet stays ready" with scenarios {
  play(() => {
    office = with_cedar_released()
    add_gum(office.ann)
    mark_ready(office.ann, "1")
    ready = sheet_of(office.bo, "1").status
    expect agreed_date(office.bo, "1") is none
    move_clock(1h)
    for date in [april(5), may(3)] {
      agree(office.ann, "1", date)
      kill()
      start([])
      expect agreed_date(office.bo, "1") == date and sheet_of(office.bo, "1").status == ready
    }

    expect drop_agreement(each(office.bo, office.director), "1") fails e and e.kind is :forbidden
    drop_agreement(office.ann, "1")
    expect agreed_date(office.bo, "1") is none and sheet_of(office.bo, "1").status == ready
  })
}

type Ending = taken_back | changed | edited | released

test "whatever clears or uses up a mark ends its agreement" with scenarios {
  play(() => {
    office = with_cedar_released()
    add_gum(office.ann)
    agree(office.ann, "1", april(5))
    expect is_ready(office.bo, "1")
    match each(Ending.all) {
      :taken_back => helpers.take_back(office.ann, "1")
      :changed => move_stop(office.cy, "Elm", from: "3", to: "1")
      :edited => office.edit_route("1", it => RouteDetails { ..it, seats: 9 })
      :released => {
        release(office.director, "1", may(3))
        retime(office.ann, "1", "Alder", 2)
      }
    }

    // Dropping it late mustn't bring the mark back.
    drop_agreement(office.ann, "1")
    expect not is_ready(office.bo, "1")
    mark_ready(office.ann, "1")
    expect agreed_date(office.bo, "1") is none
  })
}

test "an agreement follows its releases as their dates move and pass" with scenarios, test_tabs {
  play(() => {
    office = with_cedar_released()
    add_gum(office.ann)
    agree(office.ann, "1", may(3))
    move_date(office.director, 1, march(2))
    move_date(office.director, 2, march(2))
    expect sheet_of(office.bo, "1").agreement == Agreement { before: march(2), is_partial: true }
    expect open_sheet(office.bo, "1").texts(css(".agreement"))
      == ["Ann agrees to start before only some of the releases on Tue, Mar 2."]
    move_date(office.director, 2, march(3))
    expect sheet_of(office.bo, "1").agreement == Agreement { before: march(3), is_partial: false }
    move_clock(48h)
    expect agreed_date(office.bo, "1") is none and is_ready(office.bo, "1")
  })
}

test "a date that moves refuses an agreement that was made without it, but not a plain mark"
    with scenarios {
  play(() => {
    office = with_cedar_released()
    add_gum(office.ann)
    seen = choices_of(office.ann, "1").version
    if each(true, false) {
      move_date(office.director, 1, april(12))
    } else {
      // May 3 is still one of the dates, but it's now that of both releases.
      move_date(office.director, 1, may(3))
    }

    expect office.ann.send(Server.reviews.agree(Seen.of(seen), may(3))) fails e
      and e.message.contains("changed since you saw it")
    office.ann.send(Server.reviews.mark_ready(Seen.of(seen.sheet)))
  })
}

// ## Through the page

test "a planner sees the sheets that could run, agrees, and drops that" with scenarios, test_tabs {
  play(() => {
    office = open_with_birch_released()
    add_gum(office.ann)
    tab = open_sheet(office.ann, "1")
    tab.click("Mark ready")
    expect is_ready(office.bo, "1") and agreed_date(office.bo, "1") is none
    expect tab.is_visible("8 riders, 10 seats")

    tab.click("Agree to start early…")
    expect tab.texts(css("dialog h3")) == ["Before Mon, Apr 5", "From Mon, Apr 5"]
    expect tab.texts(css("dialog .stops strong"))
      == ["Alder", "Birch", "Gum", "Cedar", "Alder", "Gum", "Cedar"]
    expect tab.texts(css("dialog .gained strong")) == ["Gum", "Gum"]
    expect tab.texts(css("dialog .badge")) == ["2 over", "New stop", "New stop"]
    expect tab.is_visible("12 riders, 10 seats")
    tab.click("Agree")
    expect tab.count(css("dialog")) == 0 and tab.texts(css(".review h2")) == ["Marked ready"]

    bos = open_sheet(office.bo, "1")
    expect bos.is_visible("Ann agrees to start before Mon, Apr 5.")
    expect not bos.is_visible("Starting early")
    tab.click("Drop my agreement")
    expect tab.count(css(".agreement")) == 0 and tab.texts(css(".review h2")) == ["Marked ready"]
  })
}

test "a planner chooses among the dates, and changes their mind" with scenarios, test_tabs {
  play(() => {
    office = with_cedar_released()
    retime(office.ann, "1", "Alder", 2)
    tab = open_sheet(office.ann, "1")
    tab.click("Agree to start early…")
    expect tab.texts(css("dialog label")) == ["Monday, April 5, 2027", "Monday, May 3, 2027"]
    expect tab.texts(css("dialog h3"))
      == ["Before Mon, Apr 5", "Before Mon, May 3", "From Mon, May 3"]
    tab.click("Monday, May 3, 2027")
    expect tab.texts(css("dialog h3")) == ["Before Mon, May 3", "From Mon, May 3"]
    expect tab.texts(css("dialog .time")) == ["7:02 AM", "7:20 AM", "7:02 AM", "7:22 AM"]
    tab.click("Agree and mark ready")
    expect agreed_date(office.bo, "1") == may(3) and is_ready(office.bo, "1")

    tab.click("Change my agreement…")
    expect tab.is_checked("Monday, May 3, 2027")
    tab.click("Monday, April 5, 2027")
    tab.click("Agree")
    expect agreed_date(office.bo, "1") == april(5)
  })
}

test "a sheet names the stop that keeps a date from being offered" with scenarios, test_tabs {
  play(() => {
    office = open_with_birch_released()
    retime(office.bo, "2", "Dogwood", 6)
    tab = open_sheet(office.bo, "2")
    tab.click("Agree to start early…")
    retime(office.bo, "2", "Birch", 12)
    wait(2s)
    expect tab.count(css("dialog")) == 0 and not tab.is_visible("Agree to start early…")
    expect tab.texts(css(".clash")) == [
      "The release on Monday, April 5, 2027 also changes Birch, so this sheet can't start before it.",
    ]

    helpers.withdraw(office.bo, "2", "Birch")
    wait(2s)
    expect tab.count(css("dialog")) == 0 and tab.count(css(".clash")) == 0
    retime(office.cy, "3", "Elm", 16)
    expect not open_sheet(office.cy, "3").is_visible("Starting early")
  })
}

type Opened = before_the_move | after_the_move | press_is_late

test "an agreement from before a date moved is refused, and the plain mark stays"
    with scenarios, test_tabs {
  opened = each(Opened.all)
  play(() => {
    office = open_with_birch_released()
    add_gum(office.ann)
    mark_ready(office.ann, "1")
    tab = open_sheet(office.ann, "1")
    if opened is not :after_the_move { tab.click("Agree to start early…") }
    if opened is :press_is_late {
      tab.set_network(:late_request(20s))
      tab.click("Agree")
    }

    move_date(office.director, 1, april(12))
    tab.set_network(:ok)
    wait(25s)
    if opened is :after_the_move { tab.click("Agree to start early…") }
    if opened is not :press_is_late { tab.click("Agree") }
    expect tab.has_text(css("dialog"), "has changed since")
    expect is_ready(office.bo, "1") and agreed_date(office.bo, "1") is none

    expect tab.is_checked("Monday, April 12, 2027")
    tab.click("Agree")
    expect agreed_date(office.bo, "1") == april(12)
  })
}
