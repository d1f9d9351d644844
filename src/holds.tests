import calls { Seen }
import test_tabs { css, wait }
import server/scenarios { kill, move_clock, start }
import ./calendar
import ./helpers {
  Office, agree, april, choices_of, dates, drop_agreement, group_of, march, mark_all_ready,
  mark_ready, may, move_date, move_stop, open, open_release_dialog, release, retime, sheet_of,
  summaries, withdraw,
}
import ./main { play }
import ./bus_routes
import ./offices { add_gum, open_with_birch_released, with_cedar_released, with_gum_ahead }
import ./stops
import ./reviews

// The group's card and a refusal of the day before have to give this date and this reason.
fn expect_held(office: Office, number: Str, until: Date, reason: Str) {
  expect group_of(office.cy, number).hold == Hold { until, reason }
  expect group_of(office.director, number).may_start_within?.first == until
  for day in [march(3), calendar.day_before(until)] {
    expect release(office.director, number, day) fails e
      and e.message == "Choose {words.date(until)} or later. {reason}"
  }
}

const ann_hasnt_agreed = "Ann (Route 1) hasn't agreed to go ahead of a release that starts then."
const birch_is_changed = "A release that starts then also changes Birch."

test "a group starts ahead of a coming release once its planner agrees" with scenarios {
  play(() => {
    office = open_with_birch_released()
    add_gum(office.ann)
    mark_ready(office.ann, "1")
    expect_held(office, "1", april(5), ann_hasnt_agreed)
    agree(office.ann, "1", april(5))
    group = group_of(office.director, "1")
    expect group.hold is none and group.may_start_within?.first == march(2)

    release(office.director, "1", march(3))
    expect dates(office.bo) == [april(5), march(3)]
    expect summaries(office.bo, "1") == [
      "Alder, Birch, Cedar: 9 riders",
      "Alder, Birch, Gum added, Cedar: 12 riders",
      "Alder, Birch to 2, Gum, Cedar: 8 riders",
    ]

    move_clock(48h)
    kill()
    start([])
    expect summaries(office.bo, "1")[0] == "Alder, Birch, Gum, Cedar: 12 riders"
    expect summaries(office.bo, "2")[0] == "Dogwood: 8 riders"
    expect office.bo.send(Server.bus_routes.list()).map(it => it.stops) == [4, 1, 2]
    expect office.bo.send(Server.stops.list()).filter(it => it.today?.route.number == "1").size == 4
  })
}

test "the planner of every route that they share has to agree" with scenarios {
  play(() => {
    office = open_with_birch_released()
    move_stop(office.ann, "Cedar", from: "1", to: "2")
    move_stop(office.cy, "Elm", from: "3", to: "2")
    expect group_of(office.cy, "3").hold?.reason
      == "Ann (Route 1) and Bo (Route 2) haven't agreed to go ahead of a release that starts then."
    mark_all_ready(office)
    agree(office.ann, "1", april(5))
    expect choices_of(office.cy, "3").offered == []
    expect_held(
      office,
      "2",
      april(5),
      "Bo (Route 2) hasn't agreed to go ahead of a release that starts then.",
    )

    for_bo = Server.reviews.agree(Seen.of(choices_of(office.bo, "2").version), april(5))
    expect each(office.ann, office.director).send(for_bo) fails e and e.kind is :forbidden
    office.bo.send(for_bo)
    release(office.director, "2", march(3))
    expect sheet_of(office.bo, "2").editions.map(it => it.period)
      == [:today, :from(march(3)), :from(april(5))]
    expect summaries(office.bo, "2") == [
      "Dogwood: 8 riders",
      "Dogwood, Elm from 3, Cedar from 1: 15 riders",
      "Dogwood, Birch from 1, Elm, Cedar: 19 riders",
    ]
  })
}

test "a stop in common holds a group back, until its change is withdrawn" with scenarios {
  play(() => {
    office = open_with_birch_released()
    retime(office.bo, "2", "Birch", 12)
    retime(office.bo, "2", "Dogwood", 6)
    mark_ready(office.bo, "2")
    expect choices_of(office.bo, "2").offered == []
    expect agree(office.bo, "2", april(5)) fails e and e.message.contains("also changes Birch")
    expect_held(office, "2", april(5), birch_is_changed)
    withdraw(office.bo, "2", "Birch")
    agree(office.bo, "2", april(5))
    release(office.director, "2", march(3))
  })
}

test "an agreement covers the releases that it did, wherever their dates move" with scenarios {
  play(() => {
    office = with_cedar_released()
    retime(office.ann, "1", "Alder", 2)
    expect choices_of(office.ann, "1").offered.map(it => it.before) == [april(5), may(3)]
    agree(office.ann, "1", may(3))
    expect_held(office, "1", april(5), ann_hasnt_agreed)
    move_date(office.director, 1, march(22))
    move_date(office.director, 2, april(26))
    expect sheet_of(office.bo, "1").agreement?.before == april(26)
    expect_held(office, "1", march(22), ann_hasnt_agreed)
    release(office.director, "1", march(29))
    expect dates(office.bo) == [march(22), april(26), march(29)]
  })
}

test "a release that moves past the agreed date isn't covered by that" with scenarios {
  play(() => {
    office = with_cedar_released()
    retime(office.ann, "1", "Alder", 2)
    agree(office.ann, "1", may(3))
    move_date(office.director, 2, may(17))
    move_date(office.director, 1, may(10))
    expect_held(office, "1", may(10), ann_hasnt_agreed)
  })
}

test "a release that went ahead may reach the other's date, but not pass it" with scenarios {
  play(() => {
    director = with_gum_ahead().director
    too_late = "Choose April 5, 2027 or earlier. A later release of these routes starts then."
    expect move_date(director, 2, april(6)) fails e and e.message == too_late
    move_date(director, 2, april(5))
    expect move_date(director, 2, april(6)) fails e and e.message == too_late
    move_date(director, 2, march(10))
    move_date(director, 1, march(10))
    expect move_date(director, 1, march(9)) fails e
      and e.message.starts_with("Choose March 10, 2027 or later.")
  })
}

test "a group that's given the same date follows, even if its planner agreed" with scenarios {
  play(() => {
    office = open_with_birch_released()
    add_gum(office.ann)
    if each(true, false) { agree(office.ann, "1", april(5)) } else { mark_ready(office.ann, "1") }
    release(office.director, "1", april(5))
    expect move_date(office.director, 2, april(4)) fails _
    expect move_date(office.director, 1, april(6)) fails _
    move_date(office.director, 2, april(6))
  })
}

test "a stop that's moved on waits for its first move, but not for other releases" with scenarios {
  play(() => {
    office = open_with_birch_released()
    retime(office.cy, "3", "Fir", 27)
    mark_ready(office.cy, "3")
    release(office.director, "3", may(3))
    move_stop(office.bo, "Birch", from: "2", to: "3")
    mark_ready(office.bo, "2")
    agree(office.cy, "3", may(3))
    expect_held(office, "3", april(5), birch_is_changed)
    release(office.director, "3", april(12))

    expect summaries(office.bo, "1")
      == ["Alder, Birch, Cedar: 9 riders", "Alder, Birch to 2, Cedar: 5 riders"]
    expect summaries(office.bo, "2")[1..]
      == ["Dogwood, Birch from 1: 12 riders", "Dogwood, Birch to 3: 8 riders"]
    expect summaries(office.bo, "3")[1..]
      == ["Birch from 2, Elm, Fir: 10 riders", "Birch, Elm, Fir adjusted: 10 riders"]
    expect ["1", "2", "3"].map(
      number => sheet_of(office.bo, number).editions[1..].map(it => it.period)
    ) == [[:from(april(5))], [:from(april(5)), :from(april(12))], [:from(april(12)), :from(may(3))]]
  })
}

test "a release that starts tomorrow holds nothing back" with scenarios {
  play(() => {
    office = open_with_birch_released()
    move_date(office.director, 1, march(2))
    retime(office.bo, "2", "Birch", 12)
    mark_ready(office.bo, "2")
    expect group_of(office.bo, "2").hold is none
    release(office.director, "2", march(2))
  })
}

// ## Through the page

test "everyone sees what holds a group back, and which marks agree" with scenarios, test_tabs {
  play(() => {
    office = open_with_birch_released()
    add_gum(office.ann)
    mark_ready(office.ann, "1")
    tab = open(each(office.cy, office.director), "/")
    expect tab.texts(css(".hold"))
      == ["The earliest date is Monday, April 5, 2027. {ann_hasnt_agreed}"]
    expect tab.count(css(".agreement")) == 0

    agree(office.ann, "1", april(5))
    wait(2s)
    expect tab.count(css(".hold")) == 0
    expect tab.texts(css(".agreement")) == ["Ann agrees to start before Mon, Apr 5"]
  })
}

test "the dialog refuses an earlier date with the reason, until the planner agrees"
    with scenarios, test_tabs {
  play(() => {
    office = open_with_birch_released()
    add_gum(office.ann)
    mark_ready(office.ann, "1")
    tab = open_release_dialog(office.director, "Route 1")
    expect tab.value("Starting date") == "2027-04-05"
    tab.type("Starting date", "2027-03-03")
    tab.click("Release group")
    expect tab.has_text(css("dialog"), "Choose April 5, 2027 or later. {ann_hasnt_agreed}")

    agree(office.ann, "1", april(5))
    wait(2s)
    tab.click("Release group")
    expect tab.texts(css(".upcoming strong")) == ["Wed, Mar 3", "Mon, Apr 5"]
  })
}

test "an agreement that's dropped stops a release whose dialog is open" with scenarios, test_tabs {
  play(() => {
    office = open_with_birch_released()
    add_gum(office.ann)
    agree(office.ann, "1", april(5))
    tab = open_release_dialog(office.director, "Route 1")
    expect tab.value("Starting date") == "2027-03-08"
    expect tab.has_text(css("dialog"), "The earliest possible is Tue, Mar 2.")
    tab.type("Starting date", "2027-03-03")
    drop_agreement(office.ann, "1")
    wait(each(0s, 2s))
    tab.click("Release group")
    expect tab.has_text(css("dialog"), "Choose April 5, 2027 or later. {ann_hasnt_agreed}")
    expect dates(office.bo) == [april(5)] and group_of(office.bo, "1").is_ready

    agree(office.ann, "1", april(5))
    move_stop(office.cy, "Elm", from: "3", to: "1")
    expect not helpers.is_ready(office.bo, "1")
    mark_all_ready(office)
    expect_held(office, "1", april(5), ann_hasnt_agreed)
  })
}
