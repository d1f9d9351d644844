// move_date_dialog.tests has the page's side of these, and the seat warnings.
import test_tabs { css, wait }
import server/scenarios { kill, move_clock, start }
import ./account { signed_in }
import ./helpers {
  agree, april, dates, is_ready, march, mark_and_release, move_date, move_day, open, release,
  retime, seen_day, sheet_of,
}
import ./main { play }
import ./offices {
  add_gum, open_term, open_with_birch_released, release_fir, three_on, with_birch_moving_twice,
}
import ./people { invited }
import ./stops

// ## One release

test "a date can't be moved past another release of the same route" with scenarios {
  play(() => {
    director = with_birch_moving_twice().director
    expect move_date(director, 1, march(16)) fails e
      and e.message
        == "Choose March 15, 2027 or earlier. A later release of these routes starts then."
    expect move_date(director, 2, march(7)) fails e
      and e.message.starts_with("Choose March 8, 2027 or later.")
    move_date(director, 2, march(22))
    move_date(director, 1, march(16))
    expect dates(director) == [march(16), march(22)]
  })
}

test "only a director moves a date, and only until it has come" with scenarios, test_tabs {
  play(() => {
    office = with_birch_moving_twice()
    expect move_date(office.bo, 1, march(9)) fails e and e.kind is :forbidden
    expect not open(office.bo, "/releases").is_visible("Move the date of release 1")
    move_date(office.director, 1, march(2))
    out_of_date = Server.date_moves.move_one(1, Edit.of(march(8), march(9)))
    expect office.director.send(out_of_date) fails _
    wait(15h)
    expect move_date(office.director, 1, march(9)) fails e
      and e.message == "That release has already started, so its date can't be moved."

    tab = open(office.director, "/releases")
    expect tab.texts(css(".status"))
      == ["Starts Monday, March 15, 2027", "In effect since Tuesday, March 2, 2027"]
    expect not tab.is_visible("Move the date of release 1")
  })
}

// ## A whole day

// Each stop's name, route and minute past seven.
fn served_today() -> List<Text> {
  served = signed_in("Bo").send(Server.stops.list()).filter_map(it => it.today)
  served.map(it => "{it.name} {it.route.number} {it.time.minute}").sorted()
}

test "a day's releases all start on their new date, even after a restart" with scenarios {
  play(() => {
    expect move_day(open_term().director, april(5), april(19)) == 3
    move_clock(24h * 48)  // to April 18
    kill()
    start([])
    expect served_today() == [
      "Alder 1 0", "Birch 1 10", "Cedar 1 20", "Dogwood 2 5", "Elm 3 15", "Fir 3 25", "Hazel 4 45",
    ]
    move_clock(24h)
    expect served_today() == [
      "Alder 1 2", "Birch 2 10", "Cedar 1 20", "Dogwood 2 5", "Elm 3 17", "Fir 3 25", "Hazel 4 45",
    ]
  })
}

test "a day moves to any date from tomorrow to a year ahead" with scenarios {
  play(() => {
    director = open_term().director
    expect move_day(director, april(5), march(1)) fails e
      and e.message == "Choose a day after today, so that drivers and families can be told."
    expect move_day(director, april(5), march(367)) fails e
      and e.message == "Choose February 29, 2028 or earlier."
    expect dates(director) == three_on(april(5))
    expect move_day(director, april(5), april(5)) == 0 and dates(director) == three_on(april(5))
    expect move_day(director, april(5), march(2)) == 3 and dates(director) == three_on(march(2))
    expect move_day(director, march(2), march(366)) == 3 and dates(director) == three_on(march(366))
  })
}

test "a day isn't moved if it has gained or lost a release since it was shown" with scenarios {
  play(() => {
    office = open_term()
    (director, (di, _)) = (office.director, invited("Di", :director))
    three = seen_day(director, april(5))
    release_fir(office, april(5))
    expect director.send(Server.date_moves.move_all(three, april(19))) fails e
      and e.message == "That day's releases have changed since you saw them, so none was moved."
    expect dates(director) == three_on(april(5)) + [april(5)]

    // The day then has three releases again, but not the first three.
    four = seen_day(director, april(5))
    move_date(di, 2, april(2))
    expect director.send(Server.date_moves.move_all(each(four, three), april(19))) fails e
      and e.message.contains("changed since you saw")
    expect dates(director) == [april(5), april(2), april(5), april(12), april(5)]
  })
}

test "a day that has no releases can't be moved" with scenarios {
  play(() => {
    expect move_day(open_term().director, april(6), april(19)) fails e
      and e.message == "No release starts on April 6, 2027."
  })
}

test "a mark and its agreement follow a day that moves" with scenarios {
  play(() => {
    office = open_term()
    add_gum(office.ann)
    agree(office.ann, "1", april(5))
    expect move_day(office.director, april(5), april(19)) == 3
    agreement = sheet_of(office.ann, "1").agreement
    expect is_ready(office.ann, "1") and agreement?.before == april(19)
    expect agreement?.is_partial == false
    release(office.director, "1", march(3))
    expect dates(office.ann) == three_on(april(19)) + [march(3)]
  })
}

test "only a director moves a day, and only until it has come" with scenarios {
  play(() => {
    office = open_term()
    moving = Server.date_moves.move_all(seen_day(office.director, april(5)), april(19))
    expect office.ann.send(moving) fails e and e.kind is :forbidden
    move_clock(24h * 35)  // to April 5
    director = signed_in("director")
    expect director.send(moving) fails e
      and e.message == "That day has come, so its releases can't be moved."
    expect dates(director) == three_on(april(5))
  })
}

test "a day may reach a later release of one of its routes, but not pass it" with scenarios {
  play(() => {
    office = open_term()
    release_fir(office, april(12))
    expect move_day(office.director, april(5), april(13)) fails e
      and e.message == "Choose April 12, 2027 or earlier. A later release of Route 3 starts then."
    expect move_day(office.director, april(12), april(4)) fails e
      and e.message == "Choose April 5, 2027 or later. An earlier release of Route 3 starts then."
    expect dates(office.ann) == three_on(april(5)) + [april(12)]
    expect move_day(office.director, april(5), april(12)) == 3
    expect move_day(office.director, april(12), april(19)) == 5
  })
}

test "a refusal names each route that's in the way, and none if only the year is" with scenarios {
  play(() => {
    office = open_with_birch_released()
    release_fir(office, april(5))
    retime(office.ann, "1", "Alder", 2)
    mark_and_release(office, "1", april(12))
    retime(office.cy, "3", "Elm", 17)
    mark_and_release(office, "3", april(12))
    expect move_day(office.director, april(5), april(13)) fails e
      and e.message
        == "Choose April 12, 2027 or earlier. A later release of Route 1 and Route 3 starts then."
    expect move_date(office.director, 3, march(367)) fails e
      and e.message == "Choose February 29, 2028 or earlier."
    move_date(office.director, 3, march(366))
    expect dates(office.ann) == [april(5), april(5), march(366), april(12)]
  })
}

test "a release that went ahead of a day stays ahead, even once they've moved together"
    with scenarios {
  play(() => {
    office = open_term()
    add_gum(office.ann)
    agree(office.ann, "1", april(5))
    release(office.director, "1", march(8))
    expect move_day(office.director, april(5), march(7)) fails e
      and e.message == "Choose March 8, 2027 or later. An earlier release of Route 1 starts then."
    expect move_day(office.director, april(5), march(8)) == 3
    expect move_day(office.director, march(8), april(19)) == 4
    expect move_date(office.director, 5, april(20)) fails e
      and e.message.starts_with("Choose April 19, 2027 or earlier.")
    move_date(office.director, 5, march(8))
    expect dates(office.ann) == three_on(april(19)) + [march(8)]
  })
}
