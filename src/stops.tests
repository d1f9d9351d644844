import test_tabs { css, wait }
import server/scenarios { TestClient }
import ./helpers {
  add_stop, alter, april, close, march, mark_and_release, move_stop, open, stop_at,
}
import ./main { play }
import ./offices { open_office, open_with_birch_released }

test "a stop is found with today's route, and each change to come" with scenarios, test_tabs {
  play(() => {
    office = open_office()
    for (from, to) in [("1", "2"), ("2", "3")] {
      move_stop(office.bo, "Birch", from: from, to: to)
      mark_and_release(office, to, march(2))
    }

    move_stop(office.cy, "Birch", from: "3", to: "5")
    tab = open(office.ann, "/stops")
    expect tab.count(css("tbody tr")) == 9
    tab.type(css("input[type=search]"), "birch")
    wait(1s)
    expect tab.texts(css("tbody .route-number")) == ["1"]
    expect tab.texts(css("tbody td"))[2..4] == ["7:20 AM", "5"]
    expect tab.texts(css(".coming .badge")) == ["Tue, Mar 2", "Tue, Mar 2", "Pending"]
    expect tab.texts(css(".coming a"))
      == ["Moves to Route 2", "Moves to Route 3", "Moves to Route 5"]
  })
}

test "a stop is listed before it opens, and until it closes" with scenarios, test_tabs {
  play(() => {
    office = open_office()
    add_stop(office.ann, "4", "Ivy")
    close(office.ann, "4", "Gum")
    mark_and_release(office, "4", march(2))
    tab = open(office.ann, "/stops")
    expect tab.texts(css(".coming a")) == ["Closes", "Opens on Route 4"]
    expect tab.is_visible("Not open yet")

    wait(24h)
    tab.reload()
    expect tab.texts(css("tbody strong"))
      == ["Alder", "Beech", "Birch", "Cedar", "Dogwood", "Elm", "Fir", "Hazel", "Ivy"]
    expect tab.count(css(".coming li")) == 0 and not tab.is_visible("Not open yet")
  })
}

test "a stop that has yet to open is listed once, by the name that it will open with"
    with scenarios, test_tabs {
  play(() => {
    office = open_with_birch_released()
    add_stop(office.cy, "3", "Ivy")
    mark_and_release(office, "3", april(5))
    alter(office.cy, "3", "Ivy", stop_at(office.cy, "3", "Iris"))
    tab = open(office.ann, "/stops")
    expect tab.texts(css("tbody strong"))
      == ["Alder", "Birch", "Cedar", "Dogwood", "Elm", "Fir", "Ivy"]

    tab.type(css("input[type=search]"), "ivy")
    wait(1s)
    expect tab.texts(css("tbody td"))[..2] == ["Ivy", "Not open yet"]
    expect tab.texts(css(".coming .badge")) == ["Mon, Apr 5", "Pending"]
    expect tab.texts(css(".coming a")) == ["Opens on Route 3", "was “Ivy”"]
  })
}

fn filtered_by(client: TestClient, choice: Str) -> List<Text> {
  tab = open(client, "/stops")
  tab.click("Filter by What's coming")
  tab.click(choice)
  wait(1s)
  tab.texts(css("tbody strong"))
}

test "a stop's pending change doesn't hide its released one from the filter"
    with scenarios, test_tabs {
  play(() => {
    office = open_office()
    for name in ["Alder", "Birch"] { move_stop(office.ann, name, from: "1", to: "2") }
    mark_and_release(office, "1", march(8))
    move_stop(office.bo, "Birch", from: "2", to: "3")
    expect filtered_by(office.cy, "Released change") == ["Alder", "Birch"]
  })
}

test "each choice of the filter finds a stop just when it has that kind of change"
    with scenarios, test_tabs {
  (is_released, is_pending) = (each(false, true), each(false, true))
  play(() => {
    office = open_office()

    // Ivy and Juniper are so that the filter always has each choice.
    add_stop(office.cy, "3", "Ivy")
    if is_released { move_stop(office.ann, "Birch", from: "1", to: "3") }
    mark_and_release(office, "3", march(8))
    add_stop(office.cy, "5", "Juniper")
    if is_pending {
      move_stop(office.ann, "Birch", from: if is_released { "3" } else { "1" }, to: "4")
    }

    expect filtered_by(office.ann, "Released change").has("Birch") == is_released
    expect filtered_by(office.bo, "Pending change").has("Birch") == is_pending
    expect filtered_by(office.cy, "No change").has("Birch") == not (is_released or is_pending)
  })
}
