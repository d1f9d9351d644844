// The districts that scenes start from. Each bus has 20 seats, unless it says otherwise.
import time { Date }
import server/scenarios { TestClient }
import ./account { signed_in }
import ./changes { StopDetails }
import ./helpers {
  Office, agree, april, march, mark_and_release, may, move_stop, past_seven, release, retime,
  stop_at,
}
import ./people { id_of, invited }

// Ann, Bo and Cy have joined as planners, and there are no routes yet. Their ids come with it.
fn open_empty() -> (Office, Text, Text, Text) {
  ((ann, ann_id), (bo, bo_id), (cy, cy_id)) = (invited("Ann"), invited("Bo"), invited("Cy"))
  (Office { director: signed_in("director"), ann, bo, cy }, ann_id, bo_id, cy_id)
}

// Ann plans Route 1, Bo plans Route 2, and Cy has no routes.
pub fn open_two_routes() -> Office {
  (office, ann_id, bo_id, _) = open_empty()
  office.add_route("1", ann_id, "7:00, Alder, 3\n7:10, Birch, 5\n7:20, Cedar, 8")
  office.add_route("2", bo_id, "7:25, Dogwood, 9")
  office
}

// Ann plans Routes 1 and 4, Bo plans Route 2, and Cy plans Routes 3 and 5.
pub fn open_office() -> Office {
  (office, ann_id, bo_id, cy_id) = open_empty()
  office.add_route("1", ann_id, "7:20, Birch, 5\n7:00, Alder, 3\n7:30, Beech, 1")
  office.add_route("2", bo_id, "7:05, Cedar, 8\n7:25, Dogwood, 9")
  office.add_route("3", cy_id, "7:10, Elm, 2\n7:15, Fir, 4")
  office.add_route("4", ann_id, "7:35, Gum, 6")
  office.add_route("5", cy_id, "7:40, Hazel, 7")
  office
}

// `open_office`, where Birch goes from Route 1 to Route 2 on March 8, and on to Route 3 on
// March 15.
pub fn with_birch_moving_twice() -> Office {
  office = open_office()
  for (from, to, day) in [("1", "2", 8), ("2", "3", 15)] {
    move_stop(office.bo, "Birch", from: from, to: to)
    mark_and_release(office, to, march(day))
  }

  office
}

// ## Three routes, and a release to come

// Ann, Bo and Cy plan Routes 1, 2 and 3, and Route 1 has 10 seats. Release 1 moves Birch from Route
// 1 to Route 2 on April 5. The rest of this file builds on it.
pub fn open_with_birch_released() -> Office {
  (office, ann_id, bo_id, cy_id) = open_empty()
  office.add_route("1", ann_id, "7:00, Alder, 3\n7:10, Birch, 4\n7:20, Cedar, 2", seats: 10)
  office.add_route("2", bo_id, "7:05, Dogwood, 8")
  office.add_route("3", cy_id, "7:15, Elm, 5\n7:25, Fir, 1")
  move_stop(office.ann, "Birch", from: "1", to: "2")
  mark_and_release(office, "1", april(5))
  office
}

// Release 2 gives Cedar a new time on May 3.
pub fn with_cedar_released() -> Office {
  office = open_with_birch_released()
  retime(office.ann, "1", "Cedar", 22)
  mark_and_release(office, "1", may(3))
  office
}

// Release 2 adds Gum to Route 1 on March 3, ahead of Birch's move.
pub fn with_gum_ahead() -> Office {
  office = open_with_birch_released()
  add_gum(office.ann)
  agree(office.ann, "1", april(5))
  release(office.director, "1", march(3))
  office
}

// Releases 2 and 3 start on April 5 too, with new times for Elm and for Alder. Release 4 gives
// Hazel, on Cy's Route 4, a new time on April 12.
pub fn open_term() -> Office {
  office = open_with_birch_released()
  office.add_route("4", id_of(office.cy), "7:40, Hazel, 7")
  retime(office.cy, "3", "Elm", 17)
  mark_and_release(office, "3", april(5))
  retime(office.ann, "1", "Alder", 2)
  mark_and_release(office, "1", april(5))
  retime(office.cy, "4", "Hazel", 45)
  mark_and_release(office, "4", april(12))
  office
}

// The dates of `open_term`, with its first three releases on this day.
pub fn three_on(day: Date) -> List<Date> { [day, day, day, april(12)] }

// Gum's three riders overfill Route 1 until Birch leaves it.
pub fn add_gum(ann: TestClient) {
  details = StopDetails { ..stop_at(ann, "1", "Gum"), time: past_seven(15), riders: 3 }
  ann.send(Server.changes.add_stop(details, ""))
}

// Gives Fir a new time, by a release of Route 3 alone.
pub fn release_fir(office: Office, starts: Date) {
  retime(office.cy, "3", "Fir", 27)
  mark_and_release(office, "3", starts)
}
