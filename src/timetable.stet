// When a release may start.
import time { Date }
import ./district { Release }

pub data Window { first: Date, last: Date }

pub fn Window.has(self, day: Date) -> Bool { @first <= day <= @last }

// A mistyped year would hold up every later release of the same routes.
const max_days_ahead = 365

// The days on which the release that has this number and these routes may start. Each sheet builds
// on the one that was released before it, so a route's releases have to start in order. Otherwise
// a stop could leave a route before it had arrived there.
pub fn start_window(
  releases: Map<Int, Release>,
  number: Int,
  route_ids: Set<Text>,
  today: Date,
) -> Window {
  claim result.first > today
  claim every other_number, other in releases {
    if other.touches(route_ids) {
      (if other_number < number { other.starts <= result.first })
        and (if other_number > number { result.last <= other.starts })
    }
  }

  var first = days_after(today, 1), last = days_after(today, max_days_ahead)
  for other_number, other in releases {
    if not other.touches(route_ids) { continue }
    if other_number < number and other.starts > first { first = other.starts }
    if other_number > number and other.starts < last { last = other.starts }
  }

  Window { first, last }
}

fn days_after(day: Date, count: Int) -> Date {
  day.plus_days(count) else panic("the calendar goes on for thousands of years")
}
