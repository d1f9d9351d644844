// Which coming releases a group may go ahead of, and which hold it back.
import time { Date }
import ./district { Change, District, Release }
import ./labels
import ./windows { Window }
import ./words

// The earliest date for a group that a coming release holds back, and the reason for that date.
pub data Hold { until: Date, reason: Text }

// The days on which a group may start.
pub data Leeway { window: Window, hold: Hold? }

// `changes` and `route_ids` are the group's. A route that has no mark hasn't agreed.
pub fn leeway_of(
  district: District,
  upcoming: Map<Int, Release>,
  changes: Map<Text, Change>,
  route_ids: Set<Text>,
  today: Date,
) -> Leeway {
  claim if succeeds {
    result.window.first > today and result.window.last.day_number() <= today.day_number() + 365
  }

  claim if succeeds {
    every number, other in upcoming {
      if other.starts > result.window.first and other.touches(route_ids) {
        may_pass(district, changes, route_ids, number, other)
      }
    }
  }

  whole_year = windows.year_ahead(today)
  var first = whole_year.first
  for number, other in upcoming {
    if other.starts <= first or not other.touches(route_ids) { continue }
    if not may_pass(district, changes, route_ids, number, other) { first = other.starts }
  }

  if first == whole_year.first { return Leeway { window: whole_year, hold: none } }
  reason = why_held(district, upcoming.filter((_, it) => it.starts == first), changes, route_ids)
  Leeway { window: Window { ..whole_year, first }, hold: Hold { until: first, reason } }
}

pub fn may_pass(
  district: District,
  changes: Map<Text, Change>,
  route_ids: Set<Text>,
  number: Int,
  other: Release,
) -> Bool {
  claim result
    == ((every stop_id, _ in changes { not other.changes.has(stop_id) }) and every id in route_ids {
      if other.marks.has(id) {
        district.marks.row(id) is some(mark) and mark.agrees_to_pass.has(number)
      }
    })

  other.changes.all((stop_id, _) => not changes.has(stop_id))
    and other.marks.all((id, _) => not route_ids.has(id) or has_agreed(district, id, number))
}

fn has_agreed(district: District, route_id: Str, number: Int) -> Bool {
  district.marks.read(route_id, mark => mark.agrees_to_pass.has(number)) == true
}

// A stop in common comes first, since no agreement would get past that.
fn why_held(
  district: District,
  that_day: Map<Int, Release>,
  changes: Map<Text, Change>,
  route_ids: Set<Text>,
) -> Text {
  common = changes.filter((stop_id, _) => that_day.any((_, it) => it.changes.has(stop_id)))
  if not common.is_empty() {
    names = common.map((_, change) => change.effect.stop_name()).sorted()
    return "A release that starts then also changes {words.list(names)}."
  }

  unagreed = route_ids.keys().filter(id => {
    that_day.any((number, it) => it.marks.has(id) and not has_agreed(district, id, number))
  })

  who = labels.routes(district, unagreed)
    .map(route => "{labels.planner_of(district, route.id).name} (Route {route.number})")
  verb = if who.size == 1 { "hasn't" } else { "haven't" }
  "{words.list(who)} {verb} agreed to go ahead of a release that starts then."
}

// The releases that a group of these routes goes ahead of, if it starts on this day.
pub fn passed_by(
  upcoming: Map<Int, Release>,
  route_ids: Set<Text>,
  starts: Date,
) -> Map<Int, Release> {
  upcoming.filter((_, other) => other.starts > starts and other.touches(route_ids))
}
