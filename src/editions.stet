// The editions of a route's sheet: the one that runs today, one for each starting date to come, and
// the revised one that has the pending changes. Each marks how it differs from the one before.
import time { Date }
import ./district { District, Release, Stop }
import ./labels { StopLabel }
import ./timetable

pub type Period = today | from(Date) | revised

pub type Difference =
  | same
  | added
  | closed
  | adjusted(was: StopLabel)
  | arrived(from: StopLabel)
  | left(to: StopLabel)

// A stop that leaves a route is still listed there, so that its planner and driver can see that.
pub data Line { key stop_id: Text, stop: StopLabel, difference: Difference }

pub fn Line.is_served(self) -> Bool { @difference is not :closed | :left(_) }

pub data Edition { period: Period, lines: List<Line>, stops: Int, riders: Int }

pub fn editions_of(district: District, route_id: Str, today: Date) -> List<Edition> {
  upcoming = district.releases_after(today)
  own_releases = upcoming.values().filter(release => release.marks.has(route_id))
  stop_ids = stops_concerned(district, route_id, own_releases)

  var before = timetable.stops_on(district, upcoming, stop_ids, today)
  var editions: List<Edition> = [edition(district, route_id, :today, before, before)]
  for day in Set.of(own_releases.map(release => release.starts).sorted()) {
    after = timetable.stops_on(district, upcoming, stop_ids, day)
    editions.push(edition(district, route_id, :from(day), before, after))
    before = after
  }

  if not district.pending_on(route_id).is_empty() { editions.push(revised(district, route_id)) }
  editions
}

// Every stop that's on this route today, or will be.
fn stops_concerned(district: District, route_id: Str, own_releases: [Release]) -> Set<Text> {
  var stop_ids = Set.of(district.stops_of(route_id).keys())
  for release in own_releases { stop_ids.extend(release.changes.keys()) }
  stop_ids
}

// The sheet as it would be if its pending changes were released.
pub fn revised(district: District, route_id: Str) -> Edition {
  var before = district.stops_of(route_id), after = copy before
  for stop_id, change in district.pending_on(route_id) {
    if change.effect.before() is some(stop) { before[stop_id] = stop }
    if change.effect.after() is some(stop) {
      after[stop_id] = stop
    } else {
      _ = after.swap_remove(stop_id)
    }
  }

  edition(district, route_id, :revised, before, after)
}

fn edition(
  district: District,
  route_id: Str,
  period: Period,
  before: Map<Text, Stop>,
  after: Map<Text, Stop>,
) -> Edition {
  var lines = List<Line>()
  for stop_id in Set.of(before.keys() + after.keys()) {
    (stop, difference) =
      compare(district, route_id, before.get(stop_id), after.get(stop_id)) else continue
    lines.push(Line { stop_id, stop: labels.stop(district, stop), difference })
  }

  lines.sort_by(line => (line.stop.time, line.stop_id[..]))
  served = lines.filter(line => line.is_served())
  Edition { period, lines, stops: served.size, riders: served.sum(line => line.stop.riders) }
}

// The stop as this route's sheet lists it, and what's different about it. That's none if it isn't
// on this route either before or after.
fn compare(district: District, route_id: Str, before: Stop?, after: Stop?) -> (Stop, Difference)? {
  if after is some(stop) and stop.route_id == route_id {
    was = before else return (stop, :added)
    if was == stop { return (stop, :same) }
    label = labels.stop(district, was)
    return (stop, if was.route_id == route_id { :adjusted(label) } else { :arrived(label) })
  }

  was = try before
  if was.route_id != route_id { return none }
  (was, if after is some(moved) { :left(labels.stop(district, moved)) } else { :closed })
}
