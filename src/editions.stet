// The editions of a route's sheet: the one that runs today, one for each starting date to come, and
// the revised one that has the pending changes. Each marks what changes as it takes effect.
import time { Date }
import ./calendar
import ./district { District, Release, Stop, releases_of }
import ./labels { StopLabel }
import ./service
import ./timetable

pub type Period = today | from(Date) | revised

pub type Difference =
  | same
  | added
  | closed
  | adjusted(was: StopLabel)
  | arrived(from: StopLabel)
  | left(to: StopLabel)

// A stop that leaves a route is still listed there, so that its planner and driver can see that.
pub data Line { key stop_id: Text, stop: StopLabel, difference: Difference }

pub fn Line.is_served(self) -> Bool { @difference is not :closed | :left(_) }

pub data Edition { period: Period, lines: List<Line>, stops: Int, riders: Int }

spec fn Edition.serves(self, stop_id: Str) -> Bool {
  any line in @lines { line.stop_id == stop_id and line.is_served() }
}

// Whether the edition serves just those stops that are on the route on its first day.
spec fn Edition.is_right(self, district: District, route_id: Str, today: Date) -> Bool {
  if @period is :revised { return true }
  day = if @period is :from(starts) { starts } else { today }
  every id: Text {
    @serves(id) == (timetable.scheduled(district, id, day)?.route_id == route_id)
  }
}

pub fn editions_of(
  district: District,
  upcoming: Map<Int, Release>,
  route_id: Str,
  today: Date,
) -> List<Edition> {
  proved require timetable.are_just_those_after(district, upcoming, today)
  claim result.size > 0 and result[0].period is :today

  claim if district.is_valid() {
    every it in result { it.is_right(district, route_id, today) }
  }

  // Each starting date to come has an edition. service.stet proves that none is needed in between.
  claim every n: Int {
    if district.releases.row(n) is some(release)
        and release.starts > today
        and release.marks.has(route_id) {
      any it in result { it.period == :from(release.starts) }
    }
  }

  own_releases = releases_of(upcoming, route_id).values()
  stop_ids = stops_concerned(district, route_id, own_releases)
  prove every n: Int {
    if district.releases.row(n) is some(release)
        and release.starts > today
        and release.marks.has(route_id) {
      any own in own_releases { own == release }
    }
  }

  prove every id: Text, day: Date {
    if district.is_valid()
        and day >= today
        and timetable.scheduled(district, id, day)?.route_id == route_id {
      stop_ids.has(id)
    }
  } by {
    service.stays_until_its_route_releases_it(district, route_id, id, day)
  }

  running = timetable.stops_on(district, upcoming, stop_ids, today)
  var editions: List<Edition> = [edition(district, route_id, :today, running, running)]
  days = starting_dates(own_releases)
  for day in days {
    invariant editions.size > 0 and editions[0].period is :today
    invariant if district.is_valid() {
      every it in editions { it.is_right(district, route_id, today) }
    }

    invariant every own in own_releases {
      _rest.has(own.starts) or any it in editions { it.period == :from(own.starts) }
    }

    prove day > today

    // Since the last edition, other routes' releases may have moved a stop that's coming here.
    before = timetable.stops_on(district, upcoming, stop_ids, calendar.day_before(day))
    after = timetable.stops_on(district, upcoming, stop_ids, day)
    editions.push(edition(district, route_id, :from(day), before, after))
  }

  if not district.pending_on(route_id).is_empty() { editions.push(revised(district, route_id)) }
  editions
}

pub fn starting_dates(releases: [Release]) -> Set<Date> {
  claim every day: Date {
    result.has(day) == (any release in releases { release.starts == day })
  }

  Set.of(releases.map(release => release.starts).sorted())
}

// Every stop that's on this route today, or will be.
fn stops_concerned(district: District, route_id: Str, own_releases: [Release]) -> Set<Text> {
  claim every id: Text {
    if district.stops.row(id)?.route_id == route_id { result.has(id) }
  }

  claim every release in own_releases {
    every id, _ in release.changes { result.has(id) }
  }

  var stop_ids = Set.of(district.stops_of(route_id).keys())
  for release in own_releases { stop_ids.extend(release.changes.keys()) }
  stop_ids
}

spec fn once_released(district: District, stop_id: Str) -> Stop? {
  if district.pending.row(stop_id) is some(change) {
    change.effect.after()
  } else {
    district.stops.row(stop_id)
  }
}

// The sheet as it would be if its pending changes were released.
pub fn revised(district: District, route_id: Str) -> Edition {
  claim result.period is :revised
  claim if district.is_valid() {
    every id: Text {
      result.serves(id) == (once_released(district, id)?.route_id == route_id)
    }
  }

  with_pending(district, route_id, district.stops_of(route_id))
}

// The sheet that would run on `day`, if its pending changes had gone ahead of all later releases.
pub fn revised_on(
  district: District,
  upcoming: Map<Int, Release>,
  route_id: Str,
  day: Date,
) -> Edition {
  proved require timetable.has_all_after(district, upcoming, day)
  claim if district.is_valid() {
    every id: Text {
      result.serves(id)
        == (or_pending(district, route_id, id, timetable.scheduled(district, id, day))?.route_id
          == route_id)
    }
  }

  own_releases = releases_of(upcoming, route_id).values()
  stop_ids = stops_concerned(district, route_id, own_releases)
  prove every n: Int, id: Text {
    if timetable.is_to_come(district, n, id, day)
        and district.releases.row(n)?.marks.has(route_id) == true {
      stop_ids.has(id)
    }
  }

  prove every id: Text {
    if district.is_valid() and timetable.scheduled(district, id, day)?.route_id == route_id {
      stop_ids.has(id)
    }
  } by {
    service.stays_until_its_route_releases_it(district, route_id, id, day)
  }

  with_pending(district, route_id, timetable.stops_on(district, upcoming, stop_ids, day))
}

// What a pending change on this route would make of the stop. With no such change, it's
// `unchanged`.
spec fn or_pending(district: District, route_id: Str, stop_id: Str, unchanged: Stop?) -> Stop? {
  if district.pending.row(stop_id) is some(change) and change.effect.touches(route_id) {
    change.effect.after()
  } else {
    unchanged
  }
}

fn with_pending(district: District, route_id: Str, stops: Map<Text, Stop>) -> Edition {
  claim result.period is :revised
  claim every id: Text {
    result.serves(id) == (or_pending(district, route_id, id, stops.get(id))?.route_id == route_id)
  }

  var before = copy stops, after = copy stops
  pending = district.pending_on(route_id)
  for stop_id, change in pending {
    invariant every id: Text {
      (after.get(id)?.route_id == route_id)
        == if pending.get(id) is some(done) and not _rest.has(id) {
          done.effect.after()?.route_id == route_id
        } else {
          stops.get(id)?.route_id == route_id
        }
    }

    if change.effect.before() is some(stop) { before[stop_id] = stop }
    if change.effect.after() is some(stop) {
      after[stop_id] = stop
    } else {
      _ = after.swap_remove(stop_id)
    }
  }

  edition(district, route_id, :revised, before, after)
}

fn edition(
  district: District,
  route_id: Str,
  period: Period,
  before: Map<Text, Stop>,
  after: Map<Text, Stop>,
) -> Edition {
  claim result.period == period
  claim every id: Text { result.serves(id) == (after.get(id)?.route_id == route_id) }

  var lines = List<Line>()
  for stop_id in Set.of(before.keys() + after.keys()) {
    (stop, difference) =
      compare(district, route_id, before.get(stop_id), after.get(stop_id)) else continue
    lines.push(Line { stop_id, stop: labels.stop(district, stop), difference })
  }

  lines.sort_by(line => (line.stop.time, line.stop_id[..]))
  served = lines.filter(line => line.is_served())
  Edition { period, lines, stops: served.size, riders: served.sum(line => line.stop.riders) }
}

// The stop as this route's sheet lists it, and what's different about it. That's none if it isn't
// on this route either before or after.
fn compare(district: District, route_id: Str, before: Stop?, after: Stop?) -> (Stop, Difference)? {
  claim (result is some((_, difference)) and difference is not :closed | :left(_))
    == (after?.route_id == route_id)

  if after is some(stop) and stop.route_id == route_id {
    was = before else return (stop, :added)
    if was == stop { return (stop, :same) }
    label = labels.stop(district, was)
    return (stop, if was.route_id == route_id { :adjusted(label) } else { :arrived(label) })
  }

  was = try before
  if was.route_id != route_id { return none }
  (was, if after is some(moved) { :left(labels.stop(district, moved)) } else { :closed })
}
