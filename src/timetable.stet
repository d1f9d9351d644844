// Where each stop is on a given day.
import time { Date }
import ./district { District, Release, Stop }

// A stop as it is on `day`, or none if no bus serves it then. `latest` is how it ends up, and
// `releases` has to include every one that starts after `day`. Each stop has one answer for a day,
// so no move can leave it on two routes or on neither.
pub fn stop_on(releases: Map<Int, Release>, stop_id: Str, latest: Stop?, day: Date) -> Stop? {
  // Until its next change starts, a stop is as that change found it.
  claim every number, release in releases {
    if changes_later(release, stop_id, day)
        and (every earlier, other in releases {
          if earlier < number { not changes_later(other, stop_id, day) }
        }) {
      result == release.changes.get(stop_id)?.effect.before()
    }
  }

  claim if (every _, release in releases { not changes_later(release, stop_id, day) }) {
    result == latest
  }

  // A stop goes without a bus only if it has closed, or has yet to open.
  claim if result is none {
    latest is none or any _, release in releases {
      release.starts > day and release.changes.get(stop_id)?.effect is some(:add(_))
    }
  }

  var next: Int? = none, stop = latest
  for number, release in releases {
    invariant if next is some(found) {
      releases.get(found) is some(soonest)
        and changes_later(soonest, stop_id, day)
        and stop == soonest.changes.get(stop_id)?.effect.before()
    } else {
      stop == latest
    }

    invariant every done, other in releases {
      if not _rest.has(done) and changes_later(other, stop_id, day) {
        next is some(found) and found <= done
      }
    }

    if release.starts <= day or (next is some(found) and found < number) { continue }
    change = release.changes.get(stop_id) else continue
    (next, stop) = (number, change.effect.before())
  }

  stop
}

spec fn changes_later(release: Release, stop_id: Str, day: Date) -> Bool {
  release.starts > day and release.changes.has(stop_id)
}

// What `stop_on` answers, in terms of the saved rows. service.stet proves what follows from it.
pub spec fn scheduled(district: District, stop_id: Str, day: Date) -> Stop? {
  next = first_to_come(district, stop_id, day, district.releases.size())
    else return district.stops.row(stop_id)
  district.effect_of(next, stop_id)?.before()
}

// The number of the first release, up to this one, that changes the stop after `day`.
pub spec fn first_to_come(district: District, stop_id: Str, day: Date, number: Int) -> Int? {
  claim if result is some(first) {
    1 <= first <= number and is_to_come(district, first, stop_id, day)
  }

  claim every k: Int {
    if 1 <= k <= number and is_to_come(district, k, stop_id, day) {
      result is some(first) and first <= k
    }
  }

  if number < 1 { return none }
  if first_to_come(district, stop_id, day, number - 1) is some(first) { return first }
  if is_to_come(district, number, stop_id, day) { number } else { none }
}

// Whether the release that has this number changes the stop, and starts after `day`.
pub spec fn is_to_come(district: District, number: Int, stop_id: Str, day: Date) -> Bool {
  district.releases.row(number) is some(release) and changes_later(release, stop_id, day)
}

// Whether these are the district's releases, with none left out that starts after `day`.
pub spec fn has_all_after(district: District, releases: Map<Int, Release>, day: Date) -> Bool {
  every number: Int {
    releases.get(number) == district.releases.row(number)
      or (not releases.has(number)
        and district.releases.row(number) is some(it)
        and it.starts <= day)
  }
}

// Whether these are the district's releases that start after `day`, and no others.
pub spec fn are_just_those_after(
  district: District,
  releases: Map<Int, Release>,
  day: Date,
) -> Bool {
  has_all_after(district, releases, day) and every _, release in releases { release.starts > day }
}

// Those of these stops that are served on `day`, by id.
pub fn stops_on(
  district: District,
  releases: Map<Int, Release>,
  stop_ids: Set<Text>,
  day: Date,
) -> Map<Text, Stop> {
  proved require has_all_after(district, releases, day)
  claim if district.is_valid() {
    every id: Text {
      result.get(id) == if stop_ids.has(id) { scheduled(district, id, day) } else { none }
    }
  }

  var served = Map<Text, Stop>()
  for id in stop_ids {
    invariant if district.is_valid() {
      every done: Text {
        served.get(done)
          == if stop_ids.has(done) and not _rest.has(done) {
            scheduled(district, done, day)
          } else {
            none
          }
      }
    }

    if saved_stop_on(district, releases, id, day) is some(stop) { served[id] = stop }
  }

  served
}

fn saved_stop_on(district: District, releases: Map<Int, Release>, id: Str, day: Date) -> Stop? {
  proved require has_all_after(district, releases, day)
  claim if district.is_valid() { result == scheduled(district, id, day) }

  prove every n: Int {
    is_to_come(district, n, id, day) == (releases.get(n) is some(it) and changes_later(it, id, day))
  }

  spec next = first_to_come(district, id, day, district.releases.size())
  prove if district.is_valid() {
    every k: Int {
      if is_to_come(district, k, id, day) { next is some(n) and n <= k }
    }
  }

  prove if next is some(n) {
    releases.get(n) is some(it)
      and changes_later(it, id, day)
      and it.changes.get(id)?.effect == district.effect_of(n, id)
  }

  stop_on(releases, id, district.stops.get(id), day)
}

// Every stop that's served on `day`, by id.
pub fn all_stops_on(district: District, day: Date) -> Map<Text, Stop> {
  claim if district.is_valid() {
    every id: Text { result.get(id) == scheduled(district, id, day) }
  }

  later = district.releases_after(day)
  var stop_ids = Set.of(district.stops.all().keys())
  for _, release in later {
    invariant every id: Text {
      if district.stops.row(id) is not none { stop_ids.has(id) }
    }

    invariant every n: Int, id: Text {
      if not _rest.has(n) and is_to_come(district, n, id, day) { stop_ids.has(id) }
    }

    stop_ids.extend(release.changes.keys())
  }

  prove every n: Int, id: Text {
    if is_to_come(district, n, id, day) { stop_ids.has(id) }
  }

  prove every id: Text {
    if not stop_ids.has(id) {
      first_to_come(district, id, day, district.releases.size()) is none
    }
  }

  stops_on(district, later, stop_ids, day)
}
