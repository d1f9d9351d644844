// The proof that a moved stop is never left unserved. None of this is ever run. Each lemma is about
// `scheduled`, which the screens' functions are proved to follow, and takes any district that the
// server could have saved (continuity.stet).
import time { Date }
import ./district { District }
import ./timetable { is_to_come, scheduled }

// Whether the release that has this number changes the stop, and has started by `day`.
spec fn has_come(district: District, number: Int, stop_id: Str, day: Date) -> Bool {
  district.releases.row(number) is some(release)
    and release.changes.has(stop_id)
    and release.starts <= day
}

// A stop is on its old route until the starting date, and on its new route from that date, for as
// long as no other release has a say. The same goes for a stop that opens, closes or is adjusted.
pub proof fn changes_on_its_starting_date(
  district: District,
  number: Int,
  stop_id: Str,
  day: Date,
) {
  require district.is_valid()

  claim if is_to_come(district, number, stop_id, day)
      and (every k: Int {
        if k < number { not is_to_come(district, k, stop_id, day) }
      }) {
    scheduled(district, stop_id, day) == district.effect_of(number, stop_id)?.before()
  }

  claim if has_come(district, number, stop_id, day)
      and (every k: Int {
        if k > number { not has_come(district, k, stop_id, day) }
      }) {
    scheduled(district, stop_id, day) == district.effect_of(number, stop_id)?.after()
  }

  if has_come(district, number, stop_id, day) {
    prove every k: Int {
      if k < number { not is_to_come(district, k, stop_id, day) }
    } by {
      starts_in_order(district, stop_id, k, number)
    }

    if next_change(district, stop_id, number) is some(next)
        and not has_come(district, next, stop_id, day) {
      prove is_to_come(district, next, stop_id, day)
      prove every k: Int {
        if k < next { not is_to_come(district, k, stop_id, day) }
      }

      prove district.effect_of(next, stop_id)?.before()
        == district.effect_of(number, stop_id)?.after()
    }
  }
}

// However it's moved, a stop that the district knows has a bus on every day, unless a release has
// closed it, or has yet to open it.
pub proof fn is_never_unserved(district: District, stop_id: Str, day: Date) {
  require district.is_valid()
  require district.stops.row(stop_id) is not none or not district.was_never_released(stop_id)

  claim scheduled(district, stop_id, day) is not none or any n: Int {
    (district.effect_of(n, stop_id) is some(:add(_)) and is_to_come(district, n, stop_id, day))
      or (district.effect_of(n, stop_id) is some(:close(_)) and has_come(district, n, stop_id, day))
  }

  if last_change(district, stop_id, district.releases.size()) is some(last) {
    prove district.stops.row(stop_id) == district.effect_of(last, stop_id)?.after()
  }
}

// A route keeps the same stops until one of its own releases starts. So each edition of its sheet
// stays right until the next.
pub proof fn keeps_its_stops_between_releases(
  district: District,
  route_id: Str,
  stop_id: Str,
  from: Date,
  to: Date,
) {
  require district.is_valid(), from <= to
  require has_no_release_between(district, route_id, from, to)

  claim (scheduled(district, stop_id, from)?.route_id == route_id)
    == (scheduled(district, stop_id, to)?.route_id == route_id)

  spec size = district.releases.size()
  spec first = timetable.first_to_come(district, stop_id, from, size)
  spec next = timetable.first_to_come(district, stop_id, to, size)
  prove if next is some(n) { is_to_come(district, n, stop_id, from) }

  // If the stop changes between the two days, it's by releases that leave this route alone.
  if first is some(n) and not is_to_come(district, n, stop_id, to) {
    prove scheduled(district, stop_id, from)?.route_id != route_id
    stays_off(district, route_id, stop_id, n, from, to)
  } else {
    prove first == next
  }
}

proof fn stays_off(
  district: District,
  route_id: Str,
  stop_id: Str,
  number: Int,
  from: Date,
  to: Date,
) {
  require district.is_valid(), has_no_release_between(district, route_id, from, to)
  require is_to_come(district, number, stop_id, from), has_come(district, number, stop_id, to)
  claim scheduled(district, stop_id, to)?.route_id != route_id
  decreases district.releases.size() - number

  if next_change(district, stop_id, number) is some(next)
      and has_come(district, next, stop_id, to) {
    starts_in_order(district, stop_id, number, next)
    stays_off(district, route_id, stop_id, next, from, to)
  } else {
    prove every k: Int {
      if k > number { not has_come(district, k, stop_id, to) }
    } by {
      if next_change(district, stop_id, number) is some(next) and next < k {
        starts_in_order(district, stop_id, next, k)
      }
    }

    changes_on_its_starting_date(district, number, stop_id, to)
  }
}

spec fn has_no_release_between(district: District, route_id: Str, from: Date, to: Date) -> Bool {
  every n: Int {
    if district.releases.row(n) is some(release) and release.marks.has(route_id) {
      release.starts <= from or release.starts > to
    }
  }
}

// A stop that's on a route ends up there, unless a release of that route has yet to change it.
pub proof fn stays_until_its_route_releases_it(
  district: District,
  route_id: Str,
  stop_id: Str,
  day: Date,
) {
  require district.is_valid(), scheduled(district, stop_id, day)?.route_id == route_id

  claim district.stops.row(stop_id)?.route_id == route_id or any n: Int {
    is_to_come(district, n, stop_id, day) and district.releases.row(n)?.marks.has(route_id) == true
  }
}

// If a route meets the rules for being retired today, no stop is on it today or on any later day.
pub proof fn retiring_strands_nobody(
  district: District,
  route_id: Str,
  today: Date,
  stop_id: Str,
  day: Date,
) {
  require district.is_valid(), day >= today
  require district.is_empty_route(route_id)
  require every n: Int {
    if district.releases.row(n) is some(release) and release.marks.has(route_id) {
      release.starts <= today
    }
  }

  claim scheduled(district, stop_id, day)?.route_id != route_id
}

// A release starts ahead of an older one only if they change no stop in common, and its mark on
// every route that they share agreed. That stays true however their dates are moved.
pub proof fn goes_ahead_only_by_agreement(district: District, n: Int, m: Int, id: Str) {
  require district.is_valid(), n < m

  claim if district.releases.row(n) is some(older)
      and district.releases.row(m) is some(newer)
      and newer.starts < older.starts {
    not (older.changes.has(id) and newer.changes.has(id))
      and (if older.marks.has(id) and newer.marks.get(id) is some(mark) {
        mark.agrees_to_pass.has(n)
      })
  }

  starts_in_order(district, id, n, m)
}

// A stop's releases start in order, even two that share no route.
proof fn starts_in_order(district: District, stop_id: Str, n: Int, m: Int) {
  require district.is_valid(), n < m
  claim if district.releases.row(n) is some(earlier)
      and district.releases.row(m) is some(later)
      and earlier.changes.has(stop_id)
      and later.changes.has(stop_id) {
    earlier.starts <= later.starts
  }

  decreases m - n

  if next_change(district, stop_id, n) is some(next) and next < m {
    starts_in_order(district, stop_id, next, m)
  }
}

// The number of the first release after this one that changes the stop.
spec fn next_change(district: District, stop_id: Str, number: Int) -> Int? {
  claim if result is some(next) {
    next > number and district.effect_of(next, stop_id) is not none
  }

  claim every k: Int {
    if number < k <= district.releases.size() and district.effect_of(k, stop_id) is not none {
      result is some(next) and next <= k
    }
  }

  decreases district.releases.size() - number

  if number >= district.releases.size() { return none }
  if district.effect_of(number + 1, stop_id) is not none { return number + 1 }
  next_change(district, stop_id, number + 1)
}

// The number of the last release, up to this one, that changes the stop.
spec fn last_change(district: District, stop_id: Str, number: Int) -> Int? {
  claim if result is some(last) { district.effect_of(last, stop_id) is not none }

  claim every k: Int {
    if 1 <= k <= number and district.effect_of(k, stop_id) is not none {
      result is some(last) and last >= k
    }
  }

  if number < 1 { return none }
  if district.effect_of(number, stop_id) is not none { return number }
  last_change(district, stop_id, number - 1)
}
