// What's true of the saved rows at all times: a stop's changes form one unbroken chain, which ends
// on a route that runs. `State.invariants` proves it, and timetable.stet rests on it.
part of district

pub spec fn District.is_valid(self) -> Bool {
  opaque
  @has_numbered_releases()
    and @has_ordered_releases()
    and @has_signed_releases()
    and @has_unbroken_chains()
    and @has_latest_stops()
    and @has_possible_changes()
    and @has_running_stops()
}

pub proof fn new_district_is_valid() { claim District {}.is_valid() }

// What the release that has this number does to this stop, if anything.
pub spec fn District.effect_of(self, number: Int, stop_id: Str) -> Effect? {
  @releases.row(number)?.changes.get(stop_id)?.effect
}

pub spec fn District.was_never_released(self, stop_id: Str) -> Bool {
  every number: Int { @effect_of(number, stop_id) is none }
}

spec fn District.has_numbered_releases(self) -> Bool {
  every number: Int {
    if @releases.row(number) is not none { 1 <= number <= @releases.size() }
  }
}

// Releases that share a route start in the order of their numbers, unless one has passed the other.
spec fn District.has_ordered_releases(self) -> Bool {
  every n: Int, m: Int {
    if n < m and @releases.row(n) is some(earlier) and @releases.row(m) is some(later) {
      later.fits_with(n, earlier)
    }
  }
}

// Whether the release fits in with all of those before it.
pub spec fn District.may_add(self, release: Release) -> Bool {
  every number: Int {
    if @releases.row(number) is some(earlier) { release.fits_with(number, earlier) }
  }
}

// Whether it keeps its place beside the earlier release that has this number.
pub spec fn Release.fits_with(self, number: Int, earlier: Release) -> Bool {
  every route_id: Text {
    if earlier.marks.has(route_id) and @marks.has(route_id) {
      if @passed.has(number) {
        @starts <= earlier.starts and @may_pass(number, earlier)
      } else {
        earlier.starts <= @starts
      }
    }
  }
}

// Whether the two change no stop in common, and its mark on every route that they share agrees.
pub spec fn Release.may_pass(self, number: Int, earlier: Release) -> Bool {
  (every stop_id, _ in @changes { not earlier.changes.has(stop_id) })
    and every route_id, mark in @marks {
      if earlier.marks.has(route_id) { mark.agrees_to_pass.has(number) }
    }
}

spec fn District.has_signed_releases(self) -> Bool {
  every number: Int {
    if @releases.row(number) is some(release) { release.is_signed() }
  }
}

// Whether it has a mark for each route that it changes.
pub spec fn Release.is_signed(self) -> Bool {
  every _, change in @changes {
    @marks.has(change.effect.route_ids().0) and @marks.has(change.effect.route_ids().1)
  }
}

// Each release finds a stop as the one before left it, and only its first can open it.
spec fn District.has_unbroken_chains(self) -> Bool {
  every n: Int, m: Int, stop_id: Text {
    if n < m and @effect_of(n, stop_id) is some(earlier) and @effect_of(m, stop_id) is some(later) {
      later.before() is not none
        and (if (every k: Int {
          if n < k < m { @effect_of(k, stop_id) is none }
        }) {
          later.before() == earlier.after()
        })
    }
  }
}

// `stops` has each stop as its last release left it.
spec fn District.has_latest_stops(self) -> Bool {
  every n: Int, stop_id: Text {
    if @effect_of(n, stop_id) is some(last)
        and (every k: Int {
          if n < k { @effect_of(k, stop_id) is none }
        }) {
      @stops.row(stop_id) == last.after()
    }
  }
}

// A pending change leads from where its stop is to a route that runs, and never reopens a stop.
spec fn District.has_possible_changes(self) -> Bool {
  every stop_id: Text {
    if @pending.row(stop_id) is some(change) {
      change.effect.before() == @stops.row(stop_id)
        and (if change.effect.before() is none { @was_never_released(stop_id) })
        and (if change.effect.after() is some(stop) { @is_running(stop.route_id) })
    }
  }
}

spec fn District.has_running_stops(self) -> Bool {
  every stop_id: Text {
    if @stops.row(stop_id) is some(stop) { @is_running(stop.route_id) }
  }
}
