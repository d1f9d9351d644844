// Tests all of the saved rows against continuity.stet. The proofs only cover what this build saves,
// so a server runs this when it starts on rows that another build saved.
part of district

pub fn District.passes_audit(self) -> Bool {
  claim result == @is_valid()

  @numbers_pass()
    and @dates_pass()
    and @marks_pass()
    and @chains_pass()
    and @changes_pass()
    and @stops_pass()
}

fn District.numbers_pass(self) -> Bool {
  claim result == @has_numbered_releases()

  @releases.all().to_map().all((number, _) => 1 <= number <= @releases.size())
}

fn District.dates_pass(self) -> Bool {
  claim result == @has_ordered_releases()

  releases = @releases.all().to_map()
  releases.all((n, earlier) => {
    releases.all((m, later) => m <= n or is_in_place(later, n, earlier))
  })
}

fn is_in_place(later: Release, number: Int, earlier: Release) -> Bool {
  claim result == later.fits_with(number, earlier)

  has_passed = later.passed.has(number)
  if not has_passed and earlier.starts <= later.starts { return true }
  if not earlier.touches(later.route_ids()) { return true }
  has_passed
    and later.starts <= earlier.starts
    and later.changes.all((stop_id, _) => not earlier.changes.has(stop_id))
    and later.marks.all((id, mark) => not earlier.marks.has(id) or mark.agrees_to_pass.has(number))
}

fn District.marks_pass(self) -> Bool {
  claim result == @has_signed_releases()

  @releases.all().to_map().all((_, release) => has_all_marks(release))
}

fn has_all_marks(release: Release) -> Bool {
  claim result == release.is_signed()

  release.changes.all((_, change) => {
    (from, to) = change.effect.route_ids()
    release.marks.has(from) and release.marks.has(to)
  })
}

fn District.chains_pass(self) -> Bool {
  claim result == (@has_unbroken_chains() and @has_latest_stops())

  releases = @releases.all().to_map()
  releases.all((number, release) => {
    release.changes.all(
      (stop_id, change) => @leads_on(releases, number, stop_id, change.effect.after())
    )
  })
}

// Whether the stop is next found as this release `left` it, and is never reopened.
fn District.leads_on(
  self,
  releases: Map<Int, Release>,
  number: Int,
  stop_id: Str,
  left: Stop?,
) -> Bool {
  proved require every n: Int { releases.get(n) == @releases.row(n) }
  claim if result {
    every m: Int {
      if number < m and @effect_of(m, stop_id) is some(later) {
        later.before() is not none
          and (if (every k: Int {
            if number < k < m { @effect_of(k, stop_id) is none }
          }) {
            later.before() == left
          })
      }
    }
  }

  claim if result
      and (every k: Int {
        if number < k { @effect_of(k, stop_id) is none }
      }) {
    @stops.row(stop_id) == left
  }

  claim if @has_unbroken_chains()
      and @has_latest_stops()
      and @effect_of(number, stop_id) is some(effect)
      and effect.after() == left {
    result
  }

  var next: Int? = none, found = @stops.get(stop_id)
  for later_number, later in releases {
    invariant if next is some(soonest) {
      soonest > number and @effect_of(soonest, stop_id) is some(effect) and found == effect.before()
    } else {
      found == @stops.row(stop_id)
    }

    invariant every done: Int {
      if not _rest.has(done) and done > number and @effect_of(done, stop_id) is some(effect) {
        effect.before() is not none and next is some(soonest) and soonest <= done
      }
    }

    if later_number <= number { continue }
    change = later.changes.get(stop_id) else continue
    before = change.effect.before() else return false
    if next is some(soonest) and soonest < later_number { continue }
    (next, found) = (later_number, before)
  }

  found == left
}

fn District.changes_pass(self) -> Bool {
  claim result == @has_possible_changes()

  @pending.all().to_map().all((stop_id, change) => {
    effect = change.effect
    if effect.after() is some(stop) and not @is_running(stop.route_id) { return false }
    if effect is :add(_) and @was_released(stop_id) { return false }
    effect.before() == @stops.get(stop_id)
  })
}

fn District.stops_pass(self) -> Bool {
  claim result == @has_running_stops()

  @stops.all().to_map().all((_, stop) => @is_running(stop.route_id))
}
