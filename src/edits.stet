// Edits that have to change several of the district's rows together.
part of district

// Returns the district's date. The rules refuse an edit that depends on it, unless it's recorded.
pub fn District.record_today(edit self, local: ServerZone, now: Moment) -> Date {
  claim if (old self).is_valid() { @is_valid() }

  today = Today(local, now)
  @today.put(0, today)
  today.date
}

// A new stop mustn't take on the past of another, such as one that has closed.
pub fn District.new_stop_id(self, edit tx: Tx) -> Text {
  claim @pending.row(result) is none and @was_never_released(result)

  id = tx.new_id()
  if @pending.has(id) or @was_released(id) { panic("an id is never used twice") }
  id
}

// A new release's place is decided only against those that have lower numbers.
pub fn District.new_release_number(self) -> Int {
  claim result == @next_release_number()
  claim every other: Int {
    if @releases.row(other) is not none { other < result }
  }

  number = @next_release_number()
  if not @releases.all().from(number).to_map().is_empty() {
    panic("releases are numbered in order")
  }

  number
}

pub fn District.add_stops(edit self, edit tx: Tx, route_id: Str, stops: [Stop]) {
  proved require every stop in stops { stop.route_id == route_id }

  for stop in stops {
    invariant every id: Text {
      @stops.row(id) == old @stops.row(id)
        or (old @stops.row(id) is none
          and @stops.row(id)?.route_id == route_id
          and @pending.row(id) is none
          and @was_never_released(id))
    }

    @stops.insert(@new_stop_id(edit tx), stop)
  }
}

// What its planner said was about the route as it was, so this clears their mark and their note.
pub fn District.put_route(edit self, id: Str, take route: Route) {
  @routes.put(id, route)
  @marks.remove(id)
  @notes.remove(id)
}

pub fn District.put_change(edit self, stop_id: Str, take change: Change) {
  if @pending.get(stop_id)?.id == change.id { panic("an amended change gets a new id") }
  @remove_change(stop_id)
  @clear_marks(change.effect)
  @pending.put(stop_id, change)
}

pub fn District.remove_change(edit self, stop_id: Str) {
  change = @pending.get(stop_id) else return
  @clear_marks(change.effect)
  @pending.remove(stop_id)
}

// A note would otherwise come back with its route's next change, perhaps months later.
pub fn District.drop_needless_notes(edit self) {
  for route_id in @notes.all().keys() {
    invariant every id: Text {
      @notes.row(id) == old @notes.row(id) or (@notes.row(id) is none and not @has_pending(id))
    }

    if @pending_on(route_id).is_empty() { @notes.remove(route_id) }
  }
}

pub fn District.add_release(edit self, take release: Release) {
  proved require every stop_id, change in release.changes { @pending.row(stop_id) == change }

  spec number = old @next_release_number()
  claim @releases.row(number) is some(added) and identical(added, release)
  claim @releases.differs_only_at(old @releases, number)
  claim if (old self).is_valid() and release.is_signed() and (old self).may_add(release) {
    @is_valid()
  }

  @carry_out(release.changes)
  @releases.insert(@next_release_number(), release)
  prove every n: Int, stop_id: Text {
    @effect_of(n, stop_id)
      == if n == number {
        (old release).changes.get(stop_id)?.effect
      } else {
        (old self).effect_of(n, stop_id)
      }
  }

  prove if (old self).is_valid() { @has_latest_stops() }
  prove if (old self).is_valid() { @has_unbroken_chains() }
  prove if (old self).is_valid() { @has_possible_changes() }
  prove if (old self).is_valid() { @has_running_stops() }
}

pub fn District.redate(edit self, moving: Map<Int, Release>, starts: Date) {
  proved require every number, release in moving { identical(@releases.row(number), some(release)) }
  claim every number: Int {
    if moving.get(number) is some(release) {
      identical(@releases.row(number), some(Release { ..release, starts }))
    } else {
      identical(@releases.row(number), old @releases.row(number))
    }
  }

  claim @releases.size() == old @releases.size()
  claim if (old self).is_valid() and @has_ordered_releases() { @is_valid() }

  for number, release in moving {
    invariant @releases.size() == old @releases.size()
    invariant every n: Int {
      if moving.get(n) is some(done) and not _rest.has(n) {
        identical(@releases.row(n), some(Release { ..done, starts }))
      } else {
        identical(@releases.row(n), old @releases.row(n))
      }
    }

    @releases.put(number, Release { ..release, starts })
  }

  prove every n: Int, stop_id: Text { @effect_of(n, stop_id) == (old self).effect_of(n, stop_id) }
}

// Puts these pending changes into effect, which uses up their routes' marks.
fn District.carry_out(edit self, changes: Map<Text, Change>) {
  proved require every stop_id, change in changes { @pending.row(stop_id) == change }

  for stop_id, change in changes {
    invariant every id: Text {
      if changes.get(id) is some(done) and not _rest.has(id) {
        @pending.row(id) is none
          and @stops.row(id) == done.effect.after()
          and @marks.row(done.effect.route_ids().0) is none
          and @marks.row(done.effect.route_ids().1) is none
      } else {
        @pending.row(id) == old @pending.row(id) and @stops.row(id) == old @stops.row(id)
      }
    }

    invariant every id: Text {
      @marks.row(id) == old @marks.row(id)
        or (@marks.row(id) is none and any _, done in changes { done.effect.touches(id) })
    }

    if change.effect.after() is some(stop) {
      @stops.put(stop_id, stop)
    } else {
      @stops.remove(stop_id)
    }

    @remove_change(stop_id)
  }
}

fn District.clear_marks(edit self, effect: Effect) {
  (from, to) = effect.route_ids()
  @marks.remove(from)
  @marks.remove(to)
}
