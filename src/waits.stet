// How long each sheet has been waiting to be marked ready.
part of district

// The routes that have pending changes and no mark.
fn District.waiting_route_ids(self) -> Set<Text> {
  var found = Set<Text>()
  for row in @pending.all() {
    (from, to) = row.value().effect.route_ids()
    for id in [from, to] {
      if not @marks.has(id) { found.add(id) }
    }
  }

  found
}

// For a sheet that's waiting. If it was before waits were saved, it counts from its newest change.
pub fn District.wait_began(self, route_id: Str) -> Moment {
  @waits.get(route_id)
    else @pending_on(route_id).values().map(change => change.recorded_at).max()
    else panic("a sheet that's waiting has a change")
}

// This follows every mutation, and compares its start with its end. So it doesn't matter what made
// a sheet wait, nor that an amendment removes one change before it adds another.
pub fn District.time_waits(edit self, was: District, now: Moment) {
  claim if (old self).is_valid() { @is_valid() }

  (waiting, were_waiting) = (@waiting_route_ids(), was.waiting_route_ids())
  for id in @waits.all().keys() {
    if not waiting.has(id) { @waits.remove(id) }
  }

  for id in waiting {
    has_same_planner = @routes.get(id)?.planner_id == was.routes.get(id)?.planner_id
    began = if were_waiting.has(id) and has_same_planner { was.wait_began(id) } else { now }
    if @waits.get(id) != began { @waits.put(id, began) }
  }
}
