// Recording, amending and withdrawing the changes that wait for a release.
import calls { Seen }
import time { TimeOfDay }
import server/backend { Tx, User }
import ./district { Change, District, Effect, PlaceName, Reason, Riders, Stop }
import ./labels { RouteLabel, StopLabel }
import ./state { State, check_may_record, check_may_withdraw }

pub data StopDetails { route_id: Text, name: PlaceName, time: TimeOfDay, riders: Riders }

fn StopDetails.to_stop(self) -> Stop {
  Stop { route_id: @route_id, name: @name, time: @time, riders: @riders }
}

// A stop as someone saw it when they chose to change it. Their screen may be out of date, so the
// page passes this back in place of an id.
pub data StopVersion { key stop_id: Text, released: StopLabel?, change_id: Text? }

pub fn version_of(district: District, stop_id: Str) -> StopVersion {
  StopVersion {
    stop_id,
    released: district.stops.get(stop_id).map(stop => labels.stop(district, stop)),
    change_id: district.pending.get(stop_id)?.id,
  }
}

// The routes that the user could put this stop on.
export query destinations(user: User, db: State, stop_id: Text) -> List<RouteLabel> {
  district = db.seen_by(user)
  allowed = district.running_route_ids().filter(id => state.may_send(district, user, stop_id, id))
  labels.routes(district, allowed)
}

export mutation add_stop(
  user: User,
  edit db: State,
  edit tx: Tx,
  details: StopDetails,
  reason: Reason,
) {
  edit district = db.edited_by(user)
  stop_id = district.new_stop_id(edit tx)
  record(edit district, user, edit tx, stop_id, details.to_stop(), reason)
}

// Moves a stop, or adjusts it on its route. If it has a pending change, this takes its place.
export mutation alter_stop(
  user: User,
  edit db: State,
  edit tx: Tx,
  seen: Seen<StopVersion>,
  details: StopDetails,
  reason: Reason,
) {
  edit district = db.edited_by(user)
  stop_id = unchanged_stop(district, seen)
  record(edit district, user, edit tx, stop_id, details.to_stop(), reason)
}

export mutation close_stop(
  user: User,
  edit db: State,
  edit tx: Tx,
  seen: Seen<StopVersion>,
  reason: Reason,
) {
  edit district = db.edited_by(user)
  stop_id = unchanged_stop(district, seen)
  record(edit district, user, edit tx, stop_id, none, reason)
}

export mutation withdraw(user: User, edit db: State, seen: Seen<StopVersion>) {
  edit district = db.edited_by(user)
  stop_id = unchanged_stop(district, seen)
  change = district.pending.get(stop_id) else fail calls.invalid("That stop has no pending change.")
  check_may_withdraw(district, user, change.effect)
  district.remove_change(stop_id)
  district.drop_needless_notes()
}

fn unchanged_stop(district: District, seen: Seen<StopVersion>) -> Text {
  stop_id = seen.value.stop_id
  if not district.stops.has(stop_id) and not district.pending.has(stop_id) {
    fail calls.not_found("That stop has been closed or withdrawn.")
  }

  seen.check_unchanged(version_of(district, stop_id))
  stop_id
}

// `wanted` is how the stop should be once it's released, or none to close it.
fn record(
  edit district: District,
  user: User,
  edit tx: Tx,
  stop_id: Str,
  wanted: Stop?,
  reason: Reason,
) {
  effect = effect_to_reach(district, stop_id, wanted)
  check_may_record(district, user, effect)
  if district.pending.get(stop_id) is some(replaced) {
    check_may_withdraw(district, user, replaced.effect)
  }

  check_is_whole(district, effect)
  change = Change { id: tx.new_id(), effect, reason, author_id: user.id, recorded_at: tx.now }
  district.put_change(stop_id, change)
  district.drop_needless_notes()
}

// Fails if this and a pending change would be a move in two halves.
fn check_is_whole(district: District, effect: Effect) {
  pending = district.pending.all().values()
  other = pending.first_where(it => effect.splits_a_move(it.effect))?.effect else return
  (doing, stop) = match other {
    :add(added) => ("adding", added)
    :close(closed) => ("closing", closed)
    :alter(_, _) => panic("a move is already whole")
  }

  route = district.route(stop.route_id)
  planner = district.person(route.planner_id)
  fail calls.invalid(
    "Route {route.number}, which {planner.name} plans, is {doing} “{stop.name}”. Have that withdrawn, and record a move instead."
  )
}

fn effect_to_reach(district: District, stop_id: Str, wanted: Stop?) -> Effect {
  if wanted is some(stop) and not district.is_running(stop.route_id) {
    fail calls.invalid("Choose a route that's still running.", field: "route_id")
  }

  match (district.stops.get(stop_id), wanted) {
    (some(before), some(after)) if before == after => {
      fail calls.invalid("That's how the stop already is.")
    }
    (some(before), some(after)) => :alter(before, after)
    (none, some(after)) => :add(after)
    (some(before), none) => :close(before)
    (none, none) => fail calls.invalid("That stop hasn't been released yet. Withdraw it instead.")
  }
}
