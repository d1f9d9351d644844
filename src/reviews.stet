// A planner's review of their revised sheet, which ends when they mark it ready.
import calls { Edit, Seen }
import time { Date }
import server/backend { ServerZone, Tx, User }
import ./agreements { AgreementVersion }
import ./district { Change, District, Mark, Reason, lists_just, releases_of }
import ./state { State, check_may_review }

pub type Status = unchanged | waiting(latest_change: Moment) | ready(since: Moment)

pub fn status_of(district: District, route_id: Str) -> Status {
  status_among(district, district.pending.all().values(), route_id)
}

pub fn status_among(district: District, changes: [Change], route_id: Str) -> Status {
  on_route = changes.filter(change => change.effect.touches(route_id))
  newest = on_route.map(change => change.recorded_at).max() else return :unchanged
  if district.marks.get(route_id) is some(mark) { :ready(mark.at) } else { :waiting(newest) }
}

// A route as someone saw it when they decided on its sheet or its group.
pub data RouteVersion { id: Text, number: Text, name: Text, seats: Int }

pub spec fn RouteVersion.is_current(self, district: District) -> Bool {
  district.routes.row(@id) is some(route)
    and @number == route.number
    and @name == route.name
    and @seats == route.seats
}

pub fn route_version(district: District, id: Str) -> RouteVersion {
  claim if succeeds { result.id == id and result.is_current(district) }

  route = district.route(id)
  RouteVersion { id, number: route.number, name: route.name, seats: route.seats }
}

// A revised sheet as its planner saw it. A change is never edited, so its id stands for it.
pub data SheetVersion { route: RouteVersion, change_ids: List<Text> }

// Whether it has the route's details as they are, and just those changes that are pending on it.
spec fn SheetVersion.is_current(self, district: District) -> Bool {
  @route.is_current(district) and lists_just(@change_ids, district.pending_on(@route.id))
}

pub fn version_of(district: District, route_id: Str) -> SheetVersion {
  claim if succeeds { result.route.id == route_id and result.is_current(district) }

  SheetVersion {
    route: route_version(district, route_id),
    change_ids: district.pending_on(route_id).map((_, change) => change.id),
  }
}

spec fn is_plain(mark: Mark?) -> Bool {
  every number: Int { mark?.agrees_to_pass.has(number) != true }
}

export mutation mark_ready(user: User, edit db: State, edit tx: Tx, seen: Seen<SheetVersion>) {
  // Only the sheet that its planner saw is marked, and only if it's still as they saw it.
  spec was = (old db).seen_by(user)
  claim if succeeds { seen.value.is_current(was) }
  claim if succeeds {
    db.seen_by(user).marks.differs_only_at(was.marks, seen.value.route.id)
  }

  claim if succeeds { is_plain(db.seen_by(user).marks.row(seen.value.route.id)) }

  edit district = db.edited_by(user)
  route_id = unchanged_sheet(district, user, seen)
  district.marks.put(route_id, Mark { planner_id: user.id, at: tx.now })
  district.notes.remove(route_id)
}

// Marks the sheet ready, if it isn't yet, and agrees that it may start before this coming date.
export mutation agree(
  user: User,
  edit db: State,
  edit tx: Tx,
  local: ServerZone,
  seen: Seen<AgreementVersion>,
  before: Date,
) {
  spec was = (old db).seen_by(user)
  spec id = seen.value.sheet.route.id
  claim if succeeds { seen.value.sheet.is_current(was) }
  claim if succeeds { db.seen_by(user).marks.differs_only_at(was.marks, id) }

  // It covers just the route's releases from that date on, and its planner saw each one's date.
  claim if succeeds {
    db.seen_by(user).marks.row(id) is some(mark) and every number: Int {
      if was.releases.row(number) is some(it) and it.marks.has(id) and it.starts >= before {
        mark.agrees_to_pass.has(number) and seen.value.coming.has((number, it.starts))
      } else {
        not mark.agrees_to_pass.has(number)
      }
    }
  }

  edit district = db.edited_by(user)
  route_id = seen.value.sheet.route.id
  sheet = sheet_to_review(district, user, route_id)
  own = releases_of(district.releases_after(local.to_local(tx.now).date), route_id)
  seen.check_unchanged(agreements.version_of(sheet, own))
  agrees_to_pass = agreements.releases_to_pass(own, district.pending_on(route_id), before)
  at = district.marks.get(route_id)?.at else tx.now
  district.marks.put(route_id, Mark { planner_id: user.id, at, agrees_to_pass })
  district.notes.remove(route_id)
}

// The sheet stays ready, if it is.
export mutation drop_agreement(user: User, edit db: State, seen: Seen<SheetVersion>) {
  spec was = (old db).seen_by(user)
  spec id = seen.value.route.id
  claim if succeeds { seen.value.is_current(was) }
  claim if succeeds {
    is_plain(db.seen_by(user).marks.row(id)) and db.seen_by(user).marks.has(id) == was.marks.has(id)
  }

  edit district = db.edited_by(user)
  route_id = unchanged_sheet(district, user, seen)
  mark = district.marks.get(route_id) else return
  district.marks.put(route_id, Mark { ..mark, planner_id: user.id, agrees_to_pass: Set() })
}

export mutation take_back(user: User, edit db: State, seen: Seen<SheetVersion>) {
  // Its planner mustn't be left thinking that they've stopped a release that has already happened.
  spec was = (old db).seen_by(user)
  claim if succeeds { seen.value.is_current(was) }
  claim if succeeds { db.seen_by(user).marks.row(seen.value.route.id) is none }

  edit district = db.edited_by(user)
  route_id = unchanged_sheet(district, user, seen)
  district.marks.remove(route_id)
}

// Returns the route's id, if the user may review its sheet, and that's still as they saw it.
fn unchanged_sheet(district: District, user: User, seen: Seen<SheetVersion>) -> Text {
  route_id = seen.value.route.id
  seen.check_unchanged(sheet_to_review(district, user, route_id))
  route_id
}

fn sheet_to_review(district: District, user: User, route_id: Str) -> SheetVersion {
  check_may_review(district, user, route_id)
  current = version_of(district, route_id)
  if current.change_ids.is_empty() { fail calls.invalid(nothing_pending) }
  current
}

// Tells the director, and the other planners, what a sheet is waiting for. A blank note is none.
export mutation set_note(
  user: User,
  edit db: State,
  route_id: Text,
  change: Edit<Reason>,
) -> Reason {
  edit district = db.edited_by(user)
  check_may_review(district, user, route_id)
  match status_of(district, route_id) {
    :unchanged => fail calls.invalid(nothing_pending)
    :ready(_) => fail calls.invalid("This sheet has already been marked ready.")
    :waiting(_) => {}
  }

  note = change.over(note_on(district, route_id))
  if note.is_empty() { district.notes.remove(route_id) } else { district.notes.put(route_id, note) }
  note
}

pub fn note_on(district: District, route_id: Str) -> Reason { district.notes.get(route_id) else "" }

const nothing_pending = "This sheet's changes have been released or withdrawn."
