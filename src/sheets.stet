// A route's sheet, which lists its stops in the order that the bus reaches them.
import server/backend { Now, ServerZone, User }
import ./agreements { Agreement, Choices }
import ./changes { StopVersion }
import ./district { District, Reason }
import ./editions { Edition, Line }
import ./labels { ChangeLabel, PersonLabel, RouteLabel }
import ./reviews { SheetVersion, Status }
import ./state { Offer, State }

// A line of the last edition, which is the one that planners work on.
pub data WorkingLine {
  line: Line,
  pending: ChangeLabel?,
  version: StopVersion,
  offers: List<Offer>,
}

pub data Sheet {
  route: RouteLabel,
  planner: PersonLabel,
  is_mine: Bool,
  is_retired: Bool,
  may_edit: Bool,
  seats: Int,
  editions: List<Edition>,
  working_lines: List<WorkingLine>,
  status: Status,
  agreement: Agreement?,
  choices: Choices?,  // Only its planner is sent these, while it has pending changes.
  note: Reason,
  version: SheetVersion,
}

export query sheet(user: User, db: State, now: Now, local: ServerZone, route_id: Text) -> Sheet {
  district = db.seen_by(user)
  route = district.route(route_id)
  today = local.to_local(now).date
  is_mine = state.may_plan(district, user, route_id)
  upcoming = district.releases_after(today)
  all_editions = editions.editions_of(district, upcoming, route_id, today)
  last = all_editions[all_editions.size - 1]

  // A stop that a release is taking off this route can only be changed from its new one.
  workable = last.lines.filter(line => line.is_served() or last.period is :revised)
  Sheet {
    route: labels.route(district, route_id),
    planner: labels.person(district, route.planner_id),
    is_mine,
    is_retired: route.is_retired,
    may_edit: state.is_director(user) and not route.is_retired,
    seats: route.seats,
    editions: all_editions,
    working_lines: workable.map(line => working_line(district, user, line)),
    status: reviews.status_of(district, route_id),
    agreement: agreements.agreement_of(district, upcoming, route_id),
    choices: if is_mine and last.period is :revised {
      agreements.choices(district, upcoming, route_id, today)
    } else {
      none
    },
    note: reviews.note_on(district, route_id),
    version: reviews.version_of(district, route_id),
  }
}

fn working_line(district: District, user: User, line: Line) -> WorkingLine {
  WorkingLine {
    line,
    pending: district.pending.get(line.stop_id).map(change => labels.change(district, change)),
    version: changes.version_of(district, line.stop_id),
    offers: state.offers(district, user, line.stop_id),
  }
}
