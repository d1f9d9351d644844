// A planner's agreement that their sheet's changes may start ahead of the route's coming releases.
// reviews.stet gives and drops it, and releases.stet acts on it.
import calls
import time { Date }
import ./calendar
import ./district { Change, District, Release, releases_of }
import ./editions { Edition }
import ./reviews { SheetVersion }
import ./timetable
import ./words

// A sheet as its planner saw it, with the date of each of its coming releases, by number.
pub data AgreementVersion { sheet: SheetVersion, coming: List<(Int, Date)> }

pub fn version_of(take sheet: SheetVersion, own: Map<Int, Release>) -> AgreementVersion {
  AgreementVersion { sheet, coming: own.map((number, release) => (number, release.starts)) }
}

// A date that's offered, with the revised sheet as it would run until the day before.
pub data Choice { key before: Date, sheet: Edition }

// The last coming release that changes these stops, which the sheet's pending changes do too.
pub data Clash { starts: Date, stops: List<Text> }

// What a planner may agree to. The soonest date comes first.
pub data Choices { offered: List<Choice>, clashes: List<Clash>, version: AgreementVersion }

pub fn choices(
  district: District,
  upcoming: Map<Int, Release>,
  route_id: Str,
  today: Date,
) -> Choices {
  proved require timetable.are_just_those_after(district, upcoming, today)

  own = releases_of(upcoming, route_id)
  clashes = clashes_of(own, district.pending_on(route_id))
  dates = editions.starting_dates(own.values()).keys()
  offered = dates.filter(day => clashes.all(it => it.starts < day)).map(before => Choice {
    before,
    sheet: editions.revised_on(district, upcoming, route_id, calendar.day_before(before)),
  })

  Choices { offered, clashes, version: version_of(reviews.version_of(district, route_id), own) }
}

// The latest comes first.
fn clashes_of(own: Map<Int, Release>, pending: Map<Text, Change>) -> List<Clash> {
  var by_date = Map<Date, List<Text>>()
  for stop_id, change in pending {
    changing = own.filter_map((_, it) => if it.changes.has(stop_id) { it.starts } else { none })
    by_date.get_or_insert(changing.max() else continue, []).push(change.effect.stop_name())
  }

  by_date
    .map((starts, stops) => Clash { starts, stops: stops.sorted() })
    .sorted_by(it => -it.starts.day_number())
}

// What an agreement to start before this date covers. It fails unless that date is offered.
pub fn releases_to_pass(
  own: Map<Int, Release>,
  pending: Map<Text, Change>,
  before: Date,
) -> Set<Int> {
  claim if succeeds {
    any _, release in own { release.starts == before }
  }

  claim if succeeds {
    every number: Int {
      result.has(number) == (own.get(number) is some(it) and it.starts >= before)
    }
  }

  if not own.any((_, release) => release.starts == before) {
    fail calls.invalid("Choose one of this route's coming starting dates.")
  }

  if clashes_of(own, pending).first_where(it => it.starts >= before) is some(clash) {
    fail calls.invalid(
      "The release on {words.date(clash.starts)} also changes {words.list(clash.stops)}, so this sheet can't start before it."
    )
  }

  Set.of(own.filter((_, release) => release.starts >= before).keys())
}

// An agreement by today's dates. It's partial if a release that it doesn't cover has been moved to
// the date of the first one that it does.
pub data Agreement { before: Date, is_partial: Bool }

// It's none once every release that it covers has started.
pub fn agreement_of(district: District, upcoming: Map<Int, Release>, route_id: Str) -> Agreement? {
  covered = try district.marks.get(route_id)?.agrees_to_pass
  before = try covered.filter_map(number => upcoming.get(number)?.starts).min()
  is_partial = upcoming.any((number, release) => {
    release.starts == before and release.marks.has(route_id) and not covered.has(number)
  })

  Agreement { before, is_partial }
}
