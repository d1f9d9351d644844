// What releasing a group on some day would lead to. The director is shown that as they choose it.
import time { Date }
import server/backend { Now, ServerZone, Staff }
import ./district { Change, District, Release }
import ./groups
import ./history { Upcoming }
import ./holds
import ./labels
import ./riders { Forecast, Overfull }
import ./state { State }

// A preview as the director saw it, with the date of each release to go ahead of, by number.
pub data PreviewVersion { passed: List<(Int, Date)> = [], overfull: List<Overfull> = [] }

// The page shows the warnings that are in `version`, and so sends back just those that it showed.
pub data ReleasePreview { passed: List<Upcoming> = [], version: PreviewVersion = PreviewVersion {} }

// `route_id` is any one of the group's routes. There's nothing to show for a day that isn't
// allowed.
export query of_release(
  director: Staff,
  db: State,
  now: Now,
  local: ServerZone,
  route_id: Text,
  starts: Date,
) -> ReleasePreview {
  district = db.seen_by_director(director)
  today = local.to_local(now).date
  (pending, upcoming) = (district.pending.all().to_map(), district.releases_after(today))
  route_ids = groups.linked_routes(pending, route_id)
  changes = groups.changes_on(pending, route_ids)
  window = holds.leeway_of(district, upcoming, changes, route_ids, today).window
  if changes.is_empty() or not window.has(starts) { return ReleasePreview {} }

  passed = holds.passed_by(upcoming, route_ids, starts)
  version = version_of(district, passed, changes, route_ids, starts)
  ReleasePreview { passed: history.in_brief(district, passed), version }
}

// `changes` and `route_ids` are the group's, and `passed` is what it would go ahead of.
pub fn version_of(
  district: District,
  passed: Map<Int, Release>,
  changes: Map<Text, Change>,
  route_ids: Set<Text>,
  starts: Date,
) -> PreviewVersion {
  claim if succeeds {
    every number: Int, day: Date {
      result.passed.has((number, day)) == (passed.get(number)?.starts == day)
    }
  }

  var forecast = Forecast(district, route_ids.keys())
  for _, change in changes { forecast.suppose(change.effect) }
  for _, release in passed { forecast.defer(release.changes, release.starts) }
  routes = labels.routes(district, route_ids.keys())
  PreviewVersion {
    passed: passed.map((number, release) => (number, release.starts)),
    overfull: routes.flat_map(route => forecast.overfull(route, starts, none)),
  }
}
