// Every stop in the district, for answering "Which bus comes here, and is that going to change?"
import time { Date }
import server/backend { Now, ServerZone, User }
import ./district { District, Release }
import ./labels { EffectLabel, StopLabel }
import ./state { State }
import ./timetable

// `starts` is none for a change that's still pending.
pub data Coming { starts: Date?, effect: EffectLabel }

// `today` is none for a stop that has yet to open.
pub data ListedStop { key id: Text, name: Text, today: StopLabel?, coming: List<Coming> }

export query list(user: User, db: State, now: Now, local: ServerZone) -> List<ListedStop> {
  district = db.seen_by(user)
  today = local.to_local(now).date
  served = timetable.all_stops_on(district, today)
  var coming = changes_to_come(district, district.releases_after(today))
  Set.of(served.keys() + coming.keys()).map(id => {
    stop = served.get(id).map(it => labels.stop(district, it))
    changes = coming.swap_remove(id) else []
    ListedStop {
      id,
      name: stop?.name else name_in(changes[0].effect),
      today: stop,
      coming: changes,
    }
  })
}

// Each stop's changes, in the order that they'll take effect.
fn changes_to_come(district: District, upcoming: Map<Int, Release>) -> Map<Text, List<Coming>> {
  var by_stop = Map<Text, List<Coming>>()
  for _, release in upcoming {
    for stop_id, change in release.changes {
      effect = labels.effect(district, change.effect)
      by_stop.get_or_insert(stop_id, []).push(Coming { starts: release.starts, effect })
    }
  }

  for row in district.pending.all() {
    effect = labels.effect(district, row.value().effect)
    by_stop.get_or_insert(row.key(), []).push(Coming { starts: none, effect })
  }

  by_stop
}

fn name_in(effect: EffectLabel) -> Text {
  match effect {
    :add(stop) | :alter(stop, _) | :close(stop) => stop.name
  }
}
