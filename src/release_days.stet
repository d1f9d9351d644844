// Moving all of the releases that start on one day, as when the first day of term is put back.
import calls { Seen }
import time { Date }
import server/backend { Now, ServerZone, Staff, Tx }
import ./district { District, Release }
import ./history { SignOff }
import ./labels
import ./state { State }
import ./timetable
import ./windows { Window }
import ./words

// Its routes are named as in the list of releases.
pub data ListedRelease { key number: Int, sign_offs: List<SignOff> }

// The oldest release comes first. A day that has come lists none.
pub data ReleaseDay { releases: List<ListedRelease>, may_move_within: Window }

// A day's releases as the director saw them. Only a release's date ever changes, so its number
// stands for the rest.
pub data DayVersion { starts: Date, numbers: List<Int> }

export query of_day(
  director: Staff,
  db: State,
  now: Now,
  local: ServerZone,
  starts: Date,
) -> ReleaseDay {
  district = db.seen_by_director(director)
  today = local.to_local(now).date
  upcoming = district.releases_after(today)
  that_day = starting_on(upcoming, starts)
  ReleaseDay {
    releases: that_day.map((number, release) => {
      names = release.names else district.names_in(release)
      ListedRelease { number, sign_offs: history.sign_offs(district, names, release) }
    }),
    may_move_within: timetable.joint_window(upcoming, that_day, today),
  }
}

// Returns how many releases moved.
export mutation move_all(
  director: Staff,
  edit db: State,
  edit tx: Tx,
  local: ServerZone,
  seen: Seen<DayVersion>,
  starts: Date,
) -> Int {
  spec was = (old db).seen_by_director(director)

  // The day's releases all get the new date, and the others are left as they were.
  claim if succeeds {
    every number: Int {
      if was.releases.row(number) is some(it) and it.starts == seen.value.starts {
        identical(
          db.seen_by_director(director).releases.row(number),
          some(Release { ..it, starts }),
        )
      } else {
        identical(db.seen_by_director(director).releases.row(number), was.releases.row(number))
      }
    }
  }

  // They're just the ones that the director saw.
  claim if succeeds {
    every number: Int {
      seen.value.numbers.has(number) == (was.releases.row(number)?.starts == seen.value.starts)
    }
  }

  claim if succeeds {
    result == if starts == seen.value.starts { 0 } else { seen.value.numbers.size }
  }

  claim if fails {
    every number: Int {
      identical(db.seen_by_director(director).releases.row(number), was.releases.row(number))
    }
  }

  // None passes another day's release of one of its routes, which could leave a stop unserved.
  claim if succeeds and starts != seen.value.starts {
    every number: Int, other_number: Int, route_id: Text {
      if was.releases.row(number) is some(it)
          and was.releases.row(other_number) is some(other)
          and it.starts == seen.value.starts
          and other.starts != it.starts
          and it.marks.has(route_id)
          and other.marks.has(route_id) {
        if timetable.comes_first(other_number, other, number, it) {
          other.starts <= starts
        } else {
          starts <= other.starts
        }
      }
    }
  }

  claim if succeeds and was.is_valid() { db.seen_by_director(director).is_valid() }

  // Nobody has to review a sheet again.
  claim every id: Text {
    identical(db.seen_by_director(director).marks.row(id), was.marks.row(id))
  }

  edit district = db.managed_by(director)
  (day, today) = (seen.value.starts, district.record_today(local, tx.now))
  if day <= today {
    fail calls.invalid("That day has come, so its releases can't be moved.")
  }

  saved = district.releases.all().to_map()
  moving = starting_on(saved, day)
  seen.check_unchanged(
    DayVersion { starts: day, numbers: moving.keys() },
    message: "That day's releases have changed since you saw them, so none was moved.",
  )

  if moving.is_empty() {
    fail calls.invalid("No release starts on {words.date(day)}.")
  }

  if starts == day { return 0 }
  timetable.joint_window(saved, moving, today).check(starts, today, limit => {
    in_the_way(shared_routes(district, moving, starting_on(saved, limit)), limit, starts)
  })

  district.redate(moving, starts)
  moving.size
}

fn starting_on(among: Map<Int, Release>, day: Date) -> Map<Int, Release> {
  among.filter((_, release) => release.starts == day)
}

// `limit` is the date of the release of these routes that the wanted date would pass.
pub fn in_the_way(routes: Str, limit: Date, wanted: Date) -> Text {
  "{if wanted < limit { "An earlier" } else { "A later" }} release of {routes} starts then."
}

// A day may have dozens of releases, so a refusal says which of their routes another is holding.
fn shared_routes(district: District, moving: Map<Int, Release>, others: Map<Int, Release>) -> Text {
  route_ids = Set.of(moving.values().flat_map(release => release.marks.keys()))
  shared = route_ids.keys().filter(id => others.any((_, other) => other.marks.has(id)))
  words.list(labels.routes(district, shared).map(route => "Route {route.number}"))
}
