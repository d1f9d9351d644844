// How many riders a bus would have. Every warning of too few seats counts them here, apart from a
// sheet's, which adds up the lines that it shows.
import time { Date }
import ./calendar
import ./district { Change, District, Effect }
import ./labels { RouteLabel }

// A sheet that has more riders than seats. `through` is none if no release is going to replace it.
pub data Overfull { route: RouteLabel, from: Date, through: Date?, seats_short: Int }

// `final_riders` includes all of `gains`, which has each day on which the route's sheet changes.
data Bus { seats: Int, final_riders: Int, gains: Map<Date, Int> = Map() }

// The riders on this day, and from each later one on which the sheet changes, soonest first.
fn Bus.riders_from(self, from: Date) -> List<(Date, Int)> {
  later = @gains.map((day, gain) => (day, gain)).filter(it => it.0 > from).sorted()
  var riders = @final_riders, counts = List<(Date, Int)>()
  for (day, gain) in reverse later {
    counts.push((day, riders))
    riders -= gain
  }

  counts.push((from, riders))
  counts.reversed()
}

// Some routes' riders. It begins with the saved stops, which are as they'll be once every release
// has started. `suppose` adds a change that isn't released, and `defer` holds back one that is.
pub type Forecast { buses: Map<Text, Bus> }

pub fn Forecast.new(district: District, route_ids: [Text]) -> Forecast {
  var buses = Map<Text, Bus>()
  for id in route_ids {
    final_riders = district.stops_of(id).values().sum(stop => stop.riders)
    buses[id] = Bus { seats: district.route(id).seats, final_riders }
  }

  Forecast { buses }
}

// Counts a change that hasn't been released, on every day.
pub fn Forecast.suppose(edit self, effect: Effect) {
  for (route_id, gain) in gains_of(effect) {
    if edit @buses.get(route_id) is some(bus) { bus.final_riders += gain }
  }
}

// Counts a release's changes only from this day on.
pub fn Forecast.defer(edit self, changes: Map<Text, Change>, until: Date) {
  for _, change in changes {
    for (route_id, gain) in gains_of(change.effect) {
      if edit @buses.get(route_id) is some(bus) { bus.gains.get_or_insert(until, 0) += gain }
    }
  }
}

fn gains_of(effect: Effect) -> List<(Str, Int)> {
  match effect {
    :add(stop) => [(stop.route_id, stop.riders)]
    :alter(before, after) => [(before.route_id, -before.riders), (after.route_id, after.riders)]
    :close(stop) => [(stop.route_id, -stop.riders)]
  }
}

fn Forecast.bus(self, route_id: Str) -> read Bus {
  @buses.get(route_id) else panic("a forecast is only asked about its own routes")
}

// How many riders the route has once every release has started.
pub fn Forecast.final_riders(self, route_id: Str) -> Int { @bus(route_id).final_riders }

// How many of those have no seat.
pub fn Forecast.seats_short(self, route_id: Str) -> Int {
  bus = @bus(route_id)
  max(0, bus.final_riders - bus.seats)
}

// The route's overfull sheets on these days, soonest first. With no `through`, the days never end.
pub fn Forecast.overfull(self, route: RouteLabel, from: Date, through: Date?) -> List<Overfull> {
  bus = @bus(route.id)
  counts = bus.riders_from(from).filter(((day, _)) => day <= (through else day))
  var found = List<Overfull>()
  for i, (first, riders) in counts {
    if riders <= bus.seats { continue }
    last = if counts.get(i + 1) is some((next, _)) { calendar.day_before(next) } else { through }
    found.push(Overfull { route, from: first, through: last, seats_short: riders - bus.seats })
  }

  found
}
