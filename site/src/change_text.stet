// A change, in words.
import locale
import widgets/relative_time { RelativeTime }
import ../../src/labels { ChangeLabel, EffectLabel, RouteLabel, StopLabel }

pub view ChangeSentence(effect: EffectLabel) {
  <p class="sentence">
    match effect {
      :add(stop) => {
        <strong>{stop.name}</strong>
        " is added to Route {stop.route.number} at {locale.time(stop.time)}"
      }
      :close(stop) => {
        <strong>{stop.name}</strong>
        " closes on Route {stop.route.number}"
      }
      :alter(before, after) => {
        <strong>{after.name}</strong>
        if before.route.id == after.route.id {
          " is adjusted on Route {after.route.number}"
        } else {
          " moves from Route {before.route.number} to Route {after.route.number}"
        }
        for adjustment in adjustments(before, after) {
          " "
          <span class="badge">{adjustment}</span>
        }
      }
    }
  </p>
}

// What differs between two versions of a stop, apart from its route.
pub fn adjustments(was: StopLabel, now: StopLabel) -> List<Text> {
  var found = List<Text>()
  if was.time != now.time {
    found.push("{locale.time(was.time)} → {locale.time(now.time)}")
  }

  if was.riders != now.riders {
    found.push("{was.riders} → {now.riders.with_noun("rider", "riders")}")
  }

  if was.name != now.name { found.push("was “{was.name}”") }
  found
}

// Why a change was made, by whom and when.
pub view Attribution(change: ChangeLabel) {
  <small class="attribution">
    if not change.reason.is_blank() { <q>{change.reason}</q> }
    <span>"{change.author}, " <RelativeTime at={change.recorded_at} is_past={true}/></span>
  </small>
}

// A group goes by its routes, as in "Routes 4, 7, and 12".
pub fn route_list(routes: [RouteLabel]) -> Text {
  numbers = routes.map(route => route.number)
  "{if numbers.size == 1 { "Route" } else { "Routes" }} {locale.list(numbers)}"
}
