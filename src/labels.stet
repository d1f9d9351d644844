// How the page is told about a person, a route, a stop or a change, wherever one is named.
import time { TimeOfDay }
import ./district { Change, District, Effect, Stop }

pub data PersonLabel { key id: Text, name: Text, is_active: Bool }
pub data RouteLabel { key id: Text, number: Text, name: Text }
pub data StopLabel { route: RouteLabel, name: Text, time: TimeOfDay, riders: Int }

pub type EffectLabel =
  | add(StopLabel)
  | alter(before: StopLabel, after: StopLabel)
  | close(StopLabel)

pub data ChangeLabel {
  key id: Text,
  effect: EffectLabel,
  reason: Text,
  author: Text,
  recorded_at: Moment,
}

pub fn person(district: District, id: Str) -> PersonLabel {
  saved = district.person(id)
  PersonLabel { id, name: saved.name, is_active: saved.is_active }
}

pub fn planner_of(district: District, route_id: Str) -> PersonLabel {
  person(district, district.route(route_id).planner_id)
}

pub fn route(district: District, id: Str) -> RouteLabel {
  saved = district.routes.get(id) else panic("a route is never removed")
  RouteLabel { id, number: saved.number, name: saved.name }
}

// They're in the order of their numbers.
pub fn routes(district: District, ids: [Text]) -> List<RouteLabel> {
  claim every id in ids {
    any label in result { label.id == id }
  }

  claim every label in result { ids.has(label.id) }

  ids.map(id => route(district, id)).sorted_by(it => it.order())
}

pub fn stop(district: District, saved: Stop) -> StopLabel {
  Stop { route_id, name, time, riders } = saved
  StopLabel { route: route(district, route_id), name, time, riders }
}

pub fn effect(district: District, saved: Effect) -> EffectLabel {
  match saved {
    :add(added) => :add(stop(district, added))
    :alter(before, after) => :alter(stop(district, before), stop(district, after))
    :close(closed) => :close(stop(district, closed))
  }
}

// The oldest comes first.
pub fn changes(district: District, saved: [Change]) -> List<ChangeLabel> {
  saved.map(it => change(district, it)).sorted_by(it => it.recorded_at)
}

pub fn change(district: District, saved: Change) -> ChangeLabel {
  ChangeLabel {
    id: saved.id,
    effect: effect(district, saved.effect),
    reason: saved.reason,
    author: district.person(saved.author_id).name,
    recorded_at: saved.recorded_at,
  }
}

// A key to sort by, which puts Route 9 before Route 10.
pub fn RouteLabel.order(self) -> (Int, Text) {
  digits = @number.bytes.find_where(c => not c.is_digit()) else @number.size
  (@number[..digits].to_int() else Int.max_value(), @number)
}
