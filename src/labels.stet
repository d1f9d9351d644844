// How the page is told about a person, a route, a stop or a change, wherever one is named.
import time { TimeOfDay }
import ./district { Change, District, Effect, Names, Stop }

pub data PersonLabel { key id: Text, name: Text, is_active: Bool }
pub data RouteLabel { key id: Text, number: Text, name: Text }
pub data StopLabel { route: RouteLabel, name: Text, time: TimeOfDay, riders: Int }

pub type EffectLabel =
  | add(StopLabel)
  | alter(before: StopLabel, after: StopLabel)
  | close(StopLabel)

pub data ChangeLabel {
  key id: Text,
  effect: EffectLabel,
  reason: Text,
  author: Text,
  recorded_at: Moment,
}

// Where a label's names come from. The District has today's, and a release has those of its day.
pub trait Naming {
  route_label(self, id: Str) -> RouteLabel
  person_name(self, id: Str) -> Text
}

pub District is Naming {
  fn route_label(self, id: Str) -> RouteLabel { route(self, id) }
  fn person_name(self, id: Str) -> Text { @person(id).name }
}

pub Names is Naming {
  fn route_label(self, id: Str) -> RouteLabel {
    saved = @routes.get(id) else panic("a release names each of its routes")
    RouteLabel { id, number: saved.number, name: saved.name }
  }

  fn person_name(self, id: Str) -> Text {
    @people.get(id) else panic("a release names each of its people")
  }
}

pub fn person(district: District, id: Str) -> PersonLabel {
  saved = district.person(id)
  PersonLabel { id, name: saved.name, is_active: saved.is_active }
}

pub fn planner_of(district: District, route_id: Str) -> PersonLabel {
  person(district, district.route(route_id).planner_id)
}

pub fn route(district: District, id: Str) -> RouteLabel {
  saved = district.route_name(id)
  RouteLabel { id, number: saved.number, name: saved.name }
}

// They're in the order of their numbers.
pub fn routes(district: District, ids: [Text]) -> List<RouteLabel> {
  claim every id in ids {
    any label in result { label.id == id }
  }

  claim every label in result { ids.has(label.id) }

  ids.map(id => route(district, id)).sorted_by(it => it.order())
}

pub fn stop<N: Naming>(names: N, saved: Stop) -> StopLabel {
  Stop { route_id, name, time, riders } = saved
  StopLabel { route: names.route_label(route_id), name, time, riders }
}

pub fn effect<N: Naming>(names: N, saved: Effect) -> EffectLabel {
  match saved {
    :add(added) => :add(stop(names, added))
    :alter(before, after) => :alter(stop(names, before), stop(names, after))
    :close(closed) => :close(stop(names, closed))
  }
}

// The oldest comes first.
pub fn changes<N: Naming>(names: N, saved: [Change]) -> List<ChangeLabel> {
  saved.map(it => change(names, it)).sorted_by(it => it.recorded_at)
}

pub fn change<N: Naming>(names: N, saved: Change) -> ChangeLabel {
  ChangeLabel {
    id: saved.id,
    effect: effect(names, saved.effect),
    reason: saved.reason,
    author: names.person_name(saved.author_id),
    recorded_at: saved.recorded_at,
  }
}

// A key to sort by, which puts Route 9 before Route 10.
pub fn RouteLabel.order(self) -> (Int, Text) {
  digits = @number.bytes.find_where(c => not c.is_digit()) else @number.size
  (@number[..digits].to_int() else Int.max_value(), @number)
}
