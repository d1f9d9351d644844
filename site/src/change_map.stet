// A list of changes beside a diagram of what ties them together. Each route is a line that runs
// down the page, and a move is an arrow from one line to another.
import ../../src/labels { ChangeLabel, EffectLabel, RouteLabel }
import ./badges { RouteChip }
import ./change_text { Attribution, ChangeSentence }

// With more routes than this, the diagram would leave no room for the words.
const max_lanes = 10

pub view ChangeMap(routes: List<RouteLabel>, changes: List<ChangeLabel>) {
  live has_lanes = routes.size <= max_lanes

  <div class="change-map" class.many-lanes={routes.size > 4}>
    <div class="heading">
      if @has_lanes {
        <div class="lanes">
          for route in routes { <span><RouteChip route={route}/></span> }
        </div>
      }
      <small>{changes.size.with_noun("change", "changes")}</small>
    </div>
    <ol>
      for change in changes {
        <li>
          if @has_lanes { <Lanes routes={routes} effect={change.effect}/> }
          <div class="words">
            <ChangeSentence effect={change.effect}/>
            <Attribution change={change}/>
          </div>
        </li>
      }
    </ol>
  </div>
}

view Lanes(routes: List<RouteLabel>, effect: EffectLabel) {
  <div class="lanes" aria-hidden="true">
    for lane in 0..routes.size { <span class="lane {shape(routes, effect, lane)}"></span> }
  </div>
}

// What a change draws on one route's line.
fn shape(routes: [RouteLabel], effect: EffectLabel, lane: Int) -> Literal {
  match effect {
    :add(stop) if stop.route.id == routes[lane].id => "adds"
    :close(stop) if stop.route.id == routes[lane].id => "closes"
    :alter(before, after) =>
      arrow_part(lane_of(routes, before.route), lane_of(routes, after.route), lane)
    else => "clear"
  }
}

fn arrow_part(from: Int, to: Int, lane: Int) -> Literal {
  if lane < min(from, to) or lane > max(from, to) { return "clear" }
  if from == to { return "adjusts" }
  if lane == from {
    return if to > from { "leaves-right" } else { "leaves-left" }
  }

  if lane == to {
    return if to > from { "arrives-right" } else { "arrives-left" }
  }

  "crosses"
}

fn lane_of(routes: [RouteLabel], route: RouteLabel) -> Int {
  routes.find_where(it => it.id == route.id) else panic("a group has all of its changes' routes")
}
