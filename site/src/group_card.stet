// One group on the board: its sheets, who is holding it up, and its changes.
import locale
import ../../src/board { Group, GroupRoute }
import ./change_map { ChangeMap }
import ./change_text { route_list }
import ./hold_notice { HoldNotice }
import ./release_dialog { ReleaseButton }
import ./route_tiles { RouteTiles }

pub view GroupCard(group: Group) {
  live routes = group.routes.map(it => it.route)

  <article class="card group" class.is-ready={group.is_ready} aria-label={route_list(@routes)}>
    <header>
      <hgroup>
        <h2>{route_list(@routes)}</h2>
        <p class="verdict">{verdict(group)}</p>
      </hgroup>
      if group.may_start_within is some(window) { <ReleaseButton group={group} window={window}/> }
    </header>
    if group.hold is some(hold) { <HoldNotice hold={hold}/> }
    <RouteTiles members={group.routes}/>
    <ChangeMap routes={@routes} changes={group.changes}/>
  </article>
}

fn verdict(group: Group) -> Text {
  waiting = group.routes.filter(it => it.status is :waiting(_))
  if waiting.is_empty() { return "Ready to release" }
  planners = Map.of(waiting, it => (it.planner.id, name_for(it)))
  ready = group.routes.size - waiting.size
  "{ready} of {group.routes.size} ready · waiting on {locale.list(planners.values())}"
}

fn name_for(member: GroupRoute) -> Text {
  if member.is_mine { "you" } else { member.planner.name }
}
