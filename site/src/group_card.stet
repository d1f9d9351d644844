// One group on the board: its sheets, who is holding it up, and its changes.
import icons { Icon }
import locale
import ../../src/board { Group, GroupRoute }
import ./badges { RouteNumber }
import ./change_map { ChangeMap }
import ./change_text { route_list }
import ./release_forms { ReleaseButton }

pub view GroupCard(group: Group) {
  live routes = group.routes.map(it => it.route)

  <article class="card group" class.is-ready={group.is_ready} aria-label={route_list(@routes)}>
    <header>
      <hgroup>
        <h2>{route_list(@routes)}</h2>
        <p class="verdict">{verdict(group)}</p>
      </hgroup>
      if group.may_start_within is some(window) { <ReleaseButton group={group} window={window}/> }
    </header>
    <ul class="tiles">
      for member in group.routes key member.route.id { <RouteTile member={member}/> }
    </ul>
    <ChangeMap routes={@routes} changes={group.changes}/>
  </article>
}

fn verdict(group: Group) -> Text {
  waiting = group.routes.filter(it => it.status is :waiting(_))
  if waiting.is_empty() { return "Ready to release" }
  planners = Map.of(waiting, it => (it.planner.id, name_for(it)))
  ready = group.routes.size - waiting.size
  "{ready} of {group.routes.size} ready · waiting on {locale.list(planners.values())}"
}

fn name_for(member: GroupRoute) -> Text {
  if member.is_mine { "you" } else { member.planner.name }
}

view RouteTile(member: GroupRoute) {
  live is_ready = member.status is :ready(_)

  <li>
    <a
      class="tile"
      class.is-ready={@is_ready}
      class.is-mine={member.is_mine}
      href="/routes/{member.route.id}"
    >
      <RouteNumber route={member.route}/>
      <strong>{member.route.name}</strong>
      <small>
        if @is_ready {
          <Icon name={icons.circle_check}/>
          "Ready · {member.planner.name}"
        } else if member.is_mine {
          <Icon name={icons.arrow_right}/>
          "Review your sheet"
        } else {
          <Icon name={icons.hourglass}/>
          "Waiting · {member.planner.name}"
        }
      </small>
    </a>
  </li>
}
