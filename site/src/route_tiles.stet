// The routes of a group, each with where its sheet stands.
import icons { Icon }
import ../../src/board { GroupRoute }
import ./badges { RouteNumber }
import ./early_start { agreement_text }

pub view RouteTiles(members: List<GroupRoute>) {
  <ul class="tiles">
    for member in members key member.route.id { <RouteTile member={member}/> }
  </ul>
}

view RouteTile(member: GroupRoute) {
  live is_ready = member.status is :ready(_)

  <li>
    <a
      class="tile"
      class.is-ready={@is_ready}
      class.is-mine={member.is_mine}
      href="/routes/{member.route.id}"
    >
      <RouteNumber route={member.route}/>
      <strong>{member.route.name}</strong>
      <small>
        if @is_ready {
          <Icon name={icons.circle_check}/>
          "Ready · {member.planner.name}"
        } else if member.is_mine {
          <Icon name={icons.arrow_right}/>
          "Review your sheet"
        } else {
          <Icon name={icons.hourglass}/>
          "Waiting · {member.planner.name}"
        }
      </small>
      if member.agreement is some(agreement) {
        <small class="agreement">
          <Icon name={icons.fast_forward}/>"{member.planner.name} {agreement_text(agreement)}"
        </small>
      }
      if not member.note.is_blank() { <q>{member.note}</q> }
      if member.seats_short > 0 {
        <small class="overfull">
          <Icon name={icons.triangle_alert}/>
          "{member.seats_short.with_noun("rider", "riders")} without a seat"
        </small>
      }
    </a>
  </li>
}
