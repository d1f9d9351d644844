// The small pieces that name a route or a person, so that each looks the same everywhere.
import avatar { Avatar }
import ../../src/labels { PersonLabel, RouteLabel }

// A route's number, as it's shown on the front of the bus.
pub view RouteNumber(route: RouteLabel) { <span class="route-number">{route.number}</span> }

pub view PersonName(person: PersonLabel) {
  <span class="person">
    <Avatar name={person.name}/>
    <span class="person-name">{person.name}</span>
    if not person.is_active { <span class="badge danger">"No longer signs in"</span> }
  </span>
}
