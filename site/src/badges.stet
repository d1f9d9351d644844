// The small pieces that name a route or a person, so that each looks the same everywhere.
import avatar { Avatar }
import ../../src/history { SignOff }
import ../../src/labels { PersonLabel, RouteLabel }

// A route's number, as it's shown on the front of the bus.
pub view RouteNumber(route: RouteLabel) { <span class="route-number">{route.number}</span> }

pub view PersonName(person: PersonLabel) {
  <span class="person">
    <Avatar name={person.name}/>
    <span class="person-name">{person.name}</span>
    if not person.is_active { <span class="badge danger">"No longer signs in"</span> }
  </span>
}

pub view RouteChip(route: RouteLabel) {
  <a
    class="route-chip"
    href="/routes/{route.id}"
    aria-label="Route {route.number}"
    data-tip={route.name}
  >
    <RouteNumber route={route}/>
  </a>
}

pub view RouteLink(route: RouteLabel) {
  <a class="route-name" href="/routes/{route.id}"><RouteNumber route={route}/>{route.name}</a>
}

// It's only drawn if the route has had a new number since the release.
pub view Renumbered(sign_off: SignOff) {
  if sign_off.new_number is some(number) {
    <span class="badge renumbered">"Route {sign_off.route.number} is now Route {number}"</span>
  }
}

// How full a bus is.
pub view Load(riders: Int, seats: Int) {
  <span class="load" class.over={riders > seats}>
    <span class="gauge"><span style.width="{min(100, riders * 100 / max(1, seats))}%"></span></span>
    <span>"{riders.with_noun("rider", "riders")}, {seats.with_noun("seat", "seats")}"</span>
    if riders > seats { <span class="badge danger">"{riders - seats} over"</span> }
  </span>
}
