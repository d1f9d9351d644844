// A line for each sheet that a starting date would leave overfull.
import icons { Icon }
import ../../src/riders { Overfull }
import ./dates { short_day }

pub view SeatWarnings(sheets: List<Overfull>) {
  for i, sheet in sheets key i {
    <li class="danger">
      <Icon name={icons.triangle_alert}/>
      "Route {sheet.route.number} will be {sheet.seats_short} over its seats {days_of(sheet)}."
    </li>
  }
}

fn days_of(sheet: Overfull) -> Text {
  from = short_day(sheet.from)
  through = sheet.through else return "from {from} on"
  if through == sheet.from { "on {from}" } else { "from {from} to {short_day(through)}" }
}
