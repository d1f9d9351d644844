// What a starting date would lead to, as the director chooses it.
import calls { Seen }
import icons { Icon }
import time { Date }
import ../../src/date_moves { Moving }
import ../../src/release_preview { PreviewVersion }
import ../../src/riders { Overfull }
import ./change_text { route_list }
import ./dates { short_day }

// It keeps `seen` at what it shows, for the press that releases the group. Give each day its own
// view, so that a press is stopped only by someone else's change to that day's preview.
pub view StartPreview(route_id: Text, starts: Date, edit seen: Seen<PreviewVersion>?) {
  live found = Server.release_preview.of_release(route_id, starts)
  live decision = calls.deciding_on(@found?.version else PreviewVersion {})

  task report {
    restart on @decision.seen

    @seen = @decision.seen
  }

  preview = @found else return

  if preview.passed.is_empty() and preview.version.overfull.is_empty() { return }

  <ul class="preview" aria-live="polite">
    for release in preview.passed {
      <li class="passed">
        <Icon name={icons.fast_forward}/>
        "This goes ahead of the release of {route_list(release.routes)} on {short_day(release.starts)}."
      </li>
    }
    <SeatWarnings sheets={preview.version.overfull}/>
  </ul>
}

pub view MovePreview(what: Moving, to: Date) {
  live found = Server.date_moves.warnings(what, to)

  if @found is some(sheets) and not sheets.is_empty() {
    <ul class="preview" aria-live="polite"><SeatWarnings sheets={sheets}/></ul>
  }
}

view SeatWarnings(sheets: List<Overfull>) {
  for i, sheet in sheets key i {
    <li class="danger">
      <Icon name={icons.triangle_alert}/>
      "Route {sheet.route.number} will be {sheet.seats_short} over its seats {days_of(sheet)}."
    </li>
  }
}

fn days_of(sheet: Overfull) -> Text {
  from = short_day(sheet.from)
  through = sheet.through else return "from {from} on"
  if through == sheet.from { "on {from}" } else { "from {from} to {short_day(through)}" }
}
