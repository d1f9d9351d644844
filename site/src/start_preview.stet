// What releasing a group on some day would lead to, as the director chooses that day.
import calls { Seen }
import icons { Icon }
import time { Date }
import ../../src/release_preview { PreviewVersion }
import ./change_text { route_list }
import ./dates { short_day }
import ./seat_warnings { SeatWarnings }

// It keeps `seen` at what it shows, for the press that releases the group. Give each day its own
// view, so that a press is stopped only by someone else's change to that day's preview.
pub view StartPreview(route_id: Text, starts: Date, edit seen: Seen<PreviewVersion>?) {
  live found = Server.release_preview.of_release(route_id, starts)
  live decision = calls.deciding_on(@found?.version else PreviewVersion {})

  task report {
    restart on @decision.seen

    @seen = @decision.seen
  }

  preview = @found else return

  if preview.passed.is_empty() and preview.version.overfull.is_empty() { return }

  <ul class="preview" aria-live="polite">
    for release in preview.passed {
      <li class="passed">
        <Icon name={icons.fast_forward}/>
        "This goes ahead of the release of {route_list(release.routes)} on {short_day(release.starts)}."
      </li>
    }
    <SeatWarnings sheets={preview.version.overfull}/>
  </ul>
}
