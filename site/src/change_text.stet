// A change, in words.
import locale
import widgets/relative_time { RelativeTime }
import ../../src/labels { ChangeLabel, StopLabel }

// What differs between two versions of a stop, apart from its route.
pub fn adjustments(was: StopLabel, now: StopLabel) -> List<Text> {
  var found = List<Text>()
  if was.time != now.time {
    found.push("{locale.time(was.time)} → {locale.time(now.time)}")
  }

  if was.riders != now.riders {
    found.push("{was.riders} → {now.riders.with_noun("rider", "riders")}")
  }

  if was.name != now.name { found.push("was “{was.name}”") }
  found
}

// Why a change was made, by whom and when.
pub view Attribution(change: ChangeLabel) {
  <small class="attribution">
    if not change.reason.is_blank() { <q>{change.reason}</q> }
    <span>"{change.author}, " <RelativeTime at={change.recorded_at} is_past={true}/></span>
  </small>
}
