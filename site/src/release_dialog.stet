// The director's dialog that releases a group, and the button that opens it.
import calls { Seen }
import editing { Draft }
import icons { Icon }
import time { Date }
import widgets/dialog { Dialog }
import widgets/toasts
import ../../src/board { Group }
import ../../src/release_preview { PreviewVersion }
import ../../src/releases
import ../../src/windows { Window }
import ./change_text { ChangeSentence, route_list }
import ./dates { long_day }
import ./hold_notice { HoldNotice }
import ./start_field { StartField }
import ./start_preview { StartPreview }

pub view ReleaseButton(group: Group, window: Window) {
  live decision = calls.deciding_on(group.version)
  live title = route_list(group.routes.map(it => it.route))
  var is_open = false

  // The group leaves the board as it's released, and this view goes with it.
  fn release(preview: Seen<PreviewVersion>, starts: Date) {
    released = copy @title
    _ = await Server.releases.release(@decision.seen, preview, starts)
    @is_open = false
    toasts.show("{released} will change on {long_day(starts)}.", kind: :success)
  }

  if group.is_ready {
    <button class="primary" aria-label="Release {@title}" on.click={@is_open = true}>
      <Icon name={icons.send}/>
      "Release…"
    </button>
  }
  if @is_open {
    <ReleaseDialog
      group={group}
      window={window}
      on.release={await release(value.0, value.1)}
      on.close={@is_open = false}
    />
  }
}

view ReleaseDialog(
  group: Group,
  window: Window,
  on.release: (Seen<PreviewVersion>, Date),
  on.close,
) {
  // This is fixed as the dialog opens. A preset that read `window` would go on following it.
  var suggested = suggested_start(window)
  var starts = Draft<Date>.blank().preset((edit day) => day.set(@suggested))

  // The browser refuses a day before `min` without saying why. So it's left to the server to refuse
  // a day that the group is held back from, or one that has come since the dialog opened.
  var first_offered: Date? = if group.hold is none { window.first } else { none }

  var preview: Seen<PreviewVersion>? = none
  live is_allowed = @starts.value() is some(day) and window.first <= day <= window.last

  // A day that isn't allowed has no preview. It's sent anyway, for the server to say why.
  fn release(day: Date) {
    // allow(unchecked-edit): it says that nothing was shown, so the server refuses anything more
    seen = if @is_allowed and @preview is some(shown) { shown } else { Seen.of(PreviewVersion {}) }
    await on.release((seen, day))
  }

  <Dialog aria-label="Release a group" on.close={on.close()}>
    <form edits={edit @starts} key={group.id} on.submit={await release(form)}>
      <hgroup>
        <h2>"Release {route_list(group.routes.map(it => it.route))}"</h2>
        <p>"Everything below takes effect on the same day."</p>
      </hgroup>
      <StartField starts={edit @starts} window={window} min={@first_offered} max={window.last}/>
      if group.hold is some(hold) { <HoldNotice hold={hold}/> }
      if @is_allowed and @starts.value() is some(day) {
        <StartPreview key={day} route_id={group.id} starts={day} seen={edit @preview}/>
      }
      <ul class="recap">
        for change in group.changes { <li><ChangeSentence effect={change.effect}/></li> }
      </ul>
      <footer>
        <button type="button" on.click={on.close()}>"Cancel"</button>
        <button class="primary">"Release group"</button>
      </footer>
    </form>
  </Dialog>
}

// New sheets usually start with the week.
fn suggested_start(window: Window) -> Date {
  claim if window.first <= window.last { window.first <= result <= window.last }

  monday = window.first.plus_days(6)?.monday() else return window.first
  if monday <= window.last { monday } else { window.first }
}
