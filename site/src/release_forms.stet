// The director's dialogs, which release a group and move its starting date.
import calls { Seen }
import editing { Draft }
import icons { Icon }
import time { Date }
import widgets/dialog { Dialog }
import widgets/toasts
import ../../src/board { Group }
import ../../src/date_moves { DayVersion, ListedRelease, Moving }
import ../../src/history { ShownRelease }
import ../../src/holds { Hold }
import ../../src/release_preview { PreviewVersion }
import ../../src/releases
import ../../src/windows { Window }
import ./badges { Renumbered }
import ./change_text { ChangeSentence, route_list }
import ./dates { long_day, short_day }
import ./start_preview { MovePreview, StartPreview }

pub view ReleaseButton(group: Group, window: Window) {
  live decision = calls.deciding_on(group.version)
  live title = route_list(group.routes.map(it => it.route))
  var is_open = false

  // The group leaves the board as it's released, and this view goes with it.
  fn release(preview: Seen<PreviewVersion>, starts: Date) {
    released = copy @title
    _ = await Server.releases.release(@decision.seen, preview, starts)
    @is_open = false
    toasts.show("{released} will change on {long_day(starts)}.", kind: :success)
  }

  if group.is_ready {
    <button class="primary" aria-label="Release {@title}" on.click={@is_open = true}>
      <Icon name={icons.send}/>
      "Release…"
    </button>
  }
  if @is_open {
    <ReleaseDialog
      group={group}
      window={window}
      on.release={await release(value.0, value.1)}
      on.close={@is_open = false}
    />
  }
}

view ReleaseDialog(
  group: Group,
  window: Window,
  on.release: (Seen<PreviewVersion>, Date),
  on.close,
) {
  // These are fixed as the dialog opens. A preset that read `window` would go on following it.
  var suggested = suggested_start(window)
  var first_offered: Date? = if group.hold is none { window.first } else { none }
  var starts = Draft<Date>.blank().preset((edit day) => day.set(@suggested))

  var preview: Seen<PreviewVersion>? = none
  live is_allowed = @starts.value() is some(day) and window.first <= day <= window.last

  // A day that isn't allowed has no preview. It's sent anyway, for the server to say why.
  fn release(day: Date) {
    // allow(unchecked-edit): it says that nothing was shown, so the server refuses anything more
    seen = if @is_allowed and @preview is some(shown) { shown } else { Seen.of(PreviewVersion {}) }
    await on.release((seen, day))
  }

  <Dialog aria-label="Release a group" on.close={on.close()}>
    <form edits={edit @starts} key={group.id} on.submit={await release(form)}>
      <hgroup>
        <h2>"Release {route_list(group.routes.map(it => it.route))}"</h2>
        <p>"Everything below takes effect on the same day."</p>
      </hgroup>
      <StartField starts={edit @starts} window={window} min={@first_offered} max={window.last}/>
      if group.hold is some(hold) { <HoldNotice hold={hold}/> }
      if @is_allowed and @starts.value() is some(day) {
        <StartPreview key={day} route_id={group.id} starts={day} seen={edit @preview}/>
      }
      <ul class="recap">
        for change in group.changes { <li><ChangeSentence effect={change.effect}/></li> }
      </ul>
      <footer>
        <button type="button" on.click={on.close()}>"Cancel"</button>
        <button class="primary">"Release group"</button>
      </footer>
    </form>
  </Dialog>
}

pub view HoldNotice(hold: Hold) {
  <p class="remark hold">
    <Icon name={icons.calendar_clock}/>
    <span>"The earliest date is {long_day(hold.until)}. {hold.reason}"</span>
  </p>
}

// New sheets usually start with the week.
fn suggested_start(window: Window) -> Date {
  claim if window.first <= window.last { window.first <= result <= window.last }

  monday = window.first.plus_days(6)?.monday() else return window.first
  if monday <= window.last { monday } else { window.first }
}

pub view MoveDateDialog(release: ShownRelease, window: Window, on.close) {
  var starts = Draft.of(release.starts)

  // The day whose releases are all to move. It stays put if someone else moves this release.
  var whole_day: Date? = none
  live day = @whole_day else release.starts
  live moving: Moving = if @whole_day is none { :one(release.number) } else { :whole_day(@day) }
  live found = Server.date_moves.of_day(@day)
  live listed = if @whole_day is none { [] } else { @found?.releases else [] }
  live decision =
    calls.deciding_on(DayVersion { starts: @day, numbers: @listed.map(it => it.number) })

  fn move_all(to: Date) {
    moved = await Server.date_moves.move_all(@decision.seen, to)
    if moved == 0 {
      toasts.show("Nothing moved. They already start on {long_day(to)}.")
    } else {
      toasts.show(
        "{moved.with_noun("release", "releases")} moved to {long_day(to)}.",
        kind: :success,
      )
    }
  }

  <Dialog aria-label="Move a starting date" on.close={on.close()}>
    <form
      edits={edit @starts}
      key={release.number}
      on.submit={
        if @whole_day is none {
          await Server.date_moves.move_one(release.number, form)
        } else {
          // allow(unchecked-edit): the decision refuses it if any of the day's dates has changed
          await move_all(form)
        }
        on.close()
      }
    >
      <hgroup>
        <h2>"Move the starting date"</h2>
        if @whole_day is none {
          <p>"The new date applies to {route_list(release.sign_offs.map(it => it.route))}."</p>
        } else {
          <p>"The new date applies to every release that's listed below."</p>
        }
      </hgroup>
      <StartField
        starts={edit @starts}
        window={if @whole_day is none { window } else { @found?.may_move_within else window }}
        min={if @whole_day is none { window.first }}
        max={if @whole_day is none { window.last }}
      />
      if @found?.releases.size is some(count) and (count > 1 or @whole_day is not none) {
        <label>
          <input
            type="checkbox"
            data-never-store=""
            checked={@whole_day is not none}
            on.change={@whole_day = if checked { release.starts } else { none }}
          />
          {whole_day_label(count, @day)}
        </label>
      }
      if not @listed.is_empty() { <DayList releases={@listed}/> }
      if @starts.value() is some(to) { <MovePreview what={@moving} to={to}/> }
      <footer>
        <button type="button" on.click={on.close()}>"Cancel"</button>
        <button class="primary">"Save date"</button>
      </footer>
    </form>
  </Dialog>
}

// A day can be left with one release, or none, after it was chosen.
fn whole_day_label(count: Int, day: Date) -> Text {
  match count {
    0 => "No release is left to move from {short_day(day)}"
    1 => "Move the one release that starts on {short_day(day)}"
    else => "Move all {count} releases that start on {short_day(day)}"
  }
}

view DayList(releases: List<ListedRelease>) {
  <ul class="recap day-list" aria-label="Releases to move" tabindex="0">
    for release in releases {
      <li>
        {route_list(release.sign_offs.map(it => it.route))}
        for sign_off in release.sign_offs if sign_off.new_number is not none key sign_off.route.id {
          " "
          <Renumbered sign_off={sign_off}/>
        }
      </li>
    }
  </ul>
}

// The browser refuses a day outside `min` and `max` without saying why. So it's left to the server
// to refuse a day that a group is held back from, one that has come since the release dialog
// opened, and any that a whole day can't move to.
view StartField(edit starts: Draft<Date>, window: Window, ...input) {
  <div>
    <label>
      "Starting date"
      <input type="date" value={edit @starts} required .../>
    </label>
    if @starts.value() is some(day) {
      <small class="muted">
        {long_day(day)}
        if day.weekday() > 5 { <span class="warning">", which is on a weekend"</span> }
        ". The earliest possible is {short_day(window.first)}."
      </small>
    }
  </div>
}
