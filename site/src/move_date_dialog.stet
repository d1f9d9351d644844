// The director's dialog that moves a release's starting date, or that of all its day's releases.
import calls
import editing { Draft }
import time { Date }
import widgets/dialog { Dialog }
import widgets/toasts
import ../../src/date_moves { DayVersion, ListedRelease, Moving }
import ../../src/history { ShownRelease }
import ../../src/windows { Window }
import ./badges { Renumbered }
import ./change_text { route_list }
import ./dates { long_day, short_day }
import ./seat_warnings { SeatWarnings }
import ./start_field { StartField }

pub view MoveDateDialog(release: ShownRelease, window: Window, on.close) {
  var starts = Draft.of(release.starts)

  // The day whose releases are all to move. It stays put if someone else moves this release.
  var whole_day: Date? = none
  live day = @whole_day else release.starts
  live moving: Moving = if @whole_day is none { :one(release.number) } else { :whole_day(@day) }
  live found = Server.date_moves.of_day(@day)
  live listed = if @whole_day is none { [] } else { @found?.releases else [] }
  live decision =
    calls.deciding_on(DayVersion { starts: @day, numbers: @listed.map(it => it.number) })

  fn move_all(to: Date) {
    moved = await Server.date_moves.move_all(@decision.seen, to)
    if moved == 0 {
      toasts.show("Nothing moved. They already start on {long_day(to)}.")
    } else {
      toasts.show(
        "{moved.with_noun("release", "releases")} moved to {long_day(to)}.",
        kind: :success,
      )
    }
  }

  <Dialog aria-label="Move a starting date" on.close={on.close()}>
    <form
      edits={edit @starts}
      key={release.number}
      on.submit={
        if @whole_day is none {
          await Server.date_moves.move_one(release.number, form)
        } else {
          // allow(unchecked-edit): the decision refuses it if any of the day's dates has changed
          await move_all(form)
        }
        on.close()
      }
    >
      <hgroup>
        <h2>"Move the starting date"</h2>
        if @whole_day is none {
          <p>"The new date applies to {route_list(release.sign_offs.map(it => it.route))}."</p>
        } else {
          <p>"The new date applies to every release that's listed below."</p>
        }
      </hgroup>
      <StartField
        starts={edit @starts}
        window={if @whole_day is none { window } else { @found?.may_move_within else window }}
        min={if @whole_day is none { window.first }}
        max={if @whole_day is none { window.last }}
      />
      if @found?.releases.size is some(count) and (count > 1 or @whole_day is not none) {
        <label>
          <input
            type="checkbox"
            data-never-store=""
            checked={@whole_day is not none}
            on.change={@whole_day = if checked { release.starts } else { none }}
          />
          {whole_day_label(count, @day)}
        </label>
      }
      if not @listed.is_empty() { <DayList releases={@listed}/> }
      if @starts.value() is some(to) { <MovePreview what={@moving} to={to}/> }
      <footer>
        <button type="button" on.click={on.close()}>"Cancel"</button>
        <button class="primary">"Save date"</button>
      </footer>
    </form>
  </Dialog>
}

// A day can be left with one release, or none, after it was chosen.
fn whole_day_label(count: Int, day: Date) -> Text {
  match count {
    0 => "No release is left to move from {short_day(day)}"
    1 => "Move the one release that starts on {short_day(day)}"
    else => "Move all {count} releases that start on {short_day(day)}"
  }
}

view DayList(releases: List<ListedRelease>) {
  <ul class="recap day-list" aria-label="Releases to move" tabindex="0">
    for release in releases {
      <li>
        {route_list(release.sign_offs.map(it => it.route))}
        for sign_off in release.sign_offs if sign_off.new_number is not none key sign_off.route.id {
          " "
          <Renumbered sign_off={sign_off}/>
        }
      </li>
    }
  </ul>
}

view MovePreview(what: Moving, to: Date) {
  live found = Server.date_moves.warnings(what, to)

  if @found is some(sheets) and not sheets.is_empty() {
    <ul class="preview" aria-live="polite"><SeatWarnings sheets={sheets}/></ul>
  }
}
