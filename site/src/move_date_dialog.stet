// The director's dialog that moves a release's starting date, or that of all its day's releases.
import calls
import editing { Draft }
import time { Date }
import widgets/dialog { Dialog }
import widgets/toasts
import ../../src/date_moves { DayVersion, ListedRelease, Moving, ReleaseDay }
import ../../src/history { ShownRelease }
import ../../src/windows { Window }
import ./badges { Renumbered }
import ./change_text { route_list }
import ./dates { long_day, short_day }
import ./seat_warnings { SeatWarnings }
import ./start_field { StartField }

pub view MoveDateDialog(release: ShownRelease, window: Window, on.close) {
  var starts = Draft.of(release.starts)

  // A day that's chosen stays put, even if someone else moves this release off it.
  var moving = Moving.one(release.number)
  live day = if @moving is :whole_day(chosen) { chosen } else { release.starts }
  live found = Server.date_moves.of_day(@day)
  live scope = scope_of(@moving, release, window, @found)
  live decision =
    calls.deciding_on(DayVersion { starts: @day, numbers: @scope.listed.map(it => it.number) })

  fn move_all(to: Date) {
    moved = await Server.date_moves.move_all(@decision.seen, to)
    if moved == 0 {
      toasts.show("Nothing moved. They already start on {long_day(to)}.")
    } else {
      toasts.show(
        "{moved.with_noun("release", "releases")} moved to {long_day(to)}.",
        kind: :success,
      )
    }
  }

  <Dialog aria-label="Move a starting date" on.close={on.close()}>
    <form
      edits={edit @starts}
      key={release.number}
      on.submit={
        match @moving {
          :one(number) => _ = await Server.date_moves.move_one(number, form)
          // allow(unchecked-edit): the decision refuses it if any of the day's dates has changed
          :whole_day(_) => await move_all(form)
        }
        on.close()
      }
    >
      <hgroup>
        <h2>"Move the starting date"</h2>
        <p>"The new date applies to {@scope.applies_to}."</p>
      </hgroup>
      <StartField
        starts={edit @starts}
        window={@scope.window}
        min={@scope.limits?.first}
        max={@scope.limits?.last}
      />
      if @found?.releases.size is some(count) {
        <WholeDayChoice moving={edit @moving} number={release.number} day={@day} count={count}/>
      }
      if not @scope.listed.is_empty() { <DayList releases={@scope.listed}/> }
      if @starts.value() is some(to) { <MovePreview what={@moving} to={to}/> }
      <footer>
        <button type="button" on.click={on.close()}>"Cancel"</button>
        <button class="primary">"Save date"</button>
      </footer>
    </form>
  </Dialog>
}

// What the dialog shows that depends on what's moving. `limits` are for the date picker.
data Scope { applies_to: Text, window: Window, limits: Window?, listed: List<ListedRelease> }

// `day` is none until the server has sent it.
fn scope_of(moving: Moving, release: ShownRelease, window: Window, day: ReleaseDay?) -> Scope {
  match moving {
    :one(_) => Scope {
      applies_to: route_list(release.sign_offs.map(it => it.route)),
      window,
      limits: window,
      listed: [],
    }
    :whole_day(_) => Scope {
      applies_to: "every release that's listed below",
      window: day?.may_move_within else window,
      limits: none,  // The browser would refuse a date without saying which release is in the way.
      listed: day?.releases else [],
    }
  }
}

// `number` is the dialog's own release, and `count` is how many start on `day`.
view WholeDayChoice(edit moving: Moving, number: Int, day: Date, count: Int) {
  live is_chosen = @moving is :whole_day(_)

  if count > 1 or @is_chosen {
    <label>
      <input
        type="checkbox"
        data-never-store=""
        checked={@is_chosen}
        on.change={@moving = if checked { :whole_day(day) } else { :one(number) }}
      />
      {whole_day_label(count, day)}
    </label>
  }
}

// A day can be left with one release, or none, after it was chosen.
fn whole_day_label(count: Int, day: Date) -> Text {
  match count {
    0 => "No release is left to move from {short_day(day)}"
    1 => "Move the one release that starts on {short_day(day)}"
    else => "Move all {count} releases that start on {short_day(day)}"
  }
}

view DayList(releases: List<ListedRelease>) {
  <ul class="recap day-list" aria-label="Releases to move" tabindex="0">
    for release in releases {
      <li>
        {route_list(release.sign_offs.map(it => it.route))}
        for sign_off in release.sign_offs if sign_off.new_number is not none key sign_off.route.id {
          " "
          <Renumbered sign_off={sign_off}/>
        }
      </li>
    }
  </ul>
}

view MovePreview(what: Moving, to: Date) {
  live found = Server.date_moves.warnings(what, to)

  if @found is some(sheets) and not sheets.is_empty() {
    <ul class="preview" aria-live="polite"><SeatWarnings sheets={sheets}/></ul>
  }
}
