// The first screen, which has every group that's waiting to be released.
import icons { Icon }
import locale
import widgets/relative_time { RelativeTime }
import ../../src/account { Me }
import ../../src/board { Board, Holdup }
import ../../src/history { Upcoming }
import ../../src/reminders
import ./badges { PersonName, RouteChip }
import ./dates { short_day }
import ./group_card { GroupCard }
import ./layout { Shell }

view BoardScreen() at "/" in Shell {
  live me = await Server.account.me()
  live board = await Server.board.board()
  live upcoming = await Server.history.upcoming()

  <title>"Board"</title>
  <header>
    <hgroup>
      <h1>"Board"</h1>
      <p>{overview(@board)}</p>
    </hgroup>
  </header>
  <div class="with-aside">
    <div class="stack">
      if @board.groups.is_empty() {
        <NothingPending is_setting_up={@me.is_director and not @board.has_routes}/>
      }
      for group in @board.groups { <GroupCard group={group}/> }
    </div>
    <aside class="stack">
      if not @board.holdups.is_empty() { <Holdups holdups={@board.holdups} me={@me}/> }
      <ComingUp releases={@upcoming}/>
    </aside>
  </div>
}

fn overview(board: Board) -> Text {
  if board.groups.is_empty() { return "Changes that share a route are released together." }
  changes = board.groups.sum(group => group.changes.size).with_noun("change", "changes")
  ready = board.groups.count(group => group.is_ready)
  "{changes} in {board.groups.size.with_noun("group", "groups")}, {ready} ready to release"
}

view NothingPending(is_setting_up: Bool) {
  <div class="empty">
    <Icon name={icons.bus_front}/>
    <h2>"Nothing is waiting to be released"</h2>
    if is_setting_up {
      <p>"To begin, invite your planners, and then add their routes."</p>
      <div class="row">
        <a class="button primary" href="/people">"Invite planners"</a>
        <a class="button" href="/routes">"Add routes"</a>
      </div>
    } else {
      <p>
        "Planners move, add and close stops on their routes' sheets. Those changes gather here."
      </p>
      <a class="button" href="/routes">"Go to the routes"</a>
    }
  </div>
}

view Holdups(holdups: List<Holdup>, me: Me) {
  <section class="card side-list holdups" aria-label="Waiting on">
    <h2>"Waiting on"</h2>
    <ul>
      for holdup in holdups key holdup.planner.id {
        <li class.is-me={holdup.planner.id == me.id}>
          <PersonName person={holdup.planner}/>
          <span class="chips">
            for route in holdup.routes { <RouteChip route={route}/> }
          </span>
          <small>"Holds up {holdup.groups.with_noun("group", "groups")}"</small>
          <small>
            "Waiting since {locale.moment_date(holdup.since)} · "
            <RelativeTime at={holdup.since} is_past={true}/>
          </small>
          <Reminding holdup={holdup} me={me}/>
        </li>
      }
    </ul>
  </section>
}

view Reminding(holdup: Holdup, me: Me) {
  if me.is_director and holdup.planner.is_active and holdup.planner.id != me.id {
    <button
      class="small"
      aria-label="Remind {holdup.planner.name}"
      on.click={await Server.reminders.remind(holdup.planner.id)}
    >
      <Icon name={icons.mail}/>
      "Remind"
    </button>
  }
  if holdup.reminded is some(at) {
    <span class="reminded">"Reminded " <RelativeTime at={at} is_past={true}/></span>
  }
}

view ComingUp(releases: List<Upcoming>) {
  <section class="card side-list upcoming" aria-label="Coming up">
    <h2>"Coming up"</h2>
    <ul>
      for release in releases {
        <li>
          <strong>{short_day(release.starts)}</strong>
          <span class="chips">
            for route in release.routes { <RouteChip route={route}/> }
          </span>
          <small>{release.changes.with_noun("change takes effect", "changes take effect")}</small>
        </li>
      }
      if releases.is_empty() {
        <li class="muted">"No released changes are waiting to start."</li>
      }
    </ul>
  </section>
}
