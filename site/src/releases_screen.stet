// The groups that have been released, newest first.
import icons { Icon }
import locale
import ../../src/history { ShownRelease, SignOff }
import ./badges { Renumbered, RouteLink }
import ./change_map { ChangeMap }
import ./change_text { route_list }
import ./dates { long_day }
import ./layout { Shell }
import ./move_date_dialog { MoveDateDialog }

view ReleasesScreen(before: Text? = none) at "/releases" in Shell {
  live page = await Server.history.list(before)

  <title>"Releases"</title>
  <header>
    <hgroup>
      <h1>"Releases"</h1>
      <p>"Each group that has been released, newest first."</p>
    </hgroup>
  </header>
  if @page.releases.is_empty() { <p class="empty">"Nothing has been released yet."</p> }
  for release in @page.releases { <ReleaseCard release={release}/> }
  <nav class="row">
    if before is not none { <a href="/releases">"Newest releases"</a> }
    if @page.next is some(next) {
      <a href="/releases?before={next}" class="end">"Older releases"</a>
    }
  </nav>
}

view ReleaseCard(release: ShownRelease) {
  live routes = release.sign_offs.map(it => it.route)
  var is_moving = false

  <article class="card group">
    <header>
      <hgroup>
        <h2>{route_list(@routes)}</h2>
        <p>
          if release.has_started {
            <span class="status success">"In effect since {long_day(release.starts)}"</span>
          } else {
            <span class="status primary">"Starts {long_day(release.starts)}"</span>
          }
        </p>
      </hgroup>
      if release.may_move_within is some(window) {
        <button aria-label="Move the date of release {release.number}" on.click={@is_moving = true}>
          <Icon name={icons.calendar}/>
          "Move date…"
        </button>
        if @is_moving {
          <MoveDateDialog release={release} window={window} on.close={@is_moving = false}/>
        }
      }
    </header>
    if not release.passed.is_empty() { <WentAhead release={release}/> }
    <ReleasedRoutes sign_offs={release.sign_offs}/>
    <ChangeMap routes={@routes} changes={release.changes}/>
    <footer>
      "Marked ready by {planners(release.sign_offs)}. Released by {release.director} on {locale.moment_date(release.at)}."
    </footer>
  </article>
}

fn planners(sign_offs: [SignOff]) -> Text {
  locale.list(sign_offs.map(it => "{it.planner} ({it.route.number})"))
}

view WentAhead(release: ShownRelease) {
  others = if release.passed.size == 1 { "release" } else { "releases" }
  days = locale.list(Set.of(release.passed).map(day => locale.date(day)))
  who = planners(release.sign_offs.filter(it => it.agreed))

  <p class="remark went-ahead">
    <Icon name={icons.fast_forward}/>
    <span>"Went ahead of the {others} for {days}, as {who} agreed."</span>
  </p>
}

view ReleasedRoutes(sign_offs: List<SignOff>) {
  <ul class="released-routes">
    for sign_off in sign_offs key sign_off.route.id {
      <li>
        <RouteLink route={sign_off.route}/>
        <Renumbered sign_off={sign_off}/>
      </li>
    }
  </ul>
}
