// One route's sheet.
import icons { Icon }
import ../../src/board
import ../../src/editions { Period }
import ../../src/sheets
import ./badges { PersonName, RouteNumber }
import ./early_start { EarlyStartPanel }
import ./layout { Shell }
import ./review_panel { ReviewPanel }
import ./route_forms { EditRouteDialog }
import ./route_tiles { RouteTiles }
import ./sheet_card { SheetCard }

view SheetScreen(id: Text) at "/routes/{id}" in Shell {
  live sheet = await Server.sheets.sheet(id)
  live group = await Server.board.group_with(id)
  var is_editing = false

  // With no choice, the last edition is shown, which follows each change as it's recorded.
  var chosen: Period? = none
  live last = @sheet.editions[@sheet.editions.size - 1]
  live shown = @sheet.editions.first_where(it => it.period == @chosen) else @last
  live is_last_shown = @shown.period == @last.period

  // On a phone the sheet is above the button, and may be out of sight.
  fn show_revised() {
    @chosen = none
    Window.focus_match(".sheet [role=tab]", @sheet.editions.size - 1)
  }

  <title>"Route {@sheet.route.number}"</title>
  <header>
    <hgroup>
      <h1 class="route-name"><RouteNumber route={@sheet.route}/>{@sheet.route.name}</h1>
      <p class="planned-by">"Planned by" <PersonName person={@sheet.planner}/></p>
    </hgroup>
    <div class="row">
      if @sheet.may_edit {
        <button class="ghost" on.click={@is_editing = true}>
          <Icon name={icons.pencil}/>"Edit route"
        </button>
      }
      <button class="ghost" on.click={Window.print()}><Icon name={icons.printer}/>"Print"</button>
    </div>
  </header>
  if @sheet.is_retired { <p class="alert">"This route has been retired."</p> }
  if @is_editing {
    <EditRouteDialog id={id} on.close={@is_editing = false}/>
  }
  <div class="with-aside">
    <div>
      <SheetCard
        sheet={@sheet}
        shown={@shown}
        is_last_shown={@is_last_shown}
        on.choose={@chosen = if value == @last.period { none } else { value }}
      />
    </div>
    <aside class="stack">
      <ReviewPanel
        sheet={@sheet}
        shown={@shown.period}
        is_last_shown={@is_last_shown}
        on.show_revised={show_revised()}
      />
      if @sheet.choices is some(choices) { <EarlyStartPanel sheet={@sheet} choices={choices}/> }
      if @group is some(group) and group.routes.size > 1 {
        <section class="card stack" aria-label="Changes together with">
          <h2>"Changes together with"</h2>
          <RouteTiles members={group.routes.filter(it => it.route.id != id)}/>
        </section>
      }
    </aside>
  </div>
}
