// One route's sheet.
import icons { Icon }
import ../../src/sheets
import ./badges { PersonName, RouteNumber }
import ./layout { Shell }
import ./review_panel { ReviewPanel }
import ./sheet_card { SheetCard }

view SheetScreen(id: Text) at "/routes/{id}" in Shell {
  live sheet = await Server.sheets.sheet(id)

  <title>"Route {@sheet.route.number}"</title>
  <header>
    <hgroup>
      <h1 class="route-name"><RouteNumber route={@sheet.route}/>{@sheet.route.name}</h1>
      <p class="planned-by">"Planned by" <PersonName person={@sheet.planner}/></p>
    </hgroup>
    <button class="ghost" on.click={Window.print()}><Icon name={icons.printer}/>"Print"</button>
  </header>
  <div class="with-aside">
    <div><SheetCard sheet={@sheet}/></div>
    <aside class="stack"><ReviewPanel sheet={@sheet}/></aside>
  </div>
}
