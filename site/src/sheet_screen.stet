// One route's sheet.
import ../../src/sheets
import ./badges { Load, PersonName, RouteNumber }
import ./layout { Shell }
import ./stop_list { StopList }

view SheetScreen(id: Text) at "/routes/{id}" in Shell {
  live sheet = await Server.sheets.sheet(id)

  <title>"Route {@sheet.route.number}"</title>
  <header>
    <hgroup>
      <h1 class="route-name"><RouteNumber route={@sheet.route}/>{@sheet.route.name}</h1>
      <p class="planned-by">"Planned by" <PersonName person={@sheet.planner}/></p>
    </hgroup>
  </header>
  <article class="card sheet">
    <header>
      <h2>{@sheet.lines.size.with_noun("stop", "stops")}</h2>
      <Load riders={@sheet.riders} seats={@sheet.seats}/>
    </header>
    <StopList lines={@sheet.lines}/>
  </article>
}
