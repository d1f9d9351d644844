// One route's sheet.
import icons { Icon }
import ../../src/sheets { Sheet }
import ./badges { Load, PersonName, RouteNumber }
import ./change_forms { ChangeDialog, Intent, NewStopDialog }
import ./layout { Shell }
import ./review_panel { ReviewPanel }
import ./stop_list { StopList }
import ./stop_menu { StopMenu }

view SheetScreen(id: Text) at "/routes/{id}" in Shell {
  live sheet = await Server.sheets.sheet(id)

  <title>"Route {@sheet.route.number}"</title>
  <header>
    <hgroup>
      <h1 class="route-name"><RouteNumber route={@sheet.route}/>{@sheet.route.name}</h1>
      <p class="planned-by">"Planned by" <PersonName person={@sheet.planner}/></p>
    </hgroup>
  </header>
  <div class="with-aside">
    <div><SheetCard sheet={@sheet}/></div>
    <aside class="stack"><ReviewPanel sheet={@sheet}/></aside>
  </div>
}

type OpenDialog = new_stop | change(stop_id: Text, intent: Intent)

view SheetCard(sheet: Sheet) {
  var open: OpenDialog? = none

  <article class="card sheet">
    <header>
      <h2>{sheet.stops.with_noun("stop", "stops")}</h2>
      <Load riders={sheet.riders} seats={sheet.seats}/>
      if sheet.is_mine {
        <button class="end" on.click={@open = :new_stop}>
          <Icon name={icons.plus}/>"Add a stop"
        </button>
      }
    </header>
    <StopList lines={sheet.lines}>
      view actions(line) {
        <StopMenu line={line} on.choose={@open = :change(line.stop_id, value)}/>
      }
    </StopList>
  </article>
  match @open {
    some(:new_stop) => <NewStopDialog route={sheet.route} on.close={@open = none}/>
    some(:change(stop_id, intent)) => {
      line = sheet.lines.first_where(it => it.stop_id == stop_id) else return
      <ChangeDialog key={stop_id} line={line} intent={intent} on.close={@open = none}/>
    }
    none => {}
  }
}
