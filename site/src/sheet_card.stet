// The editions of a route's sheet, each under a tab.
import icons { Icon }
import widgets/tabs
import ../../src/editions { Edition, Period }
import ../../src/sheets { Sheet }
import ./badges { Load }
import ./change_forms { ChangeDialog, Intent, NewStopDialog }
import ./change_text { Attribution }
import ./dates { long_day, short_day }
import ./stop_list { StopList }
import ./stop_menu { StopMenu }

type OpenDialog = new_stop | change(stop_id: Text, intent: Intent)

// Changes are recorded on the last edition, even if that isn't a revised one yet.
pub view SheetCard(sheet: Sheet, shown: Edition, is_last_shown: Bool, on.choose: Period) {
  var open: OpenDialog? = none
  live working = Map.of(sheet.working_lines.filter(_ => is_last_shown), it => (it.line.stop_id, it))

  // A dialog goes when its stop leaves the sheet, and mustn't come back if the stop does.
  task forget_dialog {
    run while @open is some(:change(stop_id, _)) and not @working.has(stop_id)

    @open = none
  }

  <article class="card sheet">
    <tabs.Tabs
      id="editions"
      aria-label="Editions"
      items={sheet.editions.map(it => it.period)}
      selected={shown.period}
      on.select={on.choose(value)}
    >
      view label(period) { {tab_label(period)} }
    </tabs.Tabs>
    <tabs.Panel id="editions">
      <header>
        <div>
          <h2>{heading(shown.period)}</h2>
          <p class="totals">
            <span>{shown.stops.with_noun("stop", "stops")}</span>
            <Load riders={shown.riders} seats={sheet.seats}/>
          </p>
        </div>
        if sheet.is_mine and is_last_shown {
          <button on.click={@open = :new_stop}><Icon name={icons.plus}/>"Add a stop"</button>
        }
      </header>
      <StopList lines={shown.lines}>
        view note(line) {
          if @working.get(line.stop_id)?.pending is some(change) { <Attribution change={change}/> }
        }
        view actions(line) {
          if @working.get(line.stop_id) is some(found) {
            <StopMenu working={found} on.choose={@open = :change(line.stop_id, value)}/>
          }
        }
      </StopList>
    </tabs.Panel>
  </article>
  match @open {
    some(:new_stop) => <NewStopDialog route={sheet.route} on.close={@open = none}/>
    some(:change(stop_id, intent)) => {
      found = @working.get(stop_id) else return
      <ChangeDialog key={stop_id} working={found} intent={intent} on.close={@open = none}/>
    }
    none => {}
  }
}

fn tab_label(period: Period) -> Text {
  match period {
    :today => "Today"
    :from(day) => "From {short_day(day)}"
    :revised => "Revised"
  }
}

// A printed sheet has no tabs, so this has to say which edition it is.
fn heading(period: Period) -> Text {
  match period {
    :today => "Running today"
    :from(day) => "Starts {long_day(day)}"
    :revised => "Revised sheet, not yet released"
  }
}
