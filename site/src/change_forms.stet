// The dialogs in which a planner records a change.
import calls
import locale
import widgets/dialog { Dialog }
import ../../src/changes
import ../../src/labels { RouteLabel, StopLabel }
import ../../src/sheets { WorkingLine }
import ./change_preview { ChangePreview }
import ./change_text { ChangeSentence }
import ./layout { Field }

pub table Intent | verb: Str {
  move           | "Move"
  adjust         | "Adjust"
  amend          | "Amend"
  close          | "Close"
}

pub view NewStopDialog(route: RouteLabel, on.close) {
  var riders: Int? = none

  <Dialog aria-label="New stop" on.close={on.close()}>
    // allow(unchecked-edit): This only adds a stop, and its hidden field names the route.
    <form
      on.submit={
        await Server.changes.add_stop(form)
        on.close()
      }
    >
      <h2>"New stop on Route {route.number}"</h2>
      <input type="hidden" name="route_id" value={route.id}/>
      <StopFields stop={none} riders={edit @riders}/>
      <ReasonField reason=""/>
      <ChangePreview stop_id={none} route_id={route.id} riders={@riders}/>
      <Buttons on.cancel={on.close()}/>
    </form>
  </Dialog>
}

pub view ChangeDialog(working: WorkingLine, intent: Intent, on.close) {
  live decision = calls.deciding_on(working.version)
  live stop = as_proposed(working)
  var route_id: Text = if intent is :move { "" } else { as_proposed(working).route.id }
  var riders: Int? = if intent is :close { none } else { as_proposed(working).riders }

  <Dialog aria-label="{intent.verb} a stop" on.close={on.close()}>
    <form
      on.submit={
        if intent is :close {
          await Server.changes.close_stop(@decision.seen, form)
        } else {
          await Server.changes.alter_stop(@decision.seen, form)
        }

        on.close()
      }
    >
      <hgroup>
        <h2>"{intent.verb} {@stop.name}"</h2>
        if working.version.released is some(released) { <p>{whereabouts(released)}</p> }
      </hgroup>
      // This may have been recorded since the dialog opened.
      if working.pending is some(replaced) {
        <div class="recap">
          <small class="muted">"This replaces {replaced.author}'s pending change:"</small>
          <ChangeSentence effect={replaced.effect}/>
        </div>
      }
      match intent {
        :move | :amend => <RouteChoice working={working} route_id={edit @route_id}/>
        :adjust => <input type="hidden" name="route_id" value={@route_id}/>
        :close => <p class="alert warning">"No bus will stop here once this takes effect."</p>
      }
      if intent is not :close { <StopFields stop={@stop} riders={edit @riders}/> }
      <ReasonField reason={working.pending?.reason else ""}/>
      if not @route_id.is_empty() {
        <ChangePreview stop_id={working.line.stop_id} route_id={@route_id} riders={@riders}/>
      }
      <Buttons on.cancel={on.close()}/>
    </form>
  </Dialog>
}

// The stop as its pending change would leave it, if it has one.
fn as_proposed(working: WorkingLine) -> StopLabel {
  if working.line.difference is :left(to) { to } else { working.line.stop }
}

fn whereabouts(stop: StopLabel) -> Text {
  riders = stop.riders.with_noun("rider", "riders")
  "Route {stop.route.number} picks up {riders} here at {locale.time(stop.time)}."
}

view RouteChoice(working: WorkingLine, edit route_id: Text) {
  live destinations = Server.changes.destinations(working.line.stop_id)

  routes = @destinations else return

  <div>
    <label>
      "To route"
      <select name="route_id" value={edit @route_id} required>
        <option value="">"Choose a route"</option>
        // An amendment may leave the stop on its route, but a move has to take it somewhere.
        for route in routes
            if working.pending is not none or route.id != working.line.stop.route.id {
          <option value={route.id}>"{route.number} · {route.name}"</option>
        }
      </select>
    </label>
  </div>
}

view StopFields(stop: StopLabel?, edit riders: Int?) {
  <Field label="Stop name" name="name" value={stop?.name} required autocomplete="off"/>
  <div class="fields">
    <Field label="Pickup time" name="time" type="time" value={stop?.time} required/>
    <Field label="Riders" name="riders" inputmode="numeric" value={edit @riders} required/>
  </div>
}

view ReasonField(reason: Str) {
  <Field label="Reason (optional)" name="reason" value={reason} autocomplete="off"/>
}

view Buttons(on.cancel) {
  <footer>
    <button type="button" on.click={on.cancel()}>"Cancel"</button>
    <button class="primary">"Record change"</button>
  </footer>
}
