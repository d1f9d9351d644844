// The dialogs in which a planner records a change.
import calls
import locale
import widgets/dialog { Dialog }
import ../../src/changes
import ../../src/labels { RouteLabel, StopLabel }
import ../../src/sheets { WorkingLine }
import ./change_preview { ChangePreview }
import ./change_text { ChangeSentence }
import ./layout { Field }

pub table Intent | verb: Str {
  move           | "Move"
  adjust         | "Adjust"
  amend          | "Amend"
  close          | "Close"
}

pub view NewStopDialog(route: RouteLabel, on.close) {
  var riders: Int? = none

  <Dialog aria-label="New stop" on.close={on.close()}>
    // allow(unchecked-edit): This only adds a stop, and its hidden field names the route.
    <form
      on.submit={
        await Server.changes.add_stop(form)
        on.close()
      }
    >
      <h2>"New stop on Route {route.number}"</h2>
      <input type="hidden" name="route_id" value={route.id}/>
      <StopFields stop={none} on.riders={@riders = value}/>
      <ReasonField reason=""/>
      <ChangePreview stop_id={none} route_id={route.id} riders={@riders}/>
      <Buttons on.cancel={on.close()}/>
    </form>
  </Dialog>
}

pub view ChangeDialog(working: WorkingLine, intent: Intent, on.close) {
  live decision = calls.deciding_on(working.version)

  // Someone else may change the stop meanwhile, so each field follows it until it's been entered.
  live stop = if intent is :amend { as_proposed(working) } else { working.line.stop }
  live reason = if intent is :amend { working.pending?.reason else "" } else { "" }
  var chosen_route_id: Text? = if intent is :move { "" } else { none }
  var typed_riders: Int?? = none  // some(none) if what's typed isn't a number
  live route_id = @chosen_route_id else @stop.route.id
  live riders: Int? = if intent is :close { none } else { @typed_riders else some(@stop.riders) }

  <Dialog aria-label="{intent.verb} a stop" on.close={on.close()}>
    <form
      on.submit={
        if intent is :close {
          await Server.changes.close_stop(@decision.seen, form)
        } else {
          await Server.changes.alter_stop(@decision.seen, form)
        }

        on.close()
      }
    >
      <hgroup>
        <h2>"{intent.verb} {@stop.name}"</h2>
        if working.version.released is some(released) { <p>{whereabouts(released)}</p> }
      </hgroup>
      // This may have been recorded since the dialog opened.
      if working.pending is some(replaced) {
        <div class="recap">
          <small class="muted">"This replaces {replaced.author}'s pending change:"</small>
          <ChangeSentence effect={replaced.effect}/>
        </div>
      }
      match intent {
        :move | :amend => <RouteChoice
          working={working}
          route_id={@route_id}
          on.choose={@chosen_route_id = value}
        />
        :adjust => <input type="hidden" name="route_id" value={@route_id}/>
        :close => <p class="alert warning">"No bus will stop here once this takes effect."</p>
      }
      if intent is not :close {
        <StopFields stop={@stop} on.riders={@typed_riders = some(value)}/>
      }
      <ReasonField reason={@reason}/>
      if not @route_id.is_empty() {
        <ChangePreview stop_id={working.line.stop_id} route_id={@route_id} riders={@riders}/>
      }
      <Buttons on.cancel={on.close()}/>
    </form>
  </Dialog>
}

// The stop as its pending change would leave it, if it has one.
fn as_proposed(working: WorkingLine) -> StopLabel {
  if working.line.difference is :left(to) { to } else { working.line.stop }
}

fn whereabouts(stop: StopLabel) -> Text {
  riders = stop.riders.with_noun("rider", "riders")
  "Route {stop.route.number} picks up {riders} here at {locale.time(stop.time)}."
}

view RouteChoice(working: WorkingLine, route_id: Text, on.choose: Text) {
  live destinations = Server.changes.destinations(working.line.stop_id)

  routes = @destinations else return

  <div>
    <label>
      "To route"
      <select name="route_id" value={route_id} on.change={on.choose(value)} required>
        <option value="">"Choose a route"</option>
        // An amendment may leave the stop on its route, but a move has to take it somewhere.
        for route in routes
            if working.pending is not none or route.id != working.line.stop.route.id {
          <option value={route.id}>"{route.number} · {route.name}"</option>
        }
      </select>
    </label>
  </div>
}

view StopFields(stop: StopLabel?, on.riders: Int?) {
  <Field label="Stop name" name="name" value={stop?.name} required autocomplete="off"/>
  <div class="fields">
    <Field label="Pickup time" name="time" type="time" value={stop?.time} required/>
    <Field
      label="Riders"
      name="riders"
      inputmode="numeric"
      value={stop.map(it => "{it.riders}") else ""}
      on.input={on.riders(value.trim().to_int())}
      required
    />
  </div>
}

view ReasonField(reason: Str) {
  <Field label="Reason (optional)" name="reason" value={reason} autocomplete="off"/>
}

view Buttons(on.cancel) {
  <footer>
    <button type="button" on.click={on.cancel()}>"Cancel"</button>
    <button class="primary">"Record change"</button>
  </footer>
}
