// The dialogs in which a planner records a change.
import calls
import locale
import widgets/dialog { Dialog }
import ../../src/changes
import ../../src/labels { RouteLabel, StopLabel }
import ../../src/editions { Line }
import ../../src/sheets { WorkingLine }
import ./layout { Field }

pub table Intent | verb: Str {
  move           | "Move"
  adjust         | "Adjust"
  amend          | "Amend"
  close          | "Close"
}

pub view NewStopDialog(route: RouteLabel, on.close) {
  <Dialog aria-label="New stop" on.close={on.close()}>
    // allow(unchecked-edit): This only adds a stop, and its hidden field names the route.
    <form
      on.submit={
        await Server.changes.add_stop(form)
        on.close()
      }
    >
      <h2>"New stop on Route {route.number}"</h2>
      <input type="hidden" name="route_id" value={route.id}/>
      <StopFields stop={none}/>
      <ReasonAndButtons reason="" on.cancel={on.close()}/>
    </form>
  </Dialog>
}

pub view ChangeDialog(working: WorkingLine, intent: Intent, on.close) {
  live line = working.line
  live decision = calls.deciding_on(working.version)
  live proposed = if @line.difference is :left(to) { to } else { @line.stop }

  <Dialog aria-label="{intent.verb} a stop" on.close={on.close()}>
    <form
      on.submit={
        if intent is :close {
          await Server.changes.close_stop(@decision.seen, form)
        } else {
          await Server.changes.alter_stop(@decision.seen, form)
        }

        on.close()
      }
    >
      <hgroup>
        <h2>"{intent.verb} {@line.stop.name}"</h2>
        if working.version.released is some(stop) { <p>{whereabouts(stop)}</p> }
      </hgroup>
      match intent {
        :move => <RouteChoice line={@line} chosen="" may_stay={false}/>
        :amend => <RouteChoice line={@line} chosen={@proposed.route.id} may_stay={true}/>
        :adjust => <input type="hidden" name="route_id" value={@line.stop.route.id}/>
        :close => <p class="alert warning">"No bus will stop here once this takes effect."</p>
      }
      if intent is not :close { <StopFields stop={@proposed}/> }
      <ReasonAndButtons reason={working.pending?.reason else ""} on.cancel={on.close()}/>
    </form>
  </Dialog>
}

fn whereabouts(stop: StopLabel) -> Text {
  riders = stop.riders.with_noun("rider", "riders")
  "Route {stop.route.number} picks up {riders} here at {locale.time(stop.time)}."
}

view RouteChoice(line: Line, chosen: Str, may_stay: Bool) {
  live destinations = Server.changes.destinations(line.stop_id)

  routes = @destinations else return

  <div>
    <label>
      "To route"
      <select name="route_id" value={chosen} required>
        <option value="">"Choose a route"</option>
        for route in routes if may_stay or route.id != line.stop.route.id {
          <option value={route.id}>"{route.number} · {route.name}"</option>
        }
      </select>
    </label>
  </div>
}

view StopFields(stop: StopLabel?) {
  <Field label="Stop name" name="name" value={stop?.name} required/>
  <div class="fields">
    <Field label="Pickup time" name="time" type="time" value={stop?.time} required/>
    <Field label="Riders" name="riders" inputmode="numeric" value={stop?.riders} required/>
  </div>
}

view ReasonAndButtons(reason: Str, on.cancel) {
  <Field label="Reason (optional)" name="reason" value={reason} autocomplete="off"/>
  <footer>
    <button type="button" on.click={on.cancel()}>"Cancel"</button>
    <button class="primary">"Record change"</button>
  </footer>
}
