// The director's forms for a route.
import editing { Draft }
import router
import widgets/dialog
import ../../src/bus_routes { RouteDetails }
import ./layout { Field }

const usual_seats = 54

pub view NewRouteDialog(on.close) {
  var draft = Draft<RouteDetails>.blank().preset((edit new) => new.seats.set(usual_seats))

  <dialog.Dialog aria-label="New route" on.close={on.close()}>
    <form
      edits={edit @draft}
      key={1}
      on.submit={
        id = await Server.bus_routes.add(form)
        router.push("/routes/{id}")
      }
    >
      <h2>"New route"</h2>
      <RouteFields details={edit @draft}/>
      <div>
        <label>
          "Stops that it serves today"
          <textarea name="stops" rows="5" placeholder="7:05, Elm St & 3rd Ave, 4"></textarea>
          <small>
            "One to a line: time, name, riders. You can paste from a spreadsheet. "
            "A time without AM or PM is on the 24-hour clock, so 2:45 is 2:45 AM."
          </small>
        </label>
      </div>
      <footer>
        <button type="button" on.click={on.close()}>"Cancel"</button>
        <button class="primary">"Add route"</button>
      </footer>
    </form>
  </dialog.Dialog>
}

pub view EditRouteDialog(id: Text, on.close) {
  live saved = Server.bus_routes.to_edit(id)

  if @saved is some(details) {
    <dialog.Dialog aria-label="Edit route" on.close={on.close()}>
      <RouteEditor id={id} details={details} on.close={on.close()}/>
    </dialog.Dialog>
  }
}

view RouteEditor(id: Text, details: RouteDetails, on.close) {
  var draft = Draft.of(details)

  fn retire() {
    is_sure = await dialog.confirm(
      "Retire Route {details.number}?",
      detail: "It will leave the list of routes for good. Its past releases will stay.",
      accept: "Retire",
      is_destructive: true,
    )
    if not is_sure { return }
    await Server.bus_routes.retire(id)
    router.push("/routes")
  }

  <form
    edits={edit @draft}
    key={id}
    on.submit={
      await Server.bus_routes.update(id, form)
      on.close()
    }
  >
    <hgroup>
      <h2>"Edit Route {details.number}"</h2>
      <p>"If its sheet is marked ready, an edit clears the mark."</p>
    </hgroup>
    <RouteFields details={edit @draft}/>
    <footer>
      <button type="button" class="ghost danger start" on.click={await retire()}>"Retire…"</button>
      <button type="button" on.click={on.close()}>"Cancel"</button>
      <button class="primary">"Save"</button>
    </footer>
  </form>
}

view RouteFields(edit details: Draft<RouteDetails>) {
  <div class="fields short-first">
    <Field label="Number" value={edit @details.number} required autofocus/>
    <Field label="Name" value={edit @details.name} required/>
  </div>
  <div class="fields short-first">
    <Field label="Seats" inputmode="numeric" value={edit @details.seats} required/>
    <div><PlannerChoice planner_id={edit @details.planner_id}/></div>
  </div>
}

view PlannerChoice(edit planner_id: Draft<Text>) {
  live found = Server.bus_routes.planners()

  planners = @found else return

  <label>
    "Planner"
    <select value={edit @planner_id} required>
      <option value="">"Choose a planner"</option>
      for planner in planners { <option value={planner.id}>{planner.name}</option> }
    </select>
  </label>
}
