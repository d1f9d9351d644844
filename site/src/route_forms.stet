// The director's forms for a route.
import editing { Draft }
import router
import widgets/dialog
import ../../src/bus_routes { RouteDetails }
import ./layout { Field }

const usual_seats = 54

pub view NewRouteDialog(on.close) {
  var draft = Draft<RouteDetails>.blank().preset((edit new) => new.seats.set(usual_seats))

  <dialog.Dialog aria-label="New route" on.close={on.close()}>
    <form
      edits={edit @draft}
      key={1}
      on.submit={
        id = await Server.bus_routes.add(form)
        router.push("/routes/{id}")
      }
    >
      <h2>"New route"</h2>
      <RouteFields details={edit @draft}/>
      <div>
        <label>
          "Stops that it serves today"
          <textarea name="stops" rows="5" placeholder="7:05, Elm St & 3rd Ave, 4"></textarea>
          <small>"One to a line: time, name, riders. You can paste from a spreadsheet."</small>
        </label>
      </div>
      <footer>
        <button type="button" on.click={on.close()}>"Cancel"</button>
        <button class="primary">"Add route"</button>
      </footer>
    </form>
  </dialog.Dialog>
}

view RouteFields(edit details: Draft<RouteDetails>) {
  live planners = Server.bus_routes.planners()

  <div class="fields short-first">
    <Field label="Number" value={edit @details.number} required autofocus/>
    <Field label="Name" value={edit @details.name} required/>
  </div>
  <div class="fields short-first">
    <Field label="Seats" inputmode="numeric" value={edit @details.seats} required/>
    <div>
      <label>
        "Planner"
        <select value={edit @details.planner_id} required>
          <option value="">"Choose a planner"</option>
          for planner in @planners else [] { <option value={planner.id}>{planner.name}</option> }
        </select>
      </label>
    </div>
  </div>
}
