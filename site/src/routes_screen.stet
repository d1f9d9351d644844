// Every route, in a table.
import fields
import icons { Icon }
import extra/data_table { DataTable }
import ../../src/account
import ../../src/bus_routes { ListedRoute }
import ../../src/reviews { Status }
import ./badges { Load, PersonName, RouteLink }
import ./layout { Shell }
import ./route_forms { NewRouteDialog }

view RoutesScreen(edit only_mine: Bool = false) at "/routes" in Shell {
  live me = await Server.account.me()
  live listed = await Server.bus_routes.list()
  live shown = @listed.filter(it => not @only_mine or it.planner.id == @me.id)
  live by_id = Map.of(@shown, it => (it.route.id, it))
  live columns = [
    data_table.column("route", "Route"),
    data_table.column("planner", "Planner", filter: true),
    data_table.column("status", "Revised sheet", filter: true, searchable: false),
    data_table.column("stops", "Stops today", searchable: false),
    data_table.column("riders", "Riders today", searchable: false),
  ]
  live table = data_table.table(@shown.map(row_for), row => row.id, @columns, default_sort: "route")
  var is_adding = false

  <title>"Routes"</title>
  <header>
    <hgroup>
      <h1>"Routes"</h1>
      <p>"Open a route to see its sheet, or to move, add or close a stop."</p>
    </hgroup>
    if @me.is_director {
      <button class="primary" on.click={@is_adding = true}>
        <Icon name={icons.plus}/>
        "Add a route"
      </button>
    }
  </header>
  <DataTable table={@table} label="Routes" empty="There are no routes to show.">
    view filters() {
      <label><input type="checkbox" checked={edit @only_mine}/>"Only mine"</label>
    }
    view cell(row, field) {
      found = @by_id.get(row.id) else return
      match field {
        "route" => <RouteLink route={found.route}/>
        "planner" => <PersonName person={found.planner}/>
        "status" => <span class={tone(found.status)}>{row.status}</span>
        "riders" => <Load riders={found.riders} seats={found.seats}/>
        else => "{@table.cell_text(row, field)}"
      }
    }
  </DataTable>
  if @is_adding { <NewRouteDialog on.close={@is_adding = false}/> }
}

// What the table sorts, searches and filters by.
data Row { id: Text, route: Text, planner: Text, status: Text, stops: Int, riders: Int }

Row is fields.Fields

fn row_for(listed: ListedRoute) -> Row {
  Row {
    id: listed.route.id,
    route: "{listed.route.number} {listed.route.name}",
    planner: listed.planner.name,
    status: status_name(listed.status),
    stops: listed.stops,
    riders: listed.riders,
  }
}

table status_name(status: Status) -> Str {
  :unchanged  => "No changes"
  :waiting(_) => "Waiting"
  :ready(_)   => "Ready"
}

table tone(status: Status) -> Literal {
  :unchanged  => "muted"
  :waiting(_) => "status warning"
  :ready(_)   => "status success"
}
