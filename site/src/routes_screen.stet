// Every route, in a table.
import fields
import icons { Icon }
import extra/data_table { DataTable }
import ../../src/account
import ../../src/bus_routes { ListedRoute }
import ./badges { Load, PersonName, RouteLink }
import ./layout { Shell }
import ./route_forms { NewRouteDialog }

view RoutesScreen() at "/routes" in Shell {
  live me = await Server.account.me()
  live listed = await Server.bus_routes.list()
  var is_adding = false

  <title>"Routes"</title>
  <header>
    <h1>"Routes"</h1>
    if @me.is_director {
      <button class="primary" on.click={@is_adding = true}>
        <Icon name={icons.plus}/>
        "Add a route"
      </button>
    }
  </header>
  <RouteTable listed={@listed}/>
  if @is_adding { <NewRouteDialog on.close={@is_adding = false}/> }
}

// What the table sorts, searches and filters by. `position` keeps the server's order of numbers.
data Row { position: Int, number: Text, name: Text, planner: Text, stops: Int, riders: Int }

Row is fields.Fields

view RouteTable(listed: List<ListedRoute>) {
  live rows = List.filled_by(listed.size, position => row_for(position, listed[position]))
  live columns = [
    data_table.column("position", "Route", searchable: false, also_shows: ["number", "name"]),
    data_table.column("planner", "Planner", filter: true),
    data_table.column("stops", "Stops", searchable: false),
    data_table.column("riders", "Riders", searchable: false),
  ]
  live table = data_table.table(@rows, row => row.number, @columns, default_sort: "position")

  <DataTable table={@table} label="Routes" empty="There are no routes yet.">
    view cell(row, field) {
      ListedRoute { route, planner, riders, seats, .. } = listed.get(row.position) else return
      match field {
        "position" => <RouteLink route={route}/>
        "planner" => <PersonName person={planner}/>
        "riders" => <Load riders={riders} seats={seats}/>
        else => "{@table.cell_text(row, field)}"
      }
    }
  </DataTable>
}

fn row_for(position: Int, listed: ListedRoute) -> Row {
  Row {
    position,
    number: listed.route.number,
    name: listed.route.name,
    planner: listed.planner.name,
    stops: listed.stops,
    riders: listed.riders,
  }
}
