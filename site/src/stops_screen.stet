// Every stop, in a table to search.
import fields
import locale
import extra/data_table { DataTable }
import ../../src/labels { RouteLabel }
import ../../src/stops { Coming, ListedStop }
import ./badges { RouteLink }
import ./change_text { adjustments }
import ./dates { short_day }
import ./layout { Shell }

view StopsScreen() at "/stops" in Shell {
  live listed = await Server.stops.list()
  live by_id = Map.of(@listed, stop => (stop.id, stop))
  live columns = [
    data_table.column("name", "Stop"),
    data_table.column("route", "Route today"),
    data_table.column("pickup", "Pickup", searchable: false),
    data_table.column("riders", "Riders", searchable: false),
    data_table.column("outlook", "What's coming", filter: true, searchable: false),
  ]
  live table = data_table.table(@listed.map(row_for), row => row.id, @columns, default_sort: "name")

  <title>"Stops"</title>
  <header>
    <hgroup>
      <h1>"Stops"</h1>
      <p>"Which bus comes to each stop today, and what's going to change."</p>
    </hgroup>
  </header>
  <DataTable table={@table} label="Stops" empty="There are no stops to show.">
    view cell(row, field) {
      stop = @by_id.get(row.id) else return
      match (field, stop.today) {
        ("name", _) => <strong>{stop.name}</strong>
        ("outlook", _) => <ComingList coming={stop.coming}/>
        ("route", some(today)) => <RouteLink route={today.route}/>
        ("route", none) => <span class="muted">"Not open yet"</span>
        ("pickup", some(today)) => "{locale.time(today.time)}"
        else => "{@table.cell_text(row, field)}"
      }
    }
  </DataTable>
}

// What the table sorts, searches and filters by.
data Row { id: Text, name: Text, route: Text?, pickup: Text?, riders: Int?, outlook: List<Text> }

Row is fields.Fields

fn row_for(stop: ListedStop) -> Row {
  Row {
    id: stop.id,
    name: stop.name,
    route: stop.today.map(it => "{it.route.number} {it.route.name}"),
    pickup: stop.today.map(it => "{it.time}"),
    riders: stop.today?.riders,
    outlook: outlook_of(stop.coming),
  }
}

// A stop may have both kinds of change, and the filter has to find it by either.
fn outlook_of(coming: [Coming]) -> List<Text> {
  var kinds = List<Text>()
  if coming.any(it => it.starts is not none) { kinds.push("Released change") }
  if coming.any(it => it.starts is none) { kinds.push("Pending change") }
  if kinds.is_empty() { ["No change"] } else { kinds }
}

view ComingList(coming: List<Coming>) {
  <ul class="coming">
    for i, change in coming key i {
      (route, words) = describe(change)
      <li>
        if change.starts is some(day) {
          <span class="badge primary">{short_day(day)}</span>
        } else {
          <span class="badge warning">"Pending"</span>
        }
        <a href="/routes/{route.id}">{words}</a>
      </li>
    }
  </ul>
}

// The route whose sheet shows a change, and a few words for it.
fn describe(change: Coming) -> (RouteLabel, Text) {
  match change.effect {
    :add(stop) => (stop.route, "Opens on Route {stop.route.number}")
    :close(stop) => (stop.route, "Closes")
    :alter(before, after) if before.route.id == after.route.id => {
      (after.route, adjustments(before, after).join(", "))
    }
    :alter(_, after) => (after.route, "Moves to Route {after.route.number}")
  }
}
