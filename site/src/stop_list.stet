// A sheet's stops, drawn along the line that the bus follows, with what's different marked.
import locale
import ../../src/labels { StopLabel }
import ../../src/editions { Difference, Line }
import ./change_text { adjustments }

pub view StopList(lines: List<Line>, note: view(Line), actions: view(Line)) {
  if lines.is_empty() { <p class="empty">"There are no stops on this sheet."</p> }
  <ol class="stops">
    for line in lines {
      <li class={tone(line.difference)}>
        <span class="time">{locale.time(line.stop.time)}</span>
        <span class="track"></span>
        <div class="place">
          <strong>{line.stop.name}</strong>
          <DifferenceNote stop={line.stop} difference={line.difference}/>
          note(line)
        </div>
        <span class="riders">{line.stop.riders.with_noun("rider", "riders")}</span>
        <span class="actions">actions(line)</span>
      </li>
    }
  </ol>
}

table tone(difference: Difference) -> Literal {
  :same                 => "same"
  :added or :arrived(_) => "gained"
  :closed or :left(_)   => "lost"
  :adjusted(_)          => "adjusted"
}

view DifferenceNote(stop: StopLabel, difference: Difference) {
  match difference {
    :same => {}
    :added => <span class="badge success">"New stop"</span>
    :closed => <span class="badge danger">"Closes"</span>
    :adjusted(was) => <span class="badge warning">{adjustments(was, stop).join(", ")}</span>
    :arrived(from) => {
      <a class="badge success" href="/routes/{from.route.id}">"From Route {from.route.number}"</a>
    }
    :left(to) => {
      <a class="badge danger" href="/routes/{to.route.id}">"Moves to Route {to.route.number}"</a>
    }
  }
}
