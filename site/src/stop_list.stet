// A sheet's stops, drawn along the line that the bus follows.
import locale
import ../../src/sheets { Line }

pub view StopList(lines: List<Line>) {
  if lines.is_empty() { <p class="empty">"There are no stops on this sheet."</p> }
  <ol class="stops">
    for line in lines {
      <li>
        <span class="time">{locale.time(line.stop.time)}</span>
        <span class="track"></span>
        <div class="place"><strong>{line.stop.name}</strong></div>
        <span class="riders">{line.stop.riders.with_noun("rider", "riders")}</span>
      </li>
    }
  </ol>
}
