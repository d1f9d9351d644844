// What a change will do to other people's work, as a planner fills it in.
import icons { Icon }
import ../../src/preview
import ./change_text { route_list }

// `riders` is none if the stop is closing, or if no number has been entered.
pub view ChangePreview(stop_id: Text?, route_id: Text, riders: Int?) {
  live found = Server.preview.of_change(stop_id, route_id)

  preview = @found else return

  <ul class="preview" aria-live="polite">
    <li>
      <Icon name={icons.waypoints}/>
      if preview.group.size == 1 {
        "{route_list(preview.group)} can be released by itself."
      } else {
        "{route_list(preview.group)} will have to be released together."
      }
    </li>
    if not preview.unmarked.is_empty() {
      <li class="warning">
        <Icon name={icons.rotate_ccw}/>
        "{route_list(preview.unmarked)} will have to be marked ready again."
      </li>
    }
    if riders is some(count) {
      total = preview.other_riders + count
      <li class.danger={total > preview.seats}>
        <Icon name={icons.bus_front}/>
        "The bus will have {total.with_noun("rider", "riders")} for {preview.seats.with_noun("seat", "seats")}."
      </li>
    }
  </ul>
}
