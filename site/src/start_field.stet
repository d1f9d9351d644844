// The field in which a director chooses a starting date.
import editing { Draft }
import time { Date }
import ../../src/windows { Window }
import ./dates { long_day, short_day }

// `window` is only for the hint below it, and doesn't limit what can be typed.
pub view StartField(edit starts: Draft<Date>, window: Window, ...input) {
  <div>
    <label>
      "Starting date"
      <input type="date" value={edit @starts} required .../>
    </label>
    if @starts.value() is some(day) {
      <small class="muted">
        {long_day(day)}
        if day.weekday() > 5 { <span class="warning">", which is on a weekend"</span> }
        ". The earliest possible is {short_day(window.first)}."
      </small>
    }
  </div>
}
