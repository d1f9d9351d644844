// Why a group can't start sooner, on its card and in the dialog that releases it.
import icons { Icon }
import ../../src/holds { Hold }
import ./dates { long_day }

pub view HoldNotice(hold: Hold) {
  <p class="remark hold">
    <Icon name={icons.calendar_clock}/>
    <span>"The earliest date is {long_day(hold.until)}. {hold.reason}"</span>
  </p>
}
