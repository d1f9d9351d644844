// Which day it is in the district. `State.rules` is given the time but not the time zone, so a
// mutation that depends on the date records one of these for the rules to go by.
import time { Date }
import server/backend { ServerZone }

// Other modules can't make one up, and one from an earlier mutation has the wrong `at`.
pub type Today { pub readonly date: Date, pub readonly at: Moment }

pub fn Today.new(local: ServerZone, now: Moment) -> Today {
  Today { date: local.to_local(now).date, at: now }
}
