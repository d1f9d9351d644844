// Which day it is in the district, and the days around it.
import time { Date }
import server/backend { ServerZone }

// `State.rules` is given the time but not the time zone, so a mutation that depends on the date
// records one of these for the rules to go by. Other modules can't make one up, and one from an
// earlier mutation has the wrong `at`.
pub type Today { pub readonly date: Date, pub readonly at: Moment }

pub fn Today.new(local: ServerZone, now: Moment) -> Today {
  Today { date: local.to_local(now).date, at: now }
}

pub fn day_before(day: Date) -> Date {
  claim every other: Date { (other < day) == (other <= result) }

  days_after(day, -1)
}

pub fn days_after(day: Date, count: Int) -> Date {
  day.plus_days(count) else panic("the calendar goes on for thousands of years")
}
