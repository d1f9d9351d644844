// Reads the stops that a director pastes in for a new route, from a spreadsheet or by hand. Each
// line is a time, a name and a number of riders, with tabs or commas between them.
import time { TimeOfDay }
import unicode
import ./district { PlaceName, Riders, Stop }

pub data UnreadableLine { number: Int }

pub fn read_stops(text: Str, route_id: Str) -> List<Stop> {
  claim if succeeds {
    every stop in result { stop.route_id == route_id }
  }

  var stops = List<Stop>()
  for index, line in text.lines() {
    invariant every stop in stops { stop.route_id == route_id }

    if line.is_blank() { continue }
    stop = read_stop(unicode.trim(line), route_id) else fail UnreadableLine { number: index + 1 }
    stops.push(stop)
  }

  stops
}

// The name is whatever lies between the first separator and the last, so it may have commas.
fn read_stop(line: Str, route_id: Str) -> Stop? {
  separator: u8 = if line.has('\t') { '\t' } else { ',' }
  (pickup, some(rest)) = line.cut(separator) else return none
  (name, some(riders)) = rest.cut_last(separator) else return none

  // There's a fourth column, and no telling which has the riders.
  if name.has('\t') { return none }
  if separator == ',' and name.cut_last(',').1 is some(part) and is_whole_number(part) {
    return none
  }

  Stop {
    route_id,
    name: try PlaceName.of(unicode.trim(name)),
    time: try read_time(pickup),
    riders: try Riders.of(try unicode.trim(riders).parse_digits(10)),
  }
}

fn is_whole_number(text: Str) -> Bool {
  digits = unicode.trim(text)
  not digits.is_empty() and digits.bytes.all(c => c.is_digit())
}

// Reads "7:05", "14:45", "2:45 PM" or "2:45:00 PM".
fn read_time(text: Str) -> TimeOfDay? {
  typed = unicode.trim(text).lower_ascii()
  (morning, afternoon) = (typed.strip_suffix("am"), typed.strip_suffix("pm"))
  (hours, some(rest)) = unicode.trim(morning else afternoon else typed).cut(':') else return none
  minutes = rest.strip_suffix(":00") else rest
  if minutes.size != 2 { return none }
  (hour, minute) = (try hours.parse_digits(10), try minutes.parse_digits(10))
  if morning is none and afternoon is none { return TimeOfDay.of(hour, minute, 0) }
  if hour is not 1..=12 { return none }
  TimeOfDay.of(hour % 12 + if afternoon is none { 0 } else { 12 }, minute, 0)
}
