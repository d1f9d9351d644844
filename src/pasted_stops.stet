// Reads the stops that a director pastes in for a new route, from a spreadsheet or by hand. Each
// line is a time, a name and a number of riders, with tabs or commas between them.
import time { TimeOfDay }
import unicode
import ./district { PlaceName, Riders, Stop }

pub data UnreadableLine { number: Int }

pub fn read_stops(text: Str, route_id: Str) -> List<Stop> {
  claim if succeeds {
    every stop in result { stop.route_id == route_id }
  }

  var stops = List<Stop>()
  for index, line in text.lines() {
    invariant every stop in stops { stop.route_id == route_id }

    if line.is_blank() { continue }
    stop = read_stop(unicode.trim(line), route_id) else fail UnreadableLine { number: index + 1 }
    stops.push(stop)
  }

  stops
}

// The name is whatever lies between the first column and the last, so it may have commas.
fn read_stop(line: Str, route_id: Str) -> Stop? {
  separator: Str = if line.has('\t') { "\t" } else { "," }
  columns = columns_of(line, separator[0])
  [pickup, _, .., riders] = columns else return none
  middle = columns[1..columns.size - 1]
  name = middle.join(separator)

  // There's a fourth column, and no telling which has the riders.
  if name.has('\t') or (middle is [_, .., last] and is_whole_number(last)) { return none }

  Stop {
    route_id,
    name: try PlaceName.of(unicode.trim(name)),
    time: try read_time(pickup),
    riders: try Riders.of(try unicode.trim(riders).parse_digits(10)),
  }
}

// The csv library can't leave every other quote as it is, such as one that's never closed.
fn columns_of(line: Str, separator: u8) -> List<Text> {
  var columns = List<Text>(), rest: Str? = line
  while rest is some(text) {
    (plain, after_plain) = text.cut(separator)
    (column, after) = cut_quoted(text, separator) else (Text(plain), after_plain)
    columns.push(column)
    rest = after
  }

  columns
}

// Cuts off the first column and unquotes it, if it's wholly in quotes. Spaces around those stay.
fn cut_quoted(text: Str, separator: u8) -> (Text, Str?)? {
  (leading, some(_)) = text.cut(separator).0.cut('"') else return none
  if not unicode.trim(leading).is_empty() { return none }
  var column = Text(leading), rest = text[leading.size + 1..]
  loop {
    (inside, some(after_quote)) = rest.cut('"') else return none
    column.add(inside)
    rest = after_quote.strip_prefix(`"`) else {
      (trailing, after) = after_quote.cut(separator)
      return if unicode.trim(trailing).is_empty() { (column + trailing, after) } else { none }
    }

    column.push('"')
  }
}

fn is_whole_number(text: Str) -> Bool {
  digits = unicode.trim(text)
  not digits.is_empty() and digits.bytes.all(c => c.is_digit())
}

// Reads "7:05", "14:45", "2:45 PM" or "2:45:00 PM".
fn read_time(text: Str) -> TimeOfDay? {
  typed = unicode.trim(text).lower_ascii()
  (morning, afternoon) = (typed.strip_suffix("am"), typed.strip_suffix("pm"))
  (hours, some(rest)) = unicode.trim(morning else afternoon else typed).cut(':') else return none
  minutes = rest.strip_suffix(":00") else rest
  if minutes.size != 2 { return none }
  (hour, minute) = (try hours.parse_digits(10), try minutes.parse_digits(10))
  if morning is none and afternoon is none { return TimeOfDay.of(hour, minute, 0) }
  if hour is not 1..=12 { return none }
  TimeOfDay.of(hour % 12 + if afternoon is none { 0 } else { 12 }, minute, 0)
}
