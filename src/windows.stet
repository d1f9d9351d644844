// The days on which a release may start, and what a director is told about any other. holds.stet
// narrows them for a new release, and date_moves.stet for one that moves.
import calls
import time { Date }
import ./calendar { days_after }
import ./words

pub data Window { first: Date, last: Date }

pub fn Window.has(self, day: Date) -> Bool { @first <= day <= @last }

pub fn year_ahead(today: Date) -> Window {
  Window { first: days_after(today, 1), last: furthest_start(today) }
}

// A mistyped year could hold up every later release of the same routes.
fn furthest_start(today: Date) -> Date { days_after(today, 365) }

// Fails unless it has this day. If another release is in the way, `explain` is given that one's
// date, and returns a sentence about it.
pub fn Window.check(self, day: Date, today: Date, explain: fn(Date) -> Text) {
  claim if succeeds { @has(day) }

  if @has(day) { return }
  fail calls.invalid(
    if day <= today {
      "Choose a day after today, so that drivers and families can be told."
    } else if day < @first {
      "Choose {words.date(@first)} or later. {explain(@first)}"
    } else if @last == furthest_start(today) {
      "Choose {words.date(@last)} or earlier."
    } else {
      "Choose {words.date(@last)} or earlier. {explain(@last)}"
    }
  )
}
