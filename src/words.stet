// Dates and lists, as the server's own messages give them.
import time { Date }
import zone

pub fn date(day: Date) -> Text { zone.format("%B %-d, %Y", day.start_of_day()) }

pub fn list(items: [Text]) -> Text {
  if items.size <= 2 { return items.join(" and ") }
  "{items[..items.size - 1].join(", ")}, and {items[items.size - 1]}"
}

expect list(["a"]) == "a"
  and list(["a", "b"]) == "a and b"
  and list(["a", "b", "c"]) == "a, b, and c"
