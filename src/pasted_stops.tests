import csv

fn read_back(text: Str) -> List<Text> {
  read_stops(text, "a").map(it => "{it.time.hour}h{it.time.minute} {it.name} ({it.riders})")
}

test "stops are read with commas or tabs, and blank lines are skipped" {
  expect read_back("") == []
  expect read_back("7:05, Elm & 3rd, 4\r\n\n07:10\tOak, north side\t0\t\n7:15,Mill, at the gate,12")
    == ["7h5 Elm & 3rd (4)", "7h10 Oak, north side (0)", "7h15 Mill, at the gate (12)"]
}

test "a time may say AM or PM" {
  expect read_back("12:05 AM, A, 1\n7:05am, B, 1\n12:05 PM, C, 1\n2:45 pm, D, 1")
    == ["0h5 A (1)", "7h5 B (1)", "12h5 C (1)", "14h45 D (1)"]
}

test "a no-break space counts as a space" {
  space = each("\u{a0}", "\u{202f}")
  expect read_back("{space}2:45{space}PM{space}\tElm{space}\t{space}4{space}") == ["14h45 Elm (4)"]
}

test "a line that can't be read is named" {
  line = each(
    "7:05, Elm",
    "7:05, , 4",
    "7:5, Elm, 4",
    "24:00, Elm, 4",
    "13:00 PM, Elm, 4",
    "7:05, Elm, -1",
    "7:05, Elm, 201",
    "Time, Stop, Riders",
  )
  expect read_stops("7:00, Oak, 1\n\n{line}", "a") fails UnreadableLine { number: 3 }
}

test "a time may have seconds, if they're 00" {
  expect read_back("7:05:00 AM, Elm, 4\n14:45:00, Oak, 2") == ["7h5 Elm (4)", "14h45 Oak (2)"]
  expect read_back("7:05:30, Elm, 4") fails UnreadableLine { number: 1 }
}

test "with commas, a second number isn't taken for part of the name" {
  expect read_back("7:10, Elm St, Apt 4, 12") == ["7h10 Elm St, Apt 4 (12)"]
  expect read_back("7:05, Elm, 4, 12") fails UnreadableLine { number: 1 }
}

test "a spreadsheet's fourth column isn't taken for the riders" {
  expect read_stops(each("7:05\tElm St\t4\t12", "7:05\tElm St\t\t12"), "a") fails UnreadableLine {
    number: 1,
  }
}

test "a column that's wholly in quotes loses them" {
  (line, stop) = each(
    (`7:05,"Elm, north",4`, "7h5 Elm, north (4)"),
    (`"7:10","The ""Y""","2"`, `7h10 The "Y" (2)`),
    (`7:15, The "Y" lot, 1`, `7h15 The "Y" lot (1)`),
    (`7:20, "Lot, 4", 12`, "7h20 Lot, 4 (12)"),
    ("7:25\t\"Oak, south\"\t3", "7h25 Oak, south (3)"),
    ("2:45, Pine, 1", "2h45 Pine (1)"),
  )
  expect read_back(line) == [Text(stop)]
}

test "quotes don't make a blank name or a fourth column readable" {
  line = each(
    `7:05,"",4`,
    "7:05, Elm, 4, 12",
    `7:05,"Elm",4,12`,
    `7:05,"Elm","4","12"`,
    `7:05," ",4`,
    "7:05\t\"Elm\t4\"\t12",
  )
  expect read_stops("7:00, Oak, 1\n{line}", "a") fails UnreadableLine { number: 2 }
}

table Cell | typed: Str {
  time     | "7:05"
  words    | "Elm St, north side"
  number   | "4"
  blank    | ""
}

// This tries every row of up to five cells. Blank columns at either side are just left out.
test "a spreadsheet's row is read only if its cells are a time, a name and a number" {
  cells = List.filled_by(each(1..=5), _ => Cell.all[each(0..Cell.all.size)])
  if cells.first() is some(:blank) or cells.last() is some(:blank) { return }
  row = cells.map(it => Text(it.typed)).join("\t")
  if cells is [:time, name, :number] and name is not :blank {
    expect read_back(row) == ["7h5 {name.typed} (4)"]
  } else {
    expect read_back(row) fails UnreadableLine { number: 1 }
  }
}

table Part | typed: Str               | is_whole_number: Bool {
  words    | "Elm St"                 | false
  mixed    | "Apt 4"                  | false
  number   | "4"                      | true
  padded   | "\u{a0}007"              | true
  huge     | "9999999999999999999999" | true
}

// This tries every line that has up to three parts between its time and its riders.
test "between commas, all the middle parts are the name, unless several end with a number" {
  middle = List.filled_by(each(1..=3), _ => Part.all[each(0..Part.all.size)])
  name = middle.map(it => Text(it.typed)).join(", ")
  if middle is [_, .., last] and last.is_whole_number {
    expect read_back("7:05, {name}, 12") fails UnreadableLine { number: 1 }
  } else {
    expect read_back("7:05, {name}, 12") == ["7h5 {unicode.trim(name)} (12)"]
  }
}

// This tries every name of up to four of these pieces, quoted where it has to be or everywhere.
test "a row that a spreadsheet saves is read back as it was" {
  name = List.filled_by(each(1..=4), _ => Text(each("Elm", "4", " ", ",", `"`))).join("")
  (cells, separator) =
    ([Text("7:05"), name, Text("12")], each(csv.Separator(','), csv.Separator('\t')))
  var row = ""
  if each(false, true) {
    row = cells.map(it => `"` + it.replace(`"`, `""`) + `"`).join("{Char(separator)}")
  } else {
    csv.add_exact_row(edit row, cells, separator)
  }

  if name.is_blank() {
    expect read_back(row) fails UnreadableLine { number: 1 }
  } else {
    expect read_back(row) == ["7h5 {name.trim()} (12)"]
  }
}

test "quotes stay unless they're around a whole column" {
  name = each(
    `"Y" lot`,
    `The "Y"`,
    `"A" and "B"`,
    `"Elm`,
    `Elm"`,
    `"`,
    `"Elm""`,
    `6"" pipe`,
    `The "Y, Z" lot`,
    `"Y, Z" lot`,
    `"Elm, north`,
  )
  expect read_back(["7:05", name, "4"].join(each(",", ", ", "\t"))) == ["7h5 {name} (4)"]
}

test "a time on either clock is read if it has no seconds, or they're 00" {
  (hour, minute) = (each(0..24), each(0, 5, 59))
  seconds = each("", ":00", ":", ":0", ":01", ":30", ":000", ":00:00", ":00.5")
  rest = "{minute.zero_pad(2)}{seconds}"
  typed =
    each("{hour}:{rest}", "{(hour + 11) % 12 + 1}:{rest} {if hour < 12 { "AM" } else { "PM" }}")
  line = [typed, "Elm", "4"].join(each(", ", "\t"))
  if seconds is "" | ":00" {
    expect read_back(line) == ["{hour}h{minute} Elm (4)"]
  } else {
    expect read_back(line) fails UnreadableLine { number: 1 }
  }
}

test "any text is either read or refused" (text: Text) {
  _ = read_stops(text, "a") catch _ { return }
}
