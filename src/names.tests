// The rules for names are tested through the files and the option that give them.
import random
import ./input/bad_line { BadLine, Problem }
import ./input/depot_checks { depot_stop }
import ./input/helpers { runs_refusal, trips_header, trips_refusal }
import ./input/trips_file { read_trips }

test "names that the report would print alike are refused" {
  (row, column) = each(
    ("a\u{200e},Y,7:00,W,7:30", "trip"),
    ("b,Y\u{200e},7:00,W,7:30", "from"),
    ("b,Y \u{200f},7:00,W,7:30", "from"),
    ("b,Y,7:00,W\u{1b}X,7:30", "to"),
  )

  text = "{trips_header}a,W\tX,6:00,Y,6:30\n{row}\n"
  expect trips_refusal(text) == BadLine { line: 3, problem: :lookalike(column) }
}

test "a stop that's typed in two ways doesn't become two stops" {
  stop = each("Caf\u{e9} Row\u{200b}", "Caf\u{e9}\u{a0}Row", "Cafe\u{301} Row")
  text = "{trips_header}a,X,6:00,Caf\u{e9} Row,6:30\nb,{stop},7:00,X,7:30\n"
  expect read_trips(text, 0) fails BadLine { line: 3, problem: :lookalike("from") }
}

test "a cell that holds just a no-break space is blank" {
  text = "{trips_header}a,X,6:00,\u{a0},6:30\n"
  expect read_trips(text, 0) fails BadLine { line: 2, problem: :blank("to") }
}

// Why a file is refused whose two trips have these names, and one whose two stops do.
fn name_problems(first: Str, second: Str) -> List<Problem?> {
  as_trips = "{trips_header}\"{first}\",X,6:00,Y,6:30\n\"{second}\",X,7:00,Y,7:30\n"
  as_stops = "{trips_header}a,\"{first}\",6:00,\"{second}\",6:30\n"
  [as_trips, as_stops].map(text => trips_refusal(text)?.problem)
}

fn expect_alike(first: Str, second: Str) {
  expect name_problems(first, second) == [:lookalike("trip"), :lookalike("to")]
  expect name_problems(second, first) == [:lookalike("trip"), :lookalike("to")]
}

fn chars_with(property: Str) -> List<Char> {
  var chars = List<Char>()
  ranges = unicode.property_ranges(property) else panic("Unicode has this property")
  for range in ranges.chunks(2) {
    for code in range[0]..=range[1] {
      if Char.of(u32(code)) is some(char) { chars.push(char) }
    }
  }

  chars
}

test "no invisible character makes a name, or sets one apart" {
  for char in chars_with("Default_Ignorable_Code_Point") {
    expect name_problems("a", "{char} {char}") == [:blank("trip"), :blank("to")]

    // The report's tables make a few of them visible.
    if unicode.format_table([["{char}"]], []).trim() == "\u{fffd}" { continue }
    expect_alike("Mill Row", "Mi{char}ll Row")
    expect_alike("Mill Row", "{char} Mill Row {char}")
    expect_alike("Caf\u{e9}", "Cafe{char}\u{301}")
  }
}

test "no kind of space makes a name, or sets one apart" {
  for char in chars_with("Space_Separator") {
    expect_alike("Mill Row", "Mill {char}Row")
    expect name_problems("a", "{char}") == [:blank("trip"), :blank("to")]
    if char != ' ' { expect_alike("Mill Row", "{char}Mill{char}Row{char}") }
  }
}

test "a character's encoding, or what the report's tables do to it, sets no names apart" {
  for char in chars_with("Assigned") {
    if char is '\n' | '\r' { continue }  // No cell may have these.
    name = "a{char}b"
    for twin in [unicode.nfd(name), unicode.format_table([[name]], [])] {
      if twin.trim() != name { expect_alike(name, twin.trim()) }
    }
  }
}

test "names that can be told apart are accepted" {
  (first, second) = each(("Mill Row", "MillRow"), ("Cafe", "Caf\u{e9}"), ("Bay 2", "Bay \u{b2}"))

  expect name_problems(first, second) == [none, none]
}

// Whether a file is accepted whose two trips have these names, and one whose two stops do.
fn are_accepted(first: Str, second: Str) -> List<Bool> {
  name_problems(first, second).map(problem => problem is none)
}

test "no capital letter sets two stops apart, though it does two trips" {
  for char in chars_with("Cased") {
    name = "a{char}b"
    for twin in [
      unicode.lower(name),
      "a{unicode.upper("{char}")}b",
      "a{unicode.title_char(char)}b",
    ] {
      // Unicode pairs I with i, and so not with the Turkish letter that has no dot.
      if unicode.nfc(twin) == unicode.nfc(name) or char == '\u{131}' { continue }
      expect are_accepted(name, twin) == [true, false]
    }
  }
}

test "capitals and what a reader can't see don't together set two stops apart" {
  twin = each("e\u{301}glise Row", "\u{e9}glise\u{a0} row", "\u{c9}GLISE\u{200e} ROW")
  expect are_accepted("\u{c9}glise Row", twin) == [true, false]
}

test "a file is refused just where a stop's second spelling first appears" (seed: u64) {
  var rng = random.new(seed), text = copy trips_header, seen = List<Text>(), clash_line: Int? = none
  names = ["Mill", "Mill", "Mill", "mill", "MILL", "Quay", "Quay", "qUay", "zoo", "zoo", "Yew"]
  for row in 0..rng.below(8) {
    (from, to) = (names[rng.below(names.size)], names[rng.below(names.size)])
    text.add("t{row},{from},6:00,{to},6:30\n")
    for name in [from, to] {
      clashes = seen.any(other => other != name and other.lower_ascii() == name.lower_ascii())
      if clashes and clash_line is none { clash_line = row + 2 }
      seen.push(name)
    }
  }

  expect trips_refusal(text)?.line == clash_line
}

test "a name may have hidden characters if it always has them, and a trip may have a stop's name" {
  table = read_trips("{trips_header}Y,X,6:00,Y\u{200e},6:30\nX,Y\u{200e},7:00,X,7:30\n", 0)
  expect table.stops == ["X", "Y\u{200e}"] and table.trips.size == 2
}

fn quoted(cell: Str) -> Text { "\"{cell.replace("\"", "\"\"")}\"" }

// Whether `name` is accepted in each place where a stop is named.
fn accepted_as_stop(name: Str) -> List<Bool> {
  cell = quoted(name)
  var stops: List<Text> = ["X"]
  depot: Stop? = some(depot_stop(name, edit stops)) catch _ { none }
  [
    trips_refusal("{trips_header}a,{cell},6:00,X,6:30") is none,
    trips_refusal("{trips_header}a,X,6:00,{cell},6:30") is none,
    runs_refusal("from,to,minutes\n{cell},X,5", ["X"]) is none,
    runs_refusal("from,to,minutes\nZ,{cell},5", ["X"]) is none,
    depot is not none,
  ]
}

const ditto_marks = ["\"", "\u{201c}", "\u{201d}", "\u{3003}"]

test "no ditto mark is a stop, wherever it is and whatever space is around it" {
  space = each("", " ", " \t", "\u{a0}", "\u{3000}", "\u{200e} ")
  for mark in ditto_marks {
    for name in ["{space}{mark}", "{mark}{space}", "{space}{mark}{space}"] {
      expect not accepted_as_stop(name).has(true)
    }
  }
}

test "other names may have quotes, and other columns may have dittos" {
  for mark in ditto_marks {
    for name in ["{mark}{mark}", "{mark} {mark}", "{mark}Bell{mark}", "12{mark}", "'", "''"] {
      expect not accepted_as_stop(name).has(false)
    }

    cell = quoted(mark)
    table = read_trips("{cell},{trips_header}{cell},{cell},X,6:00,Y,6:30", 0)
    expect table.trips.map(trip => trip.id) == [mark]
  }
}
