import csv
import random
import unicode
import ./clock
import ./input/bad_line { BadLine, Problem }
import ./input/depot_checks { depot_stop }
import ./input/runs_file { EmptyRuns, IgnoredRuns, read_empty_runs }
import ./input/trips_file { read_trips }
import ./timetable { Stop, Trip }
import ./samples

const trips_header = "trip,from,departs,to,arrives\n"

fn refusal(attempt: fn() fails BadLine) -> BadLine? {
  attempt() catch bad { return bad }
  none
}

test "trips are read by their columns' names, whatever else the file has" {
  table = read_trips(
    "\u{feff}route,to,from,arrives,departs,trip\r\n7, Quay ,\"Mill, east\",24:10,23:40,N1\r\n",
    recovery: 5,
  )

  expect table.stops == ["Mill, east", "Quay"] and table.recovery == 5
  expect table.trips == [Trip { id: "N1", from: 0, departs: 1420, to: 1, arrives: 1450 }]
}

// The claims only cover files that are accepted.
test "any timetable is accepted, and reads back as it was written" (seed: u64, trip_count: u8) {
  table = samples.drawn(seed, trip_count)
  names = table.stops.map(stop => "\"{stop}\", é")
  var trips = csv.Writer.for_programs(','), runs = csv.Writer.for_programs(',')
  trips.write_row(["arrives", "to", "note", "trip", "from", "departs"])
  for trip in table.trips {
    (departs, arrives) = (clock.format(trip.departs), clock.format(trip.arrives))
    trips.write_row([arrives, names[trip.to], "", trip.id, " {names[trip.from]} ", departs])
  }

  runs.write_row(["minutes", "to", "from"])
  for (from, to), minutes in table.empty_runs {
    runs.write_row(["{minutes}", names[to], names[from]])
  }

  found = read_trips(trips.take_text(), 0)
  expect found.trips.map(trip => named(trip, found.stops))
    == table.trips.map(trip => named(trip, names))
  expect read_empty_runs(runs.take_text(), names).applied == table.empty_runs
}

fn named(trip: Trip, stops: [Text]) -> (Text, Text, Int, Text, Int) {
  (trip.id, stops[trip.from], trip.departs, stops[trip.to], trip.arrives)
}

test "a bad trip is refused with its line" {
  (row, problem) = each(
    ("a,X,7:00,Y,7:30", Problem.repeated_trip("a")),
    (" ,X,7:00,Y,7:30", Problem.blank("trip")),
    ("b,X,7:00,,7:30", Problem.blank("to")),
    ("b,X,7am,Y,7:30", Problem.not_a_time("departs")),
    ("b,X,7:00,Y,7:60", Problem.not_a_time("arrives")),
    ("b,X,7:00,Y,7:00", Problem.takes_no_time),
    ("b,X,23:50,Y,00:10", Problem.takes_no_time),
    ("b,X,7:00,Y", Problem.not_csv(:wrong_cell_count)),
    ("b,X,7:00,Y,7:30,", Problem.not_csv(:wrong_cell_count)),
  )

  text = "{trips_header}a,X,6:00,Y,6:30\n{row}\n"
  expect refusal(() => { _ = read_trips(text, 0) }) == BadLine { line: 3, problem }
}

test "names that the report would print alike are refused" {
  (row, column) = each(
    ("a\u{200e},Y,7:00,W,7:30", "trip"),
    ("b,Y\u{200e},7:00,W,7:30", "from"),
    ("b,Y \u{200f},7:00,W,7:30", "from"),
    ("b,Y,7:00,W\u{1b}X,7:30", "to"),
  )

  text = "{trips_header}a,W\tX,6:00,Y,6:30\n{row}\n"
  expect refusal(() => { _ = read_trips(text, 0) })
    == BadLine { line: 3, problem: :lookalike(column) }
}

test "a stop that's typed in two ways doesn't become two stops" {
  stop = each("Caf\u{e9} Row\u{200b}", "Caf\u{e9}\u{a0}Row", "Cafe\u{301} Row")
  text = "{trips_header}a,X,6:00,Caf\u{e9} Row,6:30\nb,{stop},7:00,X,7:30\n"
  expect read_trips(text, 0) fails BadLine { line: 3, problem: :lookalike("from") }
}

test "a cell that holds just a no-break space is blank" {
  text = "{trips_header}a,X,6:00,\u{a0},6:30\n"
  expect read_trips(text, 0) fails BadLine { line: 2, problem: :blank("to") }
}

// Why a file is refused whose two trips have these names, and one whose two stops do.
fn name_problems(first: Str, second: Str) -> List<Problem?> {
  as_trips = "{trips_header}\"{first}\",X,6:00,Y,6:30\n\"{second}\",X,7:00,Y,7:30\n"
  as_stops = "{trips_header}a,\"{first}\",6:00,\"{second}\",6:30\n"
  [as_trips, as_stops].map(text => refusal(() => { _ = read_trips(text, 0) })?.problem)
}

fn expect_alike(first: Str, second: Str) {
  expect name_problems(first, second) == [:lookalike("trip"), :lookalike("to")]
  expect name_problems(second, first) == [:lookalike("trip"), :lookalike("to")]
}

fn chars_with(property: Str) -> List<Char> {
  var chars = List<Char>()
  ranges = unicode.property_ranges(property) else panic("Unicode has this property")
  for range in ranges.chunks(2) {
    for code in range[0]..=range[1] {
      if Char.of(u32(code)) is some(char) { chars.push(char) }
    }
  }

  chars
}

test "no invisible character makes a name, or sets one apart" {
  for char in chars_with("Default_Ignorable_Code_Point") {
    expect name_problems("a", "{char} {char}") == [:blank("trip"), :blank("to")]

    // The report's tables make a few of them visible.
    if unicode.format_table([["{char}"]], []).trim() == "\u{fffd}" { continue }
    expect_alike("Mill Row", "Mi{char}ll Row")
    expect_alike("Mill Row", "{char} Mill Row {char}")
    expect_alike("Caf\u{e9}", "Cafe{char}\u{301}")
  }
}

test "nor does any kind of space" {
  for char in chars_with("Space_Separator") {
    expect_alike("Mill Row", "Mill {char}Row")
    expect name_problems("a", "{char}") == [:blank("trip"), :blank("to")]
    if char != ' ' { expect_alike("Mill Row", "{char}Mill{char}Row{char}") }
  }
}

test "nor does the way that a character is encoded, or what the report's tables do to it" {
  for char in chars_with("Assigned") {
    if char is '\n' | '\r' { continue }  // No cell may have these.
    name = "a{char}b"
    for twin in [unicode.nfd(name), unicode.format_table([[name]], [])] {
      if twin.trim() != name { expect_alike(name, twin.trim()) }
    }
  }
}

test "names that can be told apart are accepted" {
  (first, second) = each(("Mill Row", "MillRow"), ("Cafe", "Caf\u{e9}"), ("Bay 2", "Bay \u{b2}"))

  expect name_problems(first, second) == [none, none]
}

// Whether a file is accepted whose two trips have these names, and one whose two stops do.
fn are_accepted(first: Str, second: Str) -> List<Bool> {
  name_problems(first, second).map(problem => problem is none)
}

test "no capital letter sets two stops apart, though it does two trips" {
  for char in chars_with("Cased") {
    name = "a{char}b"
    for twin in [
      unicode.lower(name),
      "a{unicode.upper("{char}")}b",
      "a{unicode.title_char(char)}b",
    ] {
      // Unicode pairs I with i, and so not with the Turkish letter that has no dot.
      if unicode.nfc(twin) == unicode.nfc(name) or char == '\u{131}' { continue }
      expect are_accepted(name, twin) == [true, false]
    }
  }
}

test "nor does one together with what a reader can't see" {
  twin = each("e\u{301}glise Row", "\u{e9}glise\u{a0} row", "\u{c9}GLISE\u{200e} ROW")
  expect are_accepted("\u{c9}glise Row", twin) == [true, false]
}

test "a file is refused just where a stop's second spelling first appears" (seed: u64) {
  var rng = random.new(seed), text = copy trips_header, seen = List<Text>(), clash_line: Int? = none
  names = ["Mill", "Mill", "Mill", "mill", "MILL", "Quay", "Quay", "qUay", "zoo", "zoo", "Yew"]
  for row in 0..rng.below(8) {
    (from, to) = (names[rng.below(names.size)], names[rng.below(names.size)])
    text.add("t{row},{from},6:00,{to},6:30\n")
    for name in [from, to] {
      clashes = seen.any(other => other != name and other.lower_ascii() == name.lower_ascii())
      if clashes and clash_line is none { clash_line = row + 2 }
      seen.push(name)
    }
  }

  expect refusal(() => { _ = read_trips(text, 0) })?.line == clash_line
}

test "spellings that only the empty runs have are ignored and listed, whatever their capitals" {
  runs = read_empty_runs("from,to,minutes\nmill,MILL,5\n", ["Mill"])
  expect runs.applied.is_empty()
  expect runs.ignored == IgnoredRuns { count: 1, stops: ["mill", "MILL"] }
}

test "a name may have hidden characters if it always has them, and a trip may have a stop's name" {
  table = read_trips("{trips_header}Y,X,6:00,Y\u{200e},6:30\nX,Y\u{200e},7:00,X,7:30\n", 0)
  expect table.stops == ["X", "Y\u{200e}"] and table.trips.size == 2
}

fn quoted(cell: Str) -> Text { "\"{cell.replace("\"", "\"\"")}\"" }

// Whether `name` is accepted in each place where a stop is named.
fn accepted_as_stop(name: Str) -> List<Bool> {
  cell = quoted(name)
  var stops: List<Text> = ["X"]
  depot: Stop? = some(depot_stop(name, edit stops)) catch _ { none }
  [
    refusal(() => { _ = read_trips("{trips_header}a,{cell},6:00,X,6:30", 0) }) is none,
    refusal(() => { _ = read_trips("{trips_header}a,X,6:00,{cell},6:30", 0) }) is none,
    refusal(() => { _ = read_empty_runs("from,to,minutes\n{cell},X,5", ["X"]) }) is none,
    refusal(() => { _ = read_empty_runs("from,to,minutes\nZ,{cell},5", ["X"]) }) is none,
    depot is not none,
  ]
}

const ditto_marks = ["\"", "\u{201c}", "\u{201d}", "\u{3003}"]

test "no ditto mark is a stop, wherever it is and whatever space is around it" {
  space = each("", " ", " \t", "\u{a0}", "\u{3000}", "\u{200e} ")
  for mark in ditto_marks {
    for name in ["{space}{mark}", "{mark}{space}", "{space}{mark}{space}"] {
      expect not accepted_as_stop(name).has(true)
    }
  }
}

test "other names may have quotes, and other columns may have dittos" {
  for mark in ditto_marks {
    for name in ["{mark}{mark}", "{mark} {mark}", "{mark}Bell{mark}", "12{mark}", "'", "''"] {
      expect not accepted_as_stop(name).has(false)
    }

    cell = quoted(mark)
    table = read_trips("{cell},{trips_header}{cell},{cell},X,6:00,Y,6:30", 0)
    expect table.trips.map(trip => trip.id) == [mark]
  }
}

test "a file needs its header, but no rows" {
  expect read_trips(trips_header, 0).trips.is_empty()
  expect read_trips("", 0) fails BadLine { line: 1, problem: :no_column("trip") }
  expect read_empty_runs("from,to\n", []) fails BadLine { line: 1, problem: :no_column("minutes") }
}

// Adds a few columns, which may have no name or repeat one, and gives them all a new order.
fn with_other_columns(columns: [(Text, Text)], edit rng: random.Rng) -> List<(Text, Text)> {
  var all = copy columns
  for _ in 0..rng.below(5) {
    names: List<Text> = ["", "", "", "a note", "anote", columns[rng.below(columns.size)].0]
    all.push((names[rng.below(names.size)], "other"))
  }

  rng.shuffle(edit all)
  all
}

// A file with one row of values, in which any cell may have spaces around it, and quotes.
fn padded_file(columns: [(Text, Text)], edit rng: random.Rng) -> Text {
  spaces = ["", " ", " ", " \t "]
  [columns.map(column => column.0), columns.map(column => column.1)]
    .map(cells => {
      cells
        .map(cell => {
          quote = ["", "\""][rng.below(2)]
          "{quote}{spaces[rng.below(4)]}{cell}{spaces[rng.below(4)]}{quote}"
        })
        .join(",")
    })
    .join("\n")
}

fn repeats_a_name(columns: [(Text, Text)]) -> Bool {
  columns.any(((name, _)) => name != "" and columns.count(other => other.0 == name) > 1)
}

const repeated_column = BadLine { line: 1, problem: :not_csv(:duplicate_column) }

test "however a trips file is padded, it's read unless it repeats a column" (seed: u64) {
  var rng = random.new(seed)
  columns = with_other_columns(
    [("trip", "a"), ("from", "X"), ("departs", "6:00"), ("to", "Y"), ("arrives", "6:30")],
    edit rng,
  )

  text = padded_file(columns, edit rng)
  if repeats_a_name(columns) {
    expect refusal(() => { _ = read_trips(text, 0) }) == repeated_column
  } else {
    table = read_trips(text, 0)
    expect table.trips.map(trip => named(trip, table.stops)) == [("a", "X", 360, "Y", 390)]
  }
}

test "and so is a file of empty runs" (seed: u64) {
  var rng = random.new(seed)
  columns = with_other_columns([("from", "X"), ("to", "Y"), ("minutes", "5")], edit rng)
  text = padded_file(columns, edit rng)
  if repeats_a_name(columns) {
    expect refusal(() => { _ = read_empty_runs(text, ["X", "Y"]) }) == repeated_column
  } else {
    expect read_empty_runs(text, ["X", "Y"]).applied.get((0, 1)) == 5
  }
}

test "an empty run goes one way, and one for an unknown stop is left out" {
  runs = read_empty_runs("from,to,minutes\nY,X,12\nX,Z,4\nZ,Y,9\n", ["X", "Y"])
  expect runs.applied.size == 1 and runs.applied.get((1, 0)) == 12
  expect runs.ignored == IgnoredRuns { count: 2, stops: ["Z"] }
}

test "a bad empty run is refused with its line" {
  (row, problem) = each(
    ("X,Y,5", Problem.repeated_run),
    ("Y,X,-1", Problem.not_minutes),
    ("Y,X,2.5", Problem.not_minutes),
    ("Y,X,4294967296", Problem.not_minutes),
    ("Y,X,99999999999999999999", Problem.not_minutes),
    ("Y,X,", Problem.blank("minutes")),
  )

  text = "from,to,minutes\nX,Y,5\n{row}\n"
  expect refusal(() => { _ = read_empty_runs(text, ["X", "Y"]) }) == BadLine { line: 3, problem }
}

test "two ditto marks don't make a trip vanish" {
  text = "{trips_header}a,X,6:00,Y,6:30\nb,\",6:10,Y,6:40\nc,\",6:20,Y,6:50\n"
  expect read_trips(text, 0) fails BadLine { line: 3, problem: :line_break }
}

test "nor does a stray quote in the header" {
  text = "trip,from,departs,to,arrives,\"note\na,X\",6:00,Y,6:30,\n"
  expect read_trips(text, 0) fails BadLine { line: 1, problem: :line_break }
}

test "even if the line break that it swallows is at the end of a column's name" {
  text = "from,to,\"minutes\n\",Y,5\n"
  expect read_empty_runs(text, []) fails BadLine { line: 1, problem: :line_break }
}

// A file in which a few cells have a stray quote before them, after them or in their place.
fn with_stray_quotes(rows: [Text], edit rng: random.Rng) -> Text {
  var sheet: List<List<Text>> = rows.map(row => row.split(',').map(cell => "{cell}"))
  for _ in 0..2 + rng.below(3) {
    edit cells = sheet[rng.below(sheet.size)]
    edit cell = cells[rng.below(cells.size)]
    if cell.has('"') { continue }  // More quotes could make a proper cell of it.
    cell = match rng.below(3) {
      0 => "\"{cell}"
      1 => "{cell}\""
      else => "\""
    }
  }

  line_end = ["\n", "\r\n", "\n\n"][rng.below(3)]
  sheet.map(cells => cells.join(",")).join(line_end)
}

test "wherever quotes go astray, a file is refused or all of its rows are read" (seed: u64) {
  var rng = random.new(seed)
  var trip_rows: List<Text> = ["route,trip,from,departs,via,to,arrives,note"]
  var run_rows: List<Text> = ["from,to,note,minutes"]
  for row in 0..4 {
    trip_rows.push("r,t{row},X,6:00,n,Y,6:30,n")
    run_rows.push("s{row},s{row},n,5")
  }

  for _ in 0..50 {
    trips = with_stray_quotes(trip_rows, edit rng)
    runs = with_stray_quotes(run_rows, edit rng)
    trip_count: Int? = some(read_trips(trips, 0).trips.size) catch _ { none }
    run_count: Int? = some(read_empty_runs(runs, ["s0", "s1", "s2", "s3"]).applied.size) catch _ {
      none
    }

    expect trip_count is none or trip_count == 4
    expect run_count is none or run_count == 4
  }
}

// Ends each row with two notes. One may be a ditto mark, have several lines or be left off.
fn with_notes(rows: [Text], edit rng: random.Rng) -> Text {
  notes = [",", ",", ",", ",n", ",\"a, b\"", ",\"", ",\"", ",\"a\nb\"", ",\"a\n\n,,,,,,\"", ""]
  line_end = ["\n", "\r\n", "\n\n"][rng.below(3)]
  var text = ""
  for row in rows {
    text.add(row)
    for _ in 0..2 {
      text.add(if rng.below(2) == 0 { "," } else { notes[rng.below(notes.size)] })
    }

    text.add(line_end)
  }

  text
}

fn lines_under_header(text: Str) -> Int { text.lines().count(line => not line.is_blank()) - 1 }

test "whatever its notes, a file is refused or each of its lines is read as a row" (seed: u64) {
  var rng = random.new(seed)
  for _ in 0..50 {
    trips = with_notes(
      [trips_header.trim(), "a,X,6:00,Y,6:30", "b,X,6:00,Y,6:30", "c,X,6:00,Y,6:30"],
      edit rng,
    )

    trip_count: Int? = some(read_trips(trips, 0).trips.size) catch _ { none }
    expect trip_count is none or trip_count == lines_under_header(trips)

    runs = with_notes(["from,to,minutes", "X,Y,5", "Y,Y,5", "Y,Z,5"], edit rng)
    found: EmptyRuns? = some(read_empty_runs(runs, ["X", "Y"])) catch _ { none }
    if found is some(EmptyRuns { applied, ignored }) {
      expect applied.size + ignored.count == lines_under_header(runs)
    }
  }
}

// Quotes every cell, and puts `extra` at the end of one. A blank line follows each row.
fn with_extra(rows: [Str], row: Int, column: Int, extra: Str) -> Text {
  var sheet: List<List<Text>> = rows.map(line => line.split(',').map(cell => "{cell}"))
  sheet[row][column].add(extra)
  sheet.map(cells => "\"{cells.join("\",\"")}\"\n\n").join("")
}

test "a line break in any cell is refused, with the line where its row starts" {
  trips = ["trip,from,departs,to,arrives,note,", "a,X,6:00,Y,6:30,,", "b,X,6:00,Y,6:30,n,n"]
  runs = ["from,to,minutes,note,", "X,Y,5,,", "Y,Z,5,n,n"]
  (row, extra) = (each(0..3), each("\n", "\r\n", "\r", "\nramp", "\n\n,,,,,,,"))
  expected = BadLine { line: 1 + 2 * row, problem: :line_break }
  for column in 0..7 {
    expect refusal(() => { _ = read_trips(with_extra(trips, row, column, extra), 0) }) == expected
  }

  for column in 0..5 {
    text = with_extra(runs, row, column, extra)
    expect refusal(() => { _ = read_empty_runs(text, ["X", "Y"]) }) == expected
  }
}

test "a note, and its heading, may have commas and quotes" {
  text = "from,to,minutes,\"note, if any\"\nX,Y,5,\"By Elm, Oak, Ash, or \"\"Yew\"\"\"\n"
  expect read_empty_runs(text, ["X", "Y"]).applied.get((0, 1)) == 5
}

test "damaged text is read or refused, and never panics" (position: u8, replacement: Text) {
  text = "{trips_header}a,X,6:00,Y,6:30\nb,\"Y\",23:59,X,24:30\n"
  at = Int(position) % text.size
  _ = read_trips("{text[..at]}{replacement}{text[at + 1..]}", 0) catch _ {}
}
