import random
import ./helpers { named, runs_refusal, trips_header, trips_refusal }
import ./runs_file { EmptyRuns, read_empty_runs }
import ./trips_file { read_trips }

test "a file needs its header, but no rows" {
  expect read_trips(trips_header, 0).trips.is_empty()
  expect read_trips("", 0) fails BadLine { line: 1, problem: :no_column("trip") }
  expect read_empty_runs("from,to\n", []) fails BadLine { line: 1, problem: :no_column("minutes") }
}

// Adds a few columns, which may have no name or repeat one, and gives them all a new order.
fn with_other_columns(columns: [(Text, Text)], edit rng: random.Rng) -> List<(Text, Text)> {
  var all = copy columns
  for _ in 0..rng.below(5) {
    names: List<Text> = ["", "", "", "a note", "anote", columns[rng.below(columns.size)].0]
    all.push((names[rng.below(names.size)], "other"))
  }

  rng.shuffle(edit all)
  all
}

// A file with one row of values, in which any cell may have spaces around it, and quotes.
fn padded_file(columns: [(Text, Text)], edit rng: random.Rng) -> Text {
  spaces = ["", " ", " ", " \t "]
  [columns.map(column => column.0), columns.map(column => column.1)]
    .map(cells => {
      cells
        .map(cell => {
          quote = ["", "\""][rng.below(2)]
          "{quote}{spaces[rng.below(4)]}{cell}{spaces[rng.below(4)]}{quote}"
        })
        .join(",")
    })
    .join("\n")
}

fn repeats_a_name(columns: [(Text, Text)]) -> Bool {
  columns.any(((name, _)) => name != "" and columns.count(other => other.0 == name) > 1)
}

const repeated_column = BadLine { line: 1, problem: :not_csv(:duplicate_column) }

test "however a trips file is padded, it's read unless it repeats a column" (seed: u64) {
  var rng = random.new(seed)
  columns = with_other_columns(
    [("trip", "a"), ("from", "X"), ("departs", "6:00"), ("to", "Y"), ("arrives", "6:30")],
    edit rng,
  )

  text = padded_file(columns, edit rng)
  if repeats_a_name(columns) {
    expect trips_refusal(text) == repeated_column
  } else {
    table = read_trips(text, 0)
    expect table.trips.map(trip => named(trip, table.stops)) == [("a", "X", 360, "Y", 390)]
  }
}

test "however a runs file is padded, it's read unless it repeats a column" (seed: u64) {
  var rng = random.new(seed)
  columns = with_other_columns([("from", "X"), ("to", "Y"), ("minutes", "5")], edit rng)
  text = padded_file(columns, edit rng)
  if repeats_a_name(columns) {
    expect runs_refusal(text, ["X", "Y"]) == repeated_column
  } else {
    expect read_empty_runs(text, ["X", "Y"]).applied.get((0, 1)) == 5
  }
}

test "two ditto marks don't make a trip vanish" {
  text = "{trips_header}a,X,6:00,Y,6:30\nb,\",6:10,Y,6:40\nc,\",6:20,Y,6:50\n"
  expect read_trips(text, 0) fails BadLine { line: 3, problem: :line_break }
}

test "a stray quote in the header doesn't make a trip vanish" {
  text = "trip,from,departs,to,arrives,\"note\na,X\",6:00,Y,6:30,\n"
  expect read_trips(text, 0) fails BadLine { line: 1, problem: :line_break }
}

test "a stray quote is refused if it swallows a line break at the end of a column's name" {
  text = "from,to,\"minutes\n\",Y,5\n"
  expect read_empty_runs(text, []) fails BadLine { line: 1, problem: :line_break }
}

// A file in which a few cells have a stray quote before them, after them or in their place.
fn with_stray_quotes(rows: [Text], edit rng: random.Rng) -> Text {
  var sheet: List<List<Text>> = rows.map(row => row.split(',').map(cell => "{cell}"))
  for _ in 0..2 + rng.below(3) {
    edit cells = sheet[rng.below(sheet.size)]
    edit cell = cells[rng.below(cells.size)]
    if cell.has('"') { continue }  // More quotes could make a proper cell of it.
    cell = match rng.below(3) {
      0 => "\"{cell}"
      1 => "{cell}\""
      else => "\""
    }
  }

  line_end = ["\n", "\r\n", "\n\n"][rng.below(3)]
  sheet.map(cells => cells.join(",")).join(line_end)
}

test "wherever quotes go astray, a file is refused or all of its rows are read" (seed: u64) {
  var rng = random.new(seed)
  var trip_rows: List<Text> = ["route,trip,from,departs,via,to,arrives,note"]
  var run_rows: List<Text> = ["from,to,note,minutes"]
  for row in 0..4 {
    trip_rows.push("r,t{row},X,6:00,n,Y,6:30,n")
    run_rows.push("s{row},s{row},n,5")
  }

  for _ in 0..50 {
    trips = with_stray_quotes(trip_rows, edit rng)
    runs = with_stray_quotes(run_rows, edit rng)
    trip_count: Int? = some(read_trips(trips, 0).trips.size) catch _ { none }
    run_count: Int? = some(read_empty_runs(runs, ["s0", "s1", "s2", "s3"]).applied.size) catch _ {
      none
    }

    expect trip_count is none or trip_count == 4
    expect run_count is none or run_count == 4
  }
}

// Ends each row with two notes. One may be a ditto mark, have several lines or be left off.
fn with_notes(rows: [Text], edit rng: random.Rng) -> Text {
  notes = [",", ",", ",", ",n", ",\"a, b\"", ",\"", ",\"", ",\"a\nb\"", ",\"a\n\n,,,,,,\"", ""]
  line_end = ["\n", "\r\n", "\n\n"][rng.below(3)]
  var text = ""
  for row in rows {
    text.add(row)
    for _ in 0..2 {
      text.add(if rng.below(2) == 0 { "," } else { notes[rng.below(notes.size)] })
    }

    text.add(line_end)
  }

  text
}

fn lines_under_header(text: Str) -> Int { text.lines().count(line => not line.is_blank()) - 1 }

test "whatever its notes, a file is refused or each of its lines is read as a row" (seed: u64) {
  var rng = random.new(seed)
  for _ in 0..50 {
    trips = with_notes(
      [trips_header.trim(), "a,X,6:00,Y,6:30", "b,X,6:00,Y,6:30", "c,X,6:00,Y,6:30"],
      edit rng,
    )

    trip_count: Int? = some(read_trips(trips, 0).trips.size) catch _ { none }
    expect trip_count is none or trip_count == lines_under_header(trips)

    runs = with_notes(["from,to,minutes", "X,Y,5", "Y,Y,5", "Y,Z,5"], edit rng)
    found: EmptyRuns? = some(read_empty_runs(runs, ["X", "Y"])) catch _ { none }
    if found is some(EmptyRuns { applied, ignored }) {
      expect applied.size + ignored.count == lines_under_header(runs)
    }
  }
}

// Quotes every cell, and puts `extra` at the end of one. A blank line follows each row.
fn with_extra(rows: [Str], row: Int, column: Int, extra: Str) -> Text {
  var sheet: List<List<Text>> = rows.map(line => line.split(',').map(cell => "{cell}"))
  sheet[row][column].add(extra)
  sheet.map(cells => "\"{cells.join("\",\"")}\"\n\n").join("")
}

test "a line break in any cell is refused, with the line where its row starts" {
  trips = ["trip,from,departs,to,arrives,note,", "a,X,6:00,Y,6:30,,", "b,X,6:00,Y,6:30,n,n"]
  runs = ["from,to,minutes,note,", "X,Y,5,,", "Y,Z,5,n,n"]
  (row, extra) = (each(0..3), each("\n", "\r\n", "\r", "\nramp", "\n\n,,,,,,,"))
  expected = BadLine { line: 1 + 2 * row, problem: :line_break }
  for column in 0..7 {
    expect trips_refusal(with_extra(trips, row, column, extra)) == expected
  }

  for column in 0..5 {
    text = with_extra(runs, row, column, extra)
    expect runs_refusal(text, ["X", "Y"]) == expected
  }
}

test "a note, and its heading, may have commas and quotes" {
  text = "from,to,minutes,\"note, if any\"\nX,Y,5,\"By Elm, Oak, Ash, or \"\"Yew\"\"\"\n"
  expect read_empty_runs(text, ["X", "Y"]).applied.get((0, 1)) == 5
}
