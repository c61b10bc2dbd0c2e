import random
import ./helpers { named, runs_refusal, trips_header, trips_refusal }
import ./runs_file { read_empty_runs }
import ./trips_file { read_trips }

test "a file needs its header, but no rows" {
  expect read_trips(trips_header, 0).trips.is_empty()
  expect read_trips("", 0) fails BadLine { line: 1, problem: :no_column("trip") }
  expect read_empty_runs("from,to\n", []) fails BadLine { line: 1, problem: :no_column("minutes") }
}

// Adds a few columns, which may have no name or repeat one, and gives them all a new order.
fn with_other_columns(columns: [(Text, Text)], edit rng: random.Rng) -> List<(Text, Text)> {
  var all = copy columns
  for _ in 0..rng.below(5) {
    names: List<Text> = ["", "", "", "a note", "anote", columns[rng.below(columns.size)].0]
    all.push((names[rng.below(names.size)], "other"))
  }

  rng.shuffle(edit all)
  all
}

// A file with one row of values, in which any cell may have spaces around it, and quotes.
fn padded_file(columns: [(Text, Text)], edit rng: random.Rng) -> Text {
  spaces = ["", " ", " ", " \t "]
  [columns.map(column => column.0), columns.map(column => column.1)]
    .map(cells => {
      cells
        .map(cell => {
          quote = ["", "\""][rng.below(2)]
          "{quote}{spaces[rng.below(4)]}{cell}{spaces[rng.below(4)]}{quote}"
        })
        .join(",")
    })
    .join("\n")
}

fn repeats_a_name(columns: [(Text, Text)]) -> Bool {
  columns.any(((name, _)) => name != "" and columns.count(other => other.0 == name) > 1)
}

const repeated_column = BadLine { line: 1, problem: :not_csv(:duplicate_column) }

test "however a trips file is padded, it's read unless it repeats a column" (seed: u64) {
  var rng = random.new(seed)
  columns = with_other_columns(
    [("trip", "a"), ("from", "X"), ("departs", "6:00"), ("to", "Y"), ("arrives", "6:30")],
    edit rng,
  )

  text = padded_file(columns, edit rng)
  if repeats_a_name(columns) {
    expect trips_refusal(text) == repeated_column
  } else {
    table = read_trips(text, 0)
    expect table.trips.map(trip => named(trip, table.stops)) == [("a", "X", 360, "Y", 390)]
  }
}

test "however a runs file is padded, it's read unless it repeats a column" (seed: u64) {
  var rng = random.new(seed)
  columns = with_other_columns([("from", "X"), ("to", "Y"), ("minutes", "5")], edit rng)
  text = padded_file(columns, edit rng)
  if repeats_a_name(columns) {
    expect runs_refusal(text, ["X", "Y"]) == repeated_column
  } else {
    expect read_empty_runs(text, ["X", "Y"]).applied.get((0, 1)) == 5
  }
}

test "two ditto marks don't make a trip vanish" {
  text = "{trips_header}a,X,6:00,Y,6:30\nb,\",6:10,Y,6:40\nc,\",6:20,Y,6:50\n"
  expect read_trips(text, 0) fails BadLine { line: 3, problem: :line_break }
}

test "a stray quote in the header doesn't make a trip vanish" {
  text = "trip,from,departs,to,arrives,\"note\na,X\",6:00,Y,6:30,\n"
  expect read_trips(text, 0) fails BadLine { line: 1, problem: :line_break }
}

test "a stray quote is refused if it swallows a line break at the end of a column's name" {
  text = "from,to,\"minutes\n\",Y,5\n"
  expect read_empty_runs(text, []) fails BadLine { line: 1, problem: :line_break }
}

fn split_cells(rows: [Str]) -> List<List<Text>> {
  rows.map(row => row.split(',').map(cell => "{cell}"))
}

// A file whose quotes may mislead. Either each row ends with two notes, which may be ditto marks,
// have several lines or be left off, or a few cells have a stray quote.
fn with_odd_quotes(rows: [Str], edit rng: random.Rng) -> Text {
  var sheet = split_cells(rows)
  if rng.below(2) == 0 {
    notes = ["", "", "", "n", "\"a, b\"", "\"", "\"", "\"a\nb\"", "\"a\n\n,,,,,,\""]
    for edit cells in sheet {
      for _ in 0..2 {
        if rng.below(20) == 0 { continue }
        cells.push(if rng.below(2) == 0 { "" } else { notes[rng.below(notes.size)] })
      }
    }
  } else {
    for _ in 0..2 + rng.below(3) {
      edit cells = sheet[rng.below(sheet.size)]
      edit cell = cells[rng.below(cells.size)]
      if cell.has('"') { continue }  // More quotes could make a proper cell of it.
      strays: List<Text> = ["\"{cell}", "{cell}\"", "\""]
      cell = strays[rng.below(3)]
    }
  }

  line_end = ["\n", "\r\n", "\n\n"][rng.below(3)]
  sheet.map(cells => cells.join(",")).join(line_end) + ["", line_end][rng.below(2)]
}

fn lines_under_header(text: Str) -> Int { text.lines().count(line => not line.is_blank()) - 1 }

test "whatever its quotes, a file is refused or each of its lines is read as a row" (seed: u64) {
  var rng = random.new(seed)
  trip_rows = [
    "route,trip,from,departs,via,to,arrives,note",
    "r,a,X,6:00,n,Y,6:30,n",
    "r,b,X,6:00,n,Y,6:30,n",
    "r,c,X,6:00,n,Y,6:30,n",
    "r,d,X,6:00,n,Y,6:30,n",
  ]

  // The last run is ignored, since no trip uses Z.
  run_rows = ["from,to,via,minutes", "X,X,n,5", "X,Y,n,5", "Y,Y,n,5", "Y,Z,n,5"]
  for _ in 0..150 {
    trips = with_odd_quotes(trip_rows, edit rng)
    if trips_refusal(trips) is none {
      expect read_trips(trips, 0).trips.size == 4 and lines_under_header(trips) == 4
    }

    runs = with_odd_quotes(run_rows, edit rng)
    if runs_refusal(runs, ["X", "Y"]) is none {
      found = read_empty_runs(runs, ["X", "Y"])
      expect found.applied.size == 3 and found.ignored.count == 1 and lines_under_header(runs) == 4
    }
  }
}

// Quotes every cell, and puts `extra` at the end of one. A blank line follows each row.
fn with_extra(rows: [Str], row: Int, column: Int, extra: Str) -> Text {
  var sheet = split_cells(rows)
  sheet[row][column].add(extra)
  sheet.map(cells => "\"{cells.join("\",\"")}\"\n\n").join("")
}

test "a line break in any cell is refused, with the line where its row starts" {
  trips = ["trip,from,departs,to,arrives,note,", "a,X,6:00,Y,6:30,,", "b,X,6:00,Y,6:30,n,n"]
  runs = ["from,to,minutes,note,", "X,Y,5,,", "Y,Z,5,n,n"]
  (row, extra) = (each(0..3), each("\n", "\r\n", "\r", "\nramp", "\n\n,,,,,,,"))
  expected = BadLine { line: 1 + 2 * row, problem: :line_break }
  for column in 0..7 {
    expect trips_refusal(with_extra(trips, row, column, extra)) == expected
  }

  for column in 0..5 {
    text = with_extra(runs, row, column, extra)
    expect runs_refusal(text, ["X", "Y"]) == expected
  }
}

test "a note, and its heading, may have commas and quotes" {
  text = "from,to,minutes,\"note, if any\"\nX,Y,5,\"By Elm, Oak, Ash, or \"\"Yew\"\"\"\n"
  expect read_empty_runs(text, ["X", "Y"]).applied.get((0, 1)) == 5
}
