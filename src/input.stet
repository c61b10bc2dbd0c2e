// Reads a timetable from its two CSV files.
import csv
import ./clock
import ./timetable { Minutes, Stop, Timetable, Trip }

pub type Problem =
  | not_csv(csv.ErrorKind)
  | no_column(Text)
  | blank(Text)
  | not_a_time(Text)
  | not_minutes
  | takes_no_time
  | repeated_trip(Text)
  | repeated_run

pub data BadLine { line: Size, problem: Problem }

BadLine is Shown {
  fn text(self) -> LogLine {
    reason: LogLine = match @problem {
      :not_csv(kind) => "{kind.message()}"
      :no_column(column) => "there's no column named {column}"
      :blank(column) => "{column} is blank"
      :not_a_time(column) => "{column} isn't a time such as 06:30 or 25:10"
      :not_minutes => "minutes isn't a whole number from 0 to 4294967295"
      :takes_no_time => "a trip has to arrive after it departs (write 00:10 at night as 24:10)"
      :repeated_trip(id) => "trip {id} is listed twice"
      :repeated_run => "this pair of stops is listed twice"
    }

    "line {@line}: {reason}"
  }
}

// Returns a timetable that has no empty runs yet.
pub fn read_trips(text: Str, recovery: Minutes) -> Timetable {
  var stops = Map<Text, Stop>(), ids = Set<Text>(), trips = List<Trip>()
  each_row(text, ["trip", "from", "departs", "to", "arrives"], row => {
    id = cell(row, "trip")
    if ids.has(id) { fail BadLine { line: row.line, problem: :repeated_trip(id) } }
    ids.add(id)

    departs = time_cell(row, "departs")
    arrives = time_cell(row, "arrives")
    if arrives <= departs { fail BadLine { line: row.line, problem: :takes_no_time } }

    from = number_stop(edit stops, cell(row, "from"))
    to = number_stop(edit stops, cell(row, "to"))
    trips.push(Trip { id, from, departs, to, arrives })
  })

  Timetable { stops: stops.keys(), trips, empty_runs: Map(), recovery }
}

// Leaves out runs to or from a stop that isn't in `stops`, so one file can serve many timetables.
pub fn read_empty_runs(text: Str, stops: [Text]) -> Map<(Stop, Stop), Minutes> {
  var numbers = Map<Text, Stop>(), runs = Map<(Stop, Stop), Minutes>()
  for name in stops { _ = number_stop(edit numbers, name) }

  each_row(text, ["from", "to", "minutes"], row => {
    from = number_stop(edit numbers, cell(row, "from"))
    to = number_stop(edit numbers, cell(row, "to"))
    if runs.has((from, to)) { fail BadLine { line: row.line, problem: :repeated_run } }
    runs[(from, to)] = parse_minutes(cell(row, "minutes"))
      else fail BadLine { line: row.line, problem: :not_minutes }
  })

  runs.retain((leg, _) => leg.0 < stops.size and leg.1 < stops.size)
  runs
}

fn number_stop(edit numbers: Map<Text, Stop>, name: Str) -> Stop {
  unused = numbers.size
  numbers.get_or_insert(name, unused)
}

fn parse_minutes(text: Str) -> Minutes? { Minutes.of(try text.parse_digits(10)) }

fn each_row(text: Str, columns: [Str], visit: fn(csv.Reader) fails BadLine) {
  var rows = csv.named_reader(text, ',') catch e { fail not_csv(e) }
  for column in columns {
    if not rows.names.has(column) {
      fail BadLine { line: rows.line, problem: :no_column(column) }
    }
  }

  while (rows.next() catch e { fail not_csv(e) }) { visit(rows) }
}

fn not_csv(error: csv.ParseError) -> BadLine {
  BadLine { line: error.line, problem: :not_csv(error.kind) }
}

fn cell(row: csv.Reader, column: Str) -> Text {
  text = (row.get(column) else panic("each_row has checked the columns")).trim()
  if text.is_empty() { fail BadLine { line: row.line, problem: :blank(column) } }
  text
}

fn time_cell(row: csv.Reader, column: Str) -> Minutes {
  clock.parse(cell(row, column)) else fail BadLine { line: row.line, problem: :not_a_time(column) }
}
