// Reads a timetable from its two CSV files.
import csv
import ./clock
import ./names {
  BadName, Numbering, appearance, are_distinct, caseless, has_no_ditto, looks_blank, names_stop,
}
import ./timetable { Depot, Minutes, Stop, Time, Timetable, Trip }

pub type Problem =
  | not_csv(csv.ErrorKind)
  | line_break
  | no_column(Text)
  | blank(Text)
  | not_a_time(Text)
  | not_minutes
  | takes_no_time
  | repeated_trip(Text)
  | lookalike(Text)
  | ditto(Text)
  | two_spellings(first: Text, second: Text)
  | repeated_run

pub data BadLine { line: Size, problem: Problem }

BadLine is Shown {
  fn text(self) -> LogLine {
    reason: LogLine = match @problem {
      :not_csv(kind) => "{kind.message()}"
      :line_break => "a cell can't have a line break: remove it, or any stray quote"
      :no_column(column) => "there's no column named {column}"
      :blank(column) => "{column} is blank"
      :not_a_time(column) => "{column} isn't a time such as 06:30 or 25:10"
      :not_minutes => "minutes isn't a whole number from 0 to 4294967295"
      :takes_no_time => "a trip has to arrive after it departs (write 00:10 at night as 24:10)"
      :repeated_trip(id) => "trip {id} is listed twice"
      :lookalike(column) =>
        "the name under {column} looks like an earlier one, but its characters differ"
      :ditto(column) => "under {column}, write the stop's name instead of a ditto mark"
      :two_spellings(first, second) =>
        "the stops {first} and {second} read alike but for their capitals"
      :repeated_run => "this pair of stops is listed twice"
    }

    "line {@line}: {reason}"
  }
}

// A file's cells, as the csv library's specification finds them. Row 0 is the header.
pub spec fn sheet_of(text: [u8]) -> List<List<List<u8>>> {
  opaque
  csv.table_of(csv.without_bom(text, true), ',')
}

// No cell of these rows has a line break, so none has swallowed a line of the file.
spec fn are_single_lines(rows: [List<List<u8>>]) -> Bool {
  every cells in rows {
    every cell in cells { not cell.has('\n') and not cell.has('\r') }
  }
}

// What a row has in the column with this name. Spaces around either one don't count.
pub spec fn value_at(text: [u8], row: Int, column: [u8]) -> [u8] {
  opaque
  header = sheet_of(text).first() else return []
  cells = sheet_of(text).get(row) else return []
  at = header.find_where(name => name.trim() == column) else return []
  (cells.get(at) else []).trim()
}

pub spec fn lists_trip(text: [u8], row: Int, stops: [Text], trip: Trip) -> Bool {
  trip.id == value_at(text, row, "trip")
    and names_stop(stops, trip.from, value_at(text, row, "from"))
    and names_stop(stops, trip.to, value_at(text, row, "to"))
    and clock.spells(value_at(text, row, "departs"), trip.departs)
    and clock.spells(value_at(text, row, "arrives"), trip.arrives)
}

spec fn uses_stop(trips: [Trip], stop: Int) -> Bool {
  any trip in trips { trip.from == stop or trip.to == stop }
}

// No two stops that trips use read alike once capitals are ignored.
spec fn spells_stops_one_way(trips: [Trip], stops: [Text]) -> Bool {
  every later in 0..stops.size {
    every earlier in 0..later {
      if uses_stop(trips, earlier) and uses_stop(trips, later) {
        caseless(stops[earlier]) != caseless(stops[later])
      }
    }
  }
}

// The trips are the file's rows, in order, and the stops are just those that they use and any
// depot. No two trips' names read alike, nor two stops'.
pub spec fn lists_trips(text: [u8], stops: [Text], trips: [Trip], depot: Depot?) -> Bool {
  sheet_of(text).size == 1 + trips.size
    and are_single_lines(sheet_of(text))
    and (every at, trip in trips { lists_trip(text, at + 1, stops, trip) })
    and (every stop in 0..stops.size { uses_stop(trips, stop) or depot?.stop == stop })
    and are_distinct(trips.map(trip => trip.id))
    and are_distinct(stops)
    and has_no_ditto(stops)
    and spells_stops_one_way(trips, stops)
}

// Returns a timetable that has no empty runs or depot yet.
pub fn read_trips(text: Str, recovery: Minutes) -> Timetable {
  claim if succeeds {
    lists_trips(text, result.stops, result.trips, none)
      and result.recovery == recovery
      and result.depot is none
  }

  var stops = Numbering(capitals: :ignored), ids = Numbering(capitals: :significant)
  var trips = List<Trip>()
  var rows = Rows.open(text, ["trip", "from", "departs", "to", "arrives"])
  while rows.next() {
    invariant rows.text == text and rows.number == trips.size
    invariant are_single_lines(sheet_of(text)[..rows.number + 1])
    invariant every at, trip in trips { lists_trip(text, at + 1, stops.names, trip) }
    invariant ids.names == trips.map(trip => trip.id)
    invariant stops.capitals is :ignored

    id = rows.cell("trip")
    number = ids.number(id) catch e { fail rows.name_refusal("trip", e) }
    if number < trips.size { fail rows.refusal(:repeated_trip(id)) }

    departs = rows.time_cell("departs")
    arrives = rows.time_cell("arrives")
    if arrives <= departs { fail rows.refusal(:takes_no_time) }

    from = rows.stop_cell("from", edit stops)
    to = rows.stop_cell("to", edit stops)

    trips.push(Trip { id, from, departs, to, arrives })
  }

  Timetable { stops: stops.names, trips, empty_runs: Map(), recovery }
}

pub type BadDepot = bad_name(BadName) | missing_runs(count: Size, from: Text, to: Text)

BadDepot is Shown {
  fn text(self) -> LogLine {
    match self {
      :bad_name(:blank) => "--depot is blank"
      :bad_name(:ditto) => "for --depot, write the stop's name instead of a ditto mark"
      :bad_name(:lookalike | :two_spellings(_, _)) =>
        "--depot looks like a stop in the trips file, but its characters differ"
      :missing_runs(count, from, to) => {
        runs: LogLine = if count == 1 { "1 empty run is" } else { "{count} empty runs are" }
        "{runs} missing to or from the depot, such as {from} to {to}"
      }
    }
  }
}

// Finds the depot among the stops, or adds it after them.
pub fn depot_stop(name: Str, edit stops: List<Text>) -> Stop {
  proved require are_distinct(stops)
  claim if succeeds {
    names_stop(stops, result, name.trim()) and are_distinct(stops)
  }

  claim if succeeds {
    stops == old stops or (stops == old stops + [name.trim()] and result == (old stops).size)
  }

  claim if succeeds and has_no_ditto(old stops) { has_no_ditto(stops) }

  var numbers = Numbering.of(stops)
  stop = numbers.number_stop(name.trim()) catch e { fail BadDepot.bad_name(e) }
  stops = numbers.names
  stop
}

// A bus can get from any depot to every trip, and back.
pub spec fn lists_depot_runs(table: Timetable) -> Bool {
  depot = table.depot else return true
  every trip in table.trips {
    (trip.from == depot.stop or table.empty_runs.has((depot.stop, trip.from)))
      and (trip.to == depot.stop or table.empty_runs.has((trip.to, depot.stop)))
  }
}

pub fn check_depot_runs(table: Timetable) {
  claim succeeds == lists_depot_runs(table)

  depot = table.depot else return
  var missing = Set<(Stop, Stop)>()
  for trip in table.trips {
    if table.pull_minutes(depot.stop, trip.from) is none { missing.add((depot.stop, trip.from)) }
    if table.pull_minutes(trip.to, depot.stop) is none { missing.add((trip.to, depot.stop)) }
  }

  (from, to) = missing.keys().first() else return
  fail BadDepot.missing_runs(missing.size, table.stops[from], table.stops[to])
}

pub spec fn lists_run(text: [u8], row: Int, stops: [Text], leg: (Stop, Stop)) -> Bool {
  names_stop(stops, leg.0, value_at(text, row, "from"))
    and names_stop(stops, leg.1, value_at(text, row, "to"))
}

pub spec fn has_minutes(text: [u8], row: Int, minutes: Minutes?) -> Bool {
  minutes is some(number) and value_at(text, row, "minutes").parse_digits(10) == number
}

// The runs are just those that the file lists between these stops, with the minutes that it gives.
pub spec fn lists_runs(text: [u8], stops: [Text], runs: Map<(Stop, Stop), Minutes>) -> Bool {
  are_single_lines(sheet_of(text))
    and (every leg, _ in runs {
      any row in 1..sheet_of(text).size { lists_run(text, row, stops, leg) }
    })
    and every row in 1..sheet_of(text).size {
      every leg: (Stop, Stop) {
        if lists_run(text, row, stops, leg) { has_minutes(text, row, runs.get(leg)) }
      }
    }
}

// Whether a reader would take `cell` for the name of a stop, though it isn't that stop's.
spec fn mimics_a_stop(cell: [u8], stops: [Text]) -> Bool {
  any name: Text {
    name == cell and any stop in stops { stop != name and appearance(stop) == appearance(name) }
  }
}

// The rows that were left out of a timetable, and the unused stops that they name. Those are in the
// order that the file first names them, with a row's `from` before its `to`.
pub data IgnoredRuns { count: Size, stops: List<Text> }

pub data EmptyRuns { applied: Map<(Stop, Stop), Minutes>, ignored: IgnoredRuns }

spec fn is_among(cell: [u8], names: [Text]) -> Bool {
  any name in names { name == cell }
}

spec fn stays_within(text: [u8], row: Int, stops: [Text]) -> Bool {
  is_among(value_at(text, row, "from"), stops) and is_among(value_at(text, row, "to"), stops)
}

// Each row that names anything but `stops` is counted once. Each such name is listed once, and
// nothing else is.
pub spec fn lists_ignored(text: [u8], stops: [Text], ignored: IgnoredRuns) -> Bool {
  end = sheet_of(text).size
  ignored.count == range_list(1, end).count(row => not stays_within(text, row, stops))
    and (every row in 1..end { stays_within(text, row, stops + ignored.stops) })
    and are_distinct(stops + ignored.stops)
    and has_no_ditto(ignored.stops)
    and every name in ignored.stops {
      any row in 1..end {
        name == value_at(text, row, "from") or name == value_at(text, row, "to")
      }
    }
}

// Ignores runs to or from a stop that isn't in `stops`, so one file can serve many timetables.
pub fn read_empty_runs(text: Str, stops: [Text]) -> EmptyRuns {
  proved require are_distinct(stops)
  claim if succeeds { lists_runs(text, stops, result.applied) }
  claim if succeeds { lists_ignored(text, stops, result.ignored) }

  // So no row is left out that a reader would take for a run between these stops.
  claim if succeeds {
    every row in 1..sheet_of(text).size {
      not mimics_a_stop(value_at(text, row, "from"), stops)
        and not mimics_a_stop(value_at(text, row, "to"), stops)
    }
  }

  var numbers = Numbering.of(stops), runs = Map<(Stop, Stop), Minutes>(), ignored_count = 0
  var rows = Rows.open(text, ["from", "to", "minutes"])
  spec var legs = List<(Stop, Stop)>()
  while rows.next() {
    invariant rows.text == text
    invariant are_single_lines(sheet_of(text)[..rows.number + 1])
    invariant stops.is_prefix_of(numbers.names)
    invariant legs.size == rows.number
    invariant every leg, _ in runs { legs.has(leg) }
    invariant ignored_count
      == range_list(1, rows.number + 1).count(row => not stays_within(text, row, stops))
    invariant every stop in stops.size..numbers.names.size {
      has_no_ditto([numbers.names[stop]]) and any leg in legs { leg.0 == stop or leg.1 == stop }
    }

    invariant every at, leg in legs {
      lists_run(text, at + 1, numbers.names, leg) and has_minutes(text, at + 1, runs.get(leg))
    }

    from = rows.stop_cell("from", edit numbers)
    to = rows.stop_cell("to", edit numbers)
    if runs.has((from, to)) { fail rows.refusal(:repeated_run) }
    runs[(from, to)] = parse_minutes(rows.cell("minutes")) else fail rows.refusal(:not_minutes)
    if from >= stops.size or to >= stops.size { ignored_count += 1 }
    spec legs = legs + [(from, to)]
  }

  runs.retain((leg, _) => leg.0 < stops.size and leg.1 < stops.size)
  ignored = IgnoredRuns { count: ignored_count, stops: numbers.names[stops.size..] }
  EmptyRuns { applied: runs, ignored }
}

fn parse_minutes(text: Str) -> Minutes? { Minutes.of(try text.parse_digits(10)) }

// A file that's read a row at a time. `number` is the current row of its sheet.
// It keeps the columns' names itself, as csv.named_reader refuses two whose names are just a space.
type Rows { reader: csv.Reader, names: List<Text>, text: ProofOnly<List<u8>>, number: Size }
  claim @reader.separator_byte() == ',' and not @reader.is_exact()
  claim @number < sheet_of(@text).size
  claim has_cells(@names, sheet_of(@text)[0].map(name => name.trim()))
  claim if not @reader.has_failed() {
    csv.table_of(@reader.remaining(), ',') == sheet_of(@text)[@number + 1..]
      and (@number == 0 or has_cells(@reader.row, sheet_of(@text)[@number]))
  }

spec fn has_cells(row: [Text], cells: [List<u8>]) -> Bool {
  row.size == cells.size and every at in 0..row.size { row[at] == cells[at] }
}

fn Rows.open(text: Str, columns: [Str]) -> Rows {
  require columns.size > 0
  claim if succeeds { result.text == text and result.number == 0 }
  claim if succeeds { are_single_lines(sheet_of(text)[..1]) }

  var reader = csv.reader(text, ',')
  _ = reader.next() catch e { fail not_csv(e) }
  if has_line_break(reader.row) { fail BadLine { line: reader.line, problem: :line_break } }

  names: List<Text> = reader.row.map(name => name.trim())
  named = names.filter(name => not name.is_empty())
  if Set.of(named).size < named.size {
    fail BadLine { line: reader.line, problem: :not_csv(:duplicate_column) }
  }

  for column in columns {
    if not names.has(column) {
      fail BadLine { line: reader.line, problem: :no_column(column) }
    }
  }

  prove names.has(columns[0])
  reader.max_cells = names.size
  Rows { reader, names, text: proof_only(text.bytes), number: 0 }
}

// Returns false if there are no more rows.
fn Rows.next(edit self) -> Bool {
  claim @text == old @text
  claim if succeeds {
    @number == old @number + Int(result) and not @reader.has_failed()
  }

  claim if succeeds and result { are_single_lines([sheet_of(@text)[@number]]) }
  claim if succeeds and not result { sheet_of(@text).size == @number + 1 }

  has_row = @reader.next() catch e { fail not_csv(e) }
  if has_row {
    @number += 1
    if has_line_break(@reader.row) { fail @refusal(:line_break) }
    if @reader.row.size != @names.size { fail @refusal(:not_csv(:wrong_cell_count)) }
  }

  has_row
}

// CSV makes one cell of all that's between two stray quotes, such as ditto marks, so rows would be
// lost. Nothing can always tell that from a long note.
fn has_line_break(cells: [Text]) -> Bool { cells.any(cell => cell.has('\n') or cell.has('\r')) }

fn not_csv(error: csv.ParseError) -> BadLine {
  // The only limit on a row's cells is the header's width.
  kind: csv.ErrorKind = if error.kind is :too_many_cells { :wrong_cell_count } else { error.kind }
  BadLine { line: error.line, problem: :not_csv(kind) }
}

fn Rows.refusal(self, take problem: Problem) -> BadLine { BadLine { line: @reader.line, problem } }

fn Rows.name_refusal(self, column: Str, take reason: BadName) -> BadLine {
  @refusal(match reason {
    :blank => :blank(column)
    :ditto => :ditto(column)
    :lookalike => :lookalike(column)
    :two_spellings(first, second) => :two_spellings(first, second)
  })
}

fn Rows.value(self, column: Str) -> Str {
  proved require @number > 0 and not @reader.has_failed()
  claim result == value_at(@text, @number, column)

  at = @names.find(column) else panic("Rows.open has checked the columns")
  @reader.row[at].trim()
}

// The value in this column, which can't be blank.
fn Rows.cell(self, column: Str) -> Text {
  proved require @number > 0 and not @reader.has_failed()
  claim if succeeds { result == value_at(@text, @number, column) }

  text = @value(column)
  if looks_blank(text) { fail @refusal(:blank(column)) }
  text
}

fn Rows.stop_cell(self, column: Str, edit stops: Numbering) -> Stop {
  proved require @number > 0 and not @reader.has_failed()

  stops.number_stop(@value(column)) catch e { fail @name_refusal(column, e) }
}

fn Rows.time_cell(self, column: Str) -> Time {
  proved require @number > 0 and not @reader.has_failed()
  claim if succeeds { clock.spells(value_at(@text, @number, column), result) }

  clock.parse(@cell(column)) else fail @refusal(:not_a_time(column))
}
