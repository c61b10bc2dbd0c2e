// Reads the file of empty runs.
import ../names { Numbering, appearance, are_distinct, has_no_ditto, names_stop }
import ../timetable { Minutes, Stop }
import ./rows { Rows, are_single_lines, sheet_of, value_at }

pub spec fn lists_run(text: [u8], row: Int, stops: [Text], leg: (Stop, Stop)) -> Bool {
  names_stop(stops, leg.0, value_at(text, row, "from"))
    and names_stop(stops, leg.1, value_at(text, row, "to"))
}

pub spec fn has_minutes(text: [u8], row: Int, minutes: Minutes?) -> Bool {
  minutes is some(number) and value_at(text, row, "minutes").parse_digits(10) == number
}

// The runs are just those that the file lists between these stops, with the minutes that it gives.
pub spec fn lists_runs(text: [u8], stops: [Text], runs: Map<(Stop, Stop), Minutes>) -> Bool {
  are_single_lines(sheet_of(text))
    and (every leg, _ in runs {
      any row in 1..sheet_of(text).size { lists_run(text, row, stops, leg) }
    })
    and every row in 1..sheet_of(text).size {
      every leg: (Stop, Stop) {
        if lists_run(text, row, stops, leg) { has_minutes(text, row, runs.get(leg)) }
      }
    }
}

// Whether a reader would take `cell` for the name of a stop, though it isn't that stop's.
spec fn mimics_a_stop(cell: [u8], stops: [Text]) -> Bool {
  any name: Text {
    name == cell and any stop in stops { stop != name and appearance(stop) == appearance(name) }
  }
}

// The rows that were left out of a timetable, and the unused stops that they name. Those are in the
// order that the file first names them, with a row's `from` before its `to`.
pub data IgnoredRuns { count: Size, stops: List<Text> }

pub data EmptyRuns { applied: Map<(Stop, Stop), Minutes>, ignored: IgnoredRuns }

spec fn is_among(cell: [u8], names: [Text]) -> Bool {
  any name in names { name == cell }
}

spec fn stays_within(text: [u8], row: Int, stops: [Text]) -> Bool {
  is_among(value_at(text, row, "from"), stops) and is_among(value_at(text, row, "to"), stops)
}

// Each row that names anything but `stops` is counted once. Each such name is listed once, and
// nothing else is.
pub spec fn lists_ignored(text: [u8], stops: [Text], ignored: IgnoredRuns) -> Bool {
  end = sheet_of(text).size
  ignored.count == range_list(1, end).count(row => not stays_within(text, row, stops))
    and (every row in 1..end { stays_within(text, row, stops + ignored.stops) })
    and are_distinct(stops + ignored.stops)
    and has_no_ditto(ignored.stops)
    and every name in ignored.stops {
      any row in 1..end {
        name == value_at(text, row, "from") or name == value_at(text, row, "to")
      }
    }
}

// Ignores runs to or from a stop that isn't in `stops`, so one file can serve many timetables.
pub fn read_empty_runs(text: Str, stops: [Text]) -> EmptyRuns {
  proved require are_distinct(stops)
  claim if succeeds { lists_runs(text, stops, result.applied) }
  claim if succeeds { lists_ignored(text, stops, result.ignored) }

  // So no row is left out that a reader would take for a run between these stops.
  claim if succeeds {
    every row in 1..sheet_of(text).size {
      not mimics_a_stop(value_at(text, row, "from"), stops)
        and not mimics_a_stop(value_at(text, row, "to"), stops)
    }
  }

  var numbers = Numbering.of(stops), runs = Map<(Stop, Stop), Minutes>(), ignored_count = 0
  var rows = Rows.open(text, ["from", "to", "minutes"])
  spec var legs = List<(Stop, Stop)>()
  while rows.next() {
    invariant rows.text == text
    invariant are_single_lines(sheet_of(text)[..rows.number + 1])
    invariant stops.is_prefix_of(numbers.names)
    invariant legs.size == rows.number
    invariant every leg, _ in runs { legs.has(leg) }
    invariant ignored_count
      == range_list(1, rows.number + 1).count(row => not stays_within(text, row, stops))
    invariant every stop in stops.size..numbers.names.size {
      has_no_ditto([numbers.names[stop]]) and any leg in legs { leg.0 == stop or leg.1 == stop }
    }

    invariant every at, leg in legs {
      lists_run(text, at + 1, numbers.names, leg) and has_minutes(text, at + 1, runs.get(leg))
    }

    from = rows.stop_cell("from", edit numbers)
    to = rows.stop_cell("to", edit numbers)
    if runs.has((from, to)) { fail rows.refusal(:repeated_run) }
    runs[(from, to)] = parse_minutes(rows.cell("minutes")) else fail rows.refusal(:not_minutes)
    if from >= stops.size or to >= stops.size { ignored_count += 1 }
    spec legs = legs + [(from, to)]
  }

  runs.retain((leg, _) => leg.0 < stops.size and leg.1 < stops.size)
  ignored = IgnoredRuns { count: ignored_count, stops: numbers.names[stops.size..] }
  EmptyRuns { applied: runs, ignored }
}

fn parse_minutes(text: Str) -> Minutes? { Minutes.of(try text.parse_digits(10)) }
