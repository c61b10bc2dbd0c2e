// What the command says when it can't use its files or options.
import server/scenarios { CommandResult, run_command }
import ../main { run_on, with_files }
import ./fixtures {
  both_ways, example_runs, example_trips, no_runs, out_and_back, trips_header, yard_runs,
}

with scenarios

fn refusal(message: Str) -> CommandResult {
  CommandResult { exit_code: 2, stderr: "fewer-buses: {message}\n" }
}

fn refusal_at(file: Str, line: Int, reason: Str) -> CommandResult {
  refusal("{file}: line {line}: {reason}")
}

const line_break = "a cell can't have a line break: remove it, or any stray quote"
const lookalike = "the name under from looks like an earlier one, but its characters differ"
const ditto = "write the stop's name instead of a ditto mark"

// Files

test "a file that's missing, or in the other's place, is refused" {
  with_files([("trips", example_trips), ("runs", example_runs)], () => {
    expect run_command("trips gone --recovery 5") == refusal("\"gone\": no such file or folder")
    expect run_command("runs trips --recovery 5")
      == refusal_at("runs", 1, "there's no column named trip")
  })
}

test "spaces don't set two columns' names apart" {
  trips = "trip,from,departs,to,arrives, from\na,Market,06:00,Harbor,06:30,Zoo\n"
  expect run_on(trips, both_ways) == refusal_at("trips", 1, "two columns have the same name")
}

test "each mistake in a trip is explained" {
  (row, reason) = each(
    ("a,X,7:00,Y,7:30", "trip a is listed twice"),
    ("b,X,7:00, ,7:30", "\"to\" is blank"),
    ("b,Y\u{200e},7:00,X,7:30", lookalike),
    ("b,\",7:00,Y,7:30\nc,\",8:00,Y,8:30", line_break),
    ("b,X,7am,Y,7:30", "\"departs\" isn't a time such as 06:30 or 25:10"),
    ("b,X,23:50,Y,0:10", "a trip has to arrive after it departs (write 00:10 at night as 24:10)"),
  )

  expect run_on("{trips_header}a,X,6:00,Y,6:30\n{row}\n", example_runs)
    == refusal_at("trips", 3, reason)
}

test "an empty run's minutes have to be a number" {
  expect run_on(example_trips, "{no_runs}Market,Harbor,10\nHarbor,Market,soon\n")
    == refusal_at("runs", 3, "minutes isn't a whole number from 0 to 4294967295")
}

// Line breaks

test "ditto marks beside a note of two lines don't lose a trip" {
  trips = """
    trip,from,departs,to,arrives,days,note
    a,Market,06:00,Harbor,06:30,Mon-Fri,
    b,Market,06:10,Harbor,06:40,",
    c,Market,06:20,Harbor,06:50,","low floor
    ramp"

    """

  expect run_on(trips, no_runs) == refusal_at("trips", 3, line_break)
}

test "ditto marks around a short row don't lose a turning time" {
  runs = "from,to,minutes,note\nMarket,Harbor,15,\"\nHarbor,Harbor,20\nHarbor,Market,15,\"\n"
  expect run_on(out_and_back, runs) == refusal_at("runs", 2, line_break)
}

test "a note of two lines is refused for its line break, whatever its commas" {
  note = each("low floor\nramp", "Calls at\nMill, Church, School, Park, Station, Pier")
  trips = "trip,from,departs,to,arrives,note\na,Market,06:00,Harbor,06:30,\"{note}\"\n"
  expect run_on(trips, no_runs) == refusal_at("trips", 2, line_break)
}

// Stops' names

test "a turning time isn't dropped because its stop has a hidden mark" {
  expect run_on(example_trips, "{no_runs}Harbor\u{200e},Harbor\u{200e},20\n")
    == refusal_at("runs", 2, lookalike)
}

test "ditto marks that a spreadsheet saved don't become a stop" {
  trips = "{trips_header}a,Market,06:00,Harbor,06:30\n"
    + "b,Market,06:10,\"\"\"\",06:40\nc,Airport,06:50,Zoo,07:20\nd,\"\"\"\",07:00,Zoo,07:30\n"

  expect run_on(trips, no_runs) == refusal_at("trips", 3, "under to, {ditto}")
}

test "a ditto mark in the empty runs doesn't become a stop" {
  expect run_on(out_and_back, "{no_runs}Harbor,Market,15\n \u{201d} ,Harbor,20\n")
    == refusal_at("runs", 3, "under from, {ditto}")
}

test "Harbor and harbor aren't planned as two places" {
  trips = """
    trip,from,departs,to,arrives
    a,Market,06:00,harbor,06:30
    b,harbor,06:45,Market,07:15
    c,Market,09:00,Harbor,09:30

    """

  expect run_on(trips, "{no_runs}Harbor,Harbor,20\n")
    == refusal_at("trips", 4, "the stops harbor and Harbor read alike but for their capitals")
}

test "\u{c9}glise and \u{e9}glise aren't planned as two places" {
  trips = "{trips_header}a,\u{c9}glise,06:00,\u{e9}glise,06:30\n"
  reason = "the stops \"\u{c9}glise\" and \"\u{e9}glise\" read alike but for their capitals"
  expect run_on(trips, no_runs) == refusal_at("trips", 2, reason)
}

// The depot

test "the depot's name is refused where a stop's would be" {
  (name, message) = each(
    ("", "--depot is blank"),
    (" ", "--depot is blank"),
    ("\u{a0}\u{200e}", "--depot is blank"),
    ("\"", "for --depot, {ditto}"),
    ("Market\u{200e}", "--depot looks like a stop in the trips file, but its characters differ"),
    ("Yard\u{200e}", "runs: line 4: {lookalike}"),
  )

  expect run_on(out_and_back, both_ways + yard_runs, "--depot '{name}'") == refusal(message)
}

test "a depot that's missing a run is refused" {
  runs = both_ways + yard_runs
  expect run_on(out_and_back, runs.replace("Harbor,Yard,25\n", ""), "--depot Yard")
    == refusal("runs: 1 empty run is missing to or from the depot, such as Harbor to Yard")

  // Each is counted once, however many trips need it.
  expect run_on("{out_and_back}c,Market,08:00,Harbor,08:30\n", runs, "--depot yard")
    == refusal("runs: 4 empty runs are missing to or from the depot, such as yard to Market")
}

// Options

fn run_with(options: Str) -> CommandResult { run_on(out_and_back, both_ways + yard_runs, options) }

fn usage(message: Str) -> CommandResult { refusal("{message} (see --help)") }

test "the recovery is needed, and can't be negative" {
  with_files([("trips", example_trips), ("runs", example_runs)], () => {
    expect run_command("trips runs") == usage("--recovery is needed")
    expect run_command("trips runs --recovery -1") == usage("--recovery must be 0 to 4294967295")
  })
}

test "the depot can only be given once" {
  options =
    each("--depot Yard --depot Yard", "--depot=Market --depot Yard", "--depot Yard --depot=Market")
  expect run_with(options) == usage("--depot is given twice, but there can only be one")
}

test "a longest wait needs a depot, and has the range of the recovery" {
  expect run_with("--longest-wait 30") == usage("--longest-wait needs --depot")
  for given in ["-1", "4294967296"] {
    expect run_with("--depot Yard --longest-wait {given}")
      == usage("--longest-wait must be 0 to 4294967295")
  }
}

test "rounding needs a depot, and a whole number from 1 to 60" {
  expect run_with("--round-pull-outs 5") == usage("--round-pull-outs needs --depot")
  for given in ["0", "61", "-5", "4294967296", "99999999999999999999", "-99999999999999999999"] {
    expect run_with("--depot Yard --round-pull-outs {given}")
      == usage("--round-pull-outs must be 1 to 60")
  }

  for given in ["2.5", "five", "''"] {
    expect run_with("--depot Yard --round-pull-outs {given}")
      == usage("--round-pull-outs has to be an integer")
  }
}
