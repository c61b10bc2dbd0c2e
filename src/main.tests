// These tests run the real main, and the real Go code, on a simulated machine.
import server/scenarios { CommandResult, run_command, start_command, write_file }
import ./legacy { Legacy }

const example_trips: [u8] = embed "../example/trips.csv"
const example_runs: [u8] = embed "../example/empty-runs.csv"
const example_report: [u8] = embed "../example/report.txt"

fn with_example(scene: fn()) {
  scenarios.run(main, autostart: false, () => {
    write_file("trips", example_trips)
    write_file("runs", example_runs)
    scene()
  })
}

// Runs `scene` on a machine that has these files, each with its name.
pub fn with_files(files: [(Str, [u8])], scene: fn()) {
  scenarios.run(main, autostart: false, files: files, () => scene())
}

// Runs the command once, with 5 minutes of recovery unless `options` gives another.
pub fn run_on(trips: [u8], runs: [u8], options: Str = "") -> CommandResult {
  var outcome = CommandResult {}
  with_files([("trips", trips), ("runs", runs)], () => {
    outcome = run_command("trips runs --recovery 5 {options}")
  })

  outcome
}

test "the example prints both plans' totals, each bus's day and the bound" with scenarios {
  with_example(() => {
    expect run_command("trips runs --recovery 5")
      == CommandResult { stdout: example_report.utf8_lossy() }
  })
}

test "the old plan's days are printed on request" with scenarios {
  with_example(() => {
    printed = run_command("trips runs --recovery 5 --old-days").stdout
    expect printed.contains("THE OLD PLAN\n")
    expect printed.contains("\n\n  3  trip 102  06:47  Market   07:15  Airport\n\n")
  })
}

const out_and_back =
  "trip,from,departs,to,arrives\na,Market,06:00,Harbor,06:30\nb,Harbor,06:45,Market,07:15\n"

const both_ways = "from,to,minutes\nMarket,Harbor,10\nHarbor,Market,10\n"

fn write_and_run(trips: Str, runs: Str, options: Str = "--recovery 5") -> CommandResult {
  write_file("trips", trips)
  write_file("runs", runs)
  run_command("trips runs {options}")
}

const one_bus_days = """
  Bus  Work    Start  From    End    To
    1  trip a  06:00  Market  06:30  Harbor
    1  trip b  06:45  Harbor  07:15  Market

  """

// The report in which one bus runs `out_and_back`, with these warnings.
fn one_bus_report(warnings: [Str], shows_old_days: Bool = false) -> CommandResult {
  old_days: Text = if shows_old_days { "THE OLD PLAN\n{one_bus_days}\n" } else { "" }
  stdout = """
    2 trips, with 5 minutes of recovery after each

    Plan                        Buses  Empty minutes
    Old: first available bus        1              0
    Rematched                       1              0
    New: rematched and trimmed      1              0

    The new plan needs as many buses, and drives empty for just as long.

    {warnings.map(warning => "{warning}\n\n").join("")}THE NEW PLAN
    {one_bus_days}
    {old_days}WHY FEWER BUSES CAN'T DO IT
    Check that only a later trip can follow a key trip or a later trip.
    So no bus can run two key trips. With 1 key trip, that takes at least 1 bus.

    Role  Trip  Start  From    End    To
    key   b     06:45  Harbor  07:15  Market

    """

  CommandResult { stdout }
}

test "a misspelled turning time is pointed out" with scenarios {
  ignored = """
    The plans ignore 1 empty run. Check the spelling of each stop below, which no trip uses.
      harbor
    """

  with_example(() => {
    expect write_and_run(out_and_back, "{both_ways}harbor,harbor,20\n") == one_bus_report([ignored])
  })
}

test "one that's spelled right applies, with no warning" with scenarios {
  stdout = """
    2 trips, with 5 minutes of recovery after each

    Plan                        Buses  Empty minutes
    Old: first available bus        2              0
    Rematched                       2              0
    New: rematched and trimmed      2              0

    The new plan needs as many buses, and drives empty for just as long.

    THE NEW PLAN
    Bus  Work    Start  From    End    To
      1  trip a  06:00  Market  06:30  Harbor

      2  trip b  06:45  Harbor  07:15  Market

    WHY FEWER BUSES CAN'T DO IT
    Check that only a later trip can follow a key trip or a later trip.
    So no bus can run two key trips. With 2 key trips, that takes at least 2 buses.

    Role  Trip  Start  From    End    To
    key   a     06:00  Market  06:30  Harbor
    key   b     06:45  Harbor  07:15  Market

    """

  with_example(() => {
    expect write_and_run(out_and_back, "{both_ways}Harbor,Harbor,20\n") == CommandResult { stdout }
  })
}

test "each unused stop is listed once, in the file's order, with from before to" with scenarios {
  runs = """
    to,minutes,from
    Old Mill,7,Zoo
    Harbor,10,Market
    Market,10,Harbor
    Zoo,12,Harbor
    Market,20,Airport

    """

  ignored = """
    The plans ignore 3 empty runs. Check the spelling of each stop below, which no trip uses.
      Zoo
      Old Mill
      Airport
    """

  with_example(() => {
    expect write_and_run(out_and_back, runs) == one_bus_report([ignored])
  })
}

test "ignored runs come after the warning about missing ones" with scenarios {
  runs = "from,to,minutes\nMarket,Harbour,10\nHarbor,Market,10\n"
  warnings = """
    No empty run is listed for 1 pair of stops, such as Market to Harbor.
    The plans and the bound assume that no bus can drive empty there.

    The plans ignore 1 empty run. Check the spelling of each stop below, which no trip uses.
      Harbour
    """

  with_example(() => {
    expect write_and_run(out_and_back, runs, "--recovery 5 --old-days")
      == one_bus_report([warnings], shows_old_days: true)
  })
}

test "a timetable with no trips gets one line, though every run is ignored" with scenarios {
  with_example(() => {
    expect write_and_run("trip,from,departs,to,arrives\n", both_ways)
      == CommandResult { stdout: "The timetable has no trips, so it needs no buses.\n" }
  })
}

test "spaces around a column's name are dropped, in both files" with scenarios {
  runs = " from , to , minutes , , \nMarket,Harbor,10,,\nHarbor,Market,10,,\n"
  with_example(() => {
    expect write_and_run(out_and_back.replace(",", ", "), runs) == one_bus_report([])
  })
}

test "a plan that fails its checks isn't printed" with scenarios {
  Legacy.accepts.answer_next(false)
  with_example(() => {
    expect run_command("trips runs --recovery 5") == CommandResult {
      exit_code: 3,
      stderr: "fewer-buses: the plan failed its checks, which is a bug in this program\n",
    }
  })
}

test "lost output isn't taken for success" with scenarios {
  with_example(() => {
    command = start_command("trips runs --recovery 5", has_piped_output: true)
    command.close_output()
    expect command.wait_for_exit(1s) == 1
  })
}

test "the last minute of the day can be reached by an empty run" with scenarios {
  with_example(() => {
    write_file("trips", "trip,from,departs,to,arrives\na,X,0:00,Y,0:01\nb,X,99:58,Y,99:59\n")
    write_file("runs", "from,to,minutes\nY,X,5992\n")
    printed = run_command("trips runs --recovery 5").stdout
    expect printed.contains(
      "  1  empty   00:06  Y     99:58  X\n  1  trip b  99:58  X     99:59  Y\n"
    )
  })
}

test "the largest numbers don't overflow" with scenarios {
  with_example(() => {
    write_file("runs", "from,to,minutes\nMarket,Harbor,4294967295\n")
    result = run_command("trips runs --recovery 4294967295")
    expect result.exit_code == 0 and result.stdout.ends_with("09:05  Harbor\n")
    expect result.stdout.contains("With 8 key trips, that takes at least 8 buses.")
  })
}

test "blank lines, and quoted commas and quotes within a line, are read" with scenarios {
  trips = "trip,from,departs,to,arrives,note\r\n"
    + "a,Market,06:00,\"\"\"Bell\"\"\",06:30,\"Mill, Church, School, Park, Station, Pier\"\r\n\r\n"
    + "A,\"\"\"Bell\"\"\",06:45,Market,07:15,\"\"\"\"\r\n"

  runs = "from,to,minutes\nMarket,\"\"\"Bell\"\"\",15\n\"\"\"Bell\"\"\",Market,15\nmarket,market,20"
  stdout = """
    2 trips, with 5 minutes of recovery after each

    Plan                        Buses  Empty minutes
    Old: first available bus        1              0
    Rematched                       1              0
    New: rematched and trimmed      1              0

    The new plan needs as many buses, and drives empty for just as long.

    The plans ignore 1 empty run. Check the spelling of each stop below, which no trip uses.
      market

    THE NEW PLAN
    Bus  Work    Start  From    End    To
      1  trip a  06:00  Market  06:30  "Bell"
      1  trip A  06:45  "Bell"  07:15  Market

    WHY FEWER BUSES CAN'T DO IT
    Check that only a later trip can follow a key trip or a later trip.
    So no bus can run two key trips. With 1 key trip, that takes at least 1 bus.

    Role  Trip  Start  From    End    To
    key   A     06:45  "Bell"  07:15  Market

    """

  with_example(() => {
    expect write_and_run(trips, runs) == CommandResult { stdout }
  })
}
