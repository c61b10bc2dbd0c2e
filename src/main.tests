// These tests run the real main, and the real Go code, on a simulated machine.
import server/scenarios { CommandResult, run_command, start_command, write_file }
import ./legacy { Legacy }

const example_trips: [u8] = embed "../example/trips.csv"
const example_runs: [u8] = embed "../example/empty-runs.csv"
const example_report: [u8] = embed "../example/report.txt"

fn with_example(scene: fn()) {
  scenarios.run(main, autostart: false, () => {
    write_file("trips", example_trips)
    write_file("runs", example_runs)
    scene()
  })
}

// Runs `scene` on a machine that has these files, each with its name.
pub fn with_files(files: [(Str, [u8])], scene: fn()) {
  scenarios.run(main, autostart: false, files: files, () => scene())
}

// Runs the command once, with 5 minutes of recovery unless `options` gives another.
pub fn run_on(trips: [u8], runs: [u8], options: Str = "") -> CommandResult {
  var outcome = CommandResult {}
  with_files([("trips", trips), ("runs", runs)], () => {
    outcome = run_command("trips runs --recovery 5 {options}")
  })

  outcome
}

test "the example prints both plans' totals, each bus's day and the bound" with scenarios {
  with_example(() => {
    expect run_command("trips runs --recovery 5")
      == CommandResult { stdout: example_report.utf8_lossy() }
  })
}

test "the old plan's days are printed on request" with scenarios {
  with_example(() => {
    printed = run_command("trips runs --recovery 5 --old-days").stdout
    expect printed.contains("THE OLD PLAN\n")
    expect printed.contains("\n\n  3  trip 102  06:47  Market   07:15  Airport\n\n")
  })
}

const out_and_back =
  "trip,from,departs,to,arrives\na,Market,06:00,Harbor,06:30\nb,Harbor,06:45,Market,07:15\n"

const both_ways = "from,to,minutes\nMarket,Harbor,10\nHarbor,Market,10\n"

fn write_and_run(trips: Str, runs: Str, options: Str = "--recovery 5") -> CommandResult {
  write_file("trips", trips)
  write_file("runs", runs)
  run_command("trips runs {options}")
}

const one_bus_days = """
  Bus  Work    Start  From    End    To
    1  trip a  06:00  Market  06:30  Harbor
    1  trip b  06:45  Harbor  07:15  Market

  """

// The report in which one bus runs `out_and_back`, with these warnings.
fn one_bus_report(warnings: [Str], shows_old_days: Bool = false) -> CommandResult {
  old_days: Text = if shows_old_days { "THE OLD PLAN\n{one_bus_days}\n" } else { "" }
  stdout = """
    2 trips, with 5 minutes of recovery after each

    Plan                        Buses  Empty minutes
    Old: first available bus        1              0
    Rematched                       1              0
    New: rematched and trimmed      1              0

    The new plan needs as many buses, and drives empty for just as long.

    {warnings.map(warning => "{warning}\n\n").join("")}THE NEW PLAN
    {one_bus_days}
    {old_days}WHY FEWER BUSES CAN'T DO IT
    Check that only a later trip can follow a key trip or a later trip.
    So no bus can run two key trips. With 1 key trip, that takes at least 1 bus.

    Role  Trip  Start  From    End    To
    key   b     06:45  Harbor  07:15  Market

    """

  CommandResult { stdout }
}

test "a misspelled turning time is pointed out" with scenarios {
  ignored = """
    The plans ignore 1 empty run. Check the spelling of each stop below, which no trip uses.
      harbor
    """

  with_example(() => {
    expect write_and_run(out_and_back, "{both_ways}harbor,harbor,20\n") == one_bus_report([ignored])
  })
}

test "one that's spelled right applies, with no warning" with scenarios {
  stdout = """
    2 trips, with 5 minutes of recovery after each

    Plan                        Buses  Empty minutes
    Old: first available bus        2              0
    Rematched                       2              0
    New: rematched and trimmed      2              0

    The new plan needs as many buses, and drives empty for just as long.

    THE NEW PLAN
    Bus  Work    Start  From    End    To
      1  trip a  06:00  Market  06:30  Harbor

      2  trip b  06:45  Harbor  07:15  Market

    WHY FEWER BUSES CAN'T DO IT
    Check that only a later trip can follow a key trip or a later trip.
    So no bus can run two key trips. With 2 key trips, that takes at least 2 buses.

    Role  Trip  Start  From    End    To
    key   a     06:00  Market  06:30  Harbor
    key   b     06:45  Harbor  07:15  Market

    """

  with_example(() => {
    expect write_and_run(out_and_back, "{both_ways}Harbor,Harbor,20\n") == CommandResult { stdout }
  })
}

test "each unused stop is listed once, in the file's order, with from before to" with scenarios {
  runs = """
    to,minutes,from
    Old Mill,7,Zoo
    Harbor,10,Market
    Market,10,Harbor
    Zoo,12,Harbor
    Market,20,Airport

    """

  ignored = """
    The plans ignore 3 empty runs. Check the spelling of each stop below, which no trip uses.
      Zoo
      Old Mill
      Airport
    """

  with_example(() => {
    expect write_and_run(out_and_back, runs) == one_bus_report([ignored])
  })
}

test "ignored runs come after the warning about missing ones" with scenarios {
  runs = "from,to,minutes\nMarket,Harbour,10\nHarbor,Market,10\n"
  warnings = """
    No empty run is listed for 1 pair of stops, such as Market to Harbor.
    The plans and the bound assume that no bus can drive empty there.

    The plans ignore 1 empty run. Check the spelling of each stop below, which no trip uses.
      Harbour
    """

  with_example(() => {
    expect write_and_run(out_and_back, runs, "--recovery 5 --old-days")
      == one_bus_report([warnings], shows_old_days: true)
  })
}

test "a timetable with no trips gets one line, though every run is ignored" with scenarios {
  with_example(() => {
    expect write_and_run("trip,from,departs,to,arrives\n", both_ways)
      == CommandResult { stdout: "The timetable has no trips, so it needs no buses.\n" }
  })
}

test "spaces around a column's name are dropped, in both files" with scenarios {
  runs = " from , to , minutes , , \nMarket,Harbor,10,,\nHarbor,Market,10,,\n"
  with_example(() => {
    expect write_and_run(out_and_back.replace(",", ", "), runs) == one_bus_report([])
  })
}

test "a plan that fails its checks isn't printed" with scenarios {
  Legacy.accepts.answer_next(false)
  with_example(() => {
    expect run_command("trips runs --recovery 5") == CommandResult {
      exit_code: 3,
      stderr: "fewer-buses: the plan failed its checks, which is a bug in this program\n",
    }
  })
}

test "lost output isn't taken for success" with scenarios {
  with_example(() => {
    command = start_command("trips runs --recovery 5", has_piped_output: true)
    command.close_output()
    expect command.wait_for_exit(1s) == 1
  })
}

test "the last minute of the day can be reached by an empty run" with scenarios {
  with_example(() => {
    write_file("trips", "trip,from,departs,to,arrives\na,X,0:00,Y,0:01\nb,X,99:58,Y,99:59\n")
    write_file("runs", "from,to,minutes\nY,X,5992\n")
    printed = run_command("trips runs --recovery 5").stdout
    expect printed.contains(
      "  1  empty   00:06  Y     99:58  X\n  1  trip b  99:58  X     99:59  Y\n"
    )
  })
}

test "the largest numbers don't overflow" with scenarios {
  with_example(() => {
    write_file("runs", "from,to,minutes\nMarket,Harbor,4294967295\n")
    result = run_command("trips runs --recovery 4294967295")
    expect result.exit_code == 0 and result.stdout.ends_with("09:05  Harbor\n")
    expect result.stdout.contains("With 8 key trips, that takes at least 8 buses.")
  })
}

const yard_runs = "Yard,Market,10\nMarket,Yard,12\nYard,Harbor,20\nHarbor,Yard,25\n"

test "rounding may be to the hour" with scenarios {
  trips = "trip,from,departs,to,arrives\na,Market,06:03,Harbor,06:31\n"
  runs = "from,to,minutes\n{yard_runs}Market,Harbor,15\nHarbor,Market,15\n"
  with_example(() => {
    _ = write_and_run(trips, runs)
    command = "trips runs --recovery 5 --depot Yard --round-pull-outs"
    hourly = run_command("{command} 60")
    expect hourly.stdout.contains("\nDepot: Yard\nPull-out rounding: 60 minutes\n\n")
    expect hourly.stdout.contains("  1  pull-out  05:00  Yard    05:10  Market\n")
    expect run_command("{command} 5 --round-pull-outs=60") == hourly

    write_file("trips", "trip,from,departs,to,arrives\n")
    expect run_command("{command} 5")
      == CommandResult { stdout: "The timetable has no trips, so it needs no buses.\n" }
  })
}

test "pull-outs are rounded in both plans" with scenarios {
  trips = """
    trip,from,departs,to,arrives
    a,Market,06:03,Market,06:31
    b,Harbor,06:05,Harbor,06:36
    c,Market,07:02,Market,07:33
    """

  runs = """
    from,to,minutes
    Yard,Market,10
    Market,Yard,12
    Yard,Harbor,20
    Harbor,Yard,25
    Market,Harbor,15
    Harbor,Market,8
    """

  stdout = """
    3 trips, with 5 minutes of recovery after each
    Depot: Yard
    Pull-out rounding: 5 minutes

    Plan                        Buses  Empty minutes
    Old: first available bus        2             67
    Rematched                       2             67
    New: rematched and trimmed      2             62

    The new plan needs as many buses, and drives empty for 5 minutes less.

    THE NEW PLAN
    Bus  Work      Start  From    End    To
      1  pull-out  05:45  Yard    06:05  Harbor
      1  trip b    06:05  Harbor  06:36  Harbor
      1  empty     06:41  Harbor  06:49  Market
      1  trip c    07:02  Market  07:33  Market
      1  pull-in   07:38  Market  07:50  Yard

      2  pull-out  05:50  Yard    06:00  Market
      2  trip a    06:03  Market  06:31  Market
      2  pull-in   06:36  Market  06:48  Yard

    THE OLD PLAN
    Bus  Work      Start  From    End    To
      1  pull-out  05:50  Yard    06:00  Market
      1  trip a    06:03  Market  06:31  Market
      1  trip c    07:02  Market  07:33  Market
      1  pull-in   07:38  Market  07:50  Yard

      2  pull-out  05:45  Yard    06:05  Harbor
      2  trip b    06:05  Harbor  06:36  Harbor
      2  pull-in   06:41  Harbor  07:06  Yard

    WHY FEWER BUSES CAN'T DO IT
    Check that only a later trip can follow a key trip or a later trip.
    So no bus can run two key trips. With 2 key trips, that takes at least 2 buses.

    Role   Trip  Start  From    End    To
    key    a     06:03  Market  06:31  Market
    key    b     06:05  Harbor  06:36  Harbor
    later  c     07:02  Market  07:33  Market

    """

  with_example(() => {
    expect write_and_run(trips, runs, "--recovery 5 --depot Yard --round-pull-outs 5 --old-days")
      == CommandResult { stdout }
  })
}

test "a pull-out after a visit is rounded too" with scenarios {
  trips = """
    trip,from,departs,to,arrives
    a,Market,07:04,Harbor,07:36
    b,Harbor,16:19,Market,16:51
    """

  runs = """
    from,to,minutes
    Yard,Market,10
    Market,Yard,12
    Yard,Harbor,20
    Harbor,Yard,25
    Market,Harbor,15
    Harbor,Market,15
    Yard,Yard,3
    """

  stdout = """
    2 trips, with 5 minutes of recovery after each
    Depot: Yard
    Longest wait: 45 minutes
    Pull-out rounding: 10 minutes

    Plan                        Buses  Empty minutes
    Old: first available bus        1             70
    Rematched                       1             70
    New: rematched and trimmed      1             70

    The new plan needs as many buses, and drives empty for just as long.

    THE NEW PLAN
    Bus  Work      Start  From    End    To
      1  pull-out  06:50  Yard    07:00  Market
      1  trip a    07:04  Market  07:36  Harbor
      1  pull-in   07:41  Harbor  08:06  Yard
      1  empty     08:06  Yard    08:09  Yard
      1  pull-out  15:50  Yard    16:10  Harbor
      1  trip b    16:19  Harbor  16:51  Market
      1  pull-in   16:56  Market  17:08  Yard

    WHY FEWER BUSES CAN'T DO IT
    Check that only a later trip can follow a key trip or a later trip.
    So no bus can run two key trips. With 1 key trip, that takes at least 1 bus.

    Role  Trip  Start  From    End    To
    key   b     16:19  Harbor  16:51  Market

    """

  with_example(() => {
    expect write_and_run(
      trips,
      runs,
      "--recovery 5 --depot Yard --longest-wait 45 --round-pull-outs 10",
    ) == CommandResult { stdout }
  })
}

test "rounded times that tie go by the file's order, but not in the old plan" with scenarios {
  trips = """
    trip,from,departs,to,arrives
    a,Market,06:09,Market,06:40
    b,Market,06:01,Market,06:30
    c,Market,05:59,Market,06:20
    """

  runs = """
    from,to,minutes
    Yard,Market,10
    Market,Yard,12
    """

  stdout = """
    3 trips, with 5 minutes of recovery after each
    Depot: Yard
    Pull-out rounding: 10 minutes

    Plan                        Buses  Empty minutes
    Old: first available bus        3             66
    Rematched                       3             66
    New: rematched and trimmed      3             66

    The new plan needs as many buses, and drives empty for just as long.

    THE NEW PLAN
    Bus  Work      Start  From    End    To
      1  pull-out  05:40  Yard    05:50  Market
      1  trip c    05:59  Market  06:20  Market
      1  pull-in   06:25  Market  06:37  Yard

      2  pull-out  05:50  Yard    06:00  Market
      2  trip a    06:09  Market  06:40  Market
      2  pull-in   06:45  Market  06:57  Yard

      3  pull-out  05:50  Yard    06:00  Market
      3  trip b    06:01  Market  06:30  Market
      3  pull-in   06:35  Market  06:47  Yard

    THE OLD PLAN
    Bus  Work      Start  From    End    To
      1  pull-out  05:40  Yard    05:50  Market
      1  trip c    05:59  Market  06:20  Market
      1  pull-in   06:25  Market  06:37  Yard

      2  pull-out  05:50  Yard    06:00  Market
      2  trip b    06:01  Market  06:30  Market
      2  pull-in   06:35  Market  06:47  Yard

      3  pull-out  05:50  Yard    06:00  Market
      3  trip a    06:09  Market  06:40  Market
      3  pull-in   06:45  Market  06:57  Yard

    WHY FEWER BUSES CAN'T DO IT
    Check that only a later trip can follow a key trip or a later trip.
    So no bus can run two key trips. With 3 key trips, that takes at least 3 buses.

    Role  Trip  Start  From    End    To
    key   c     05:59  Market  06:20  Market
    key   b     06:01  Market  06:30  Market
    key   a     06:09  Market  06:40  Market

    """

  with_example(() => {
    expect write_and_run(trips, runs, "--recovery 5 --depot Yard --round-pull-outs 10 --old-days")
      == CommandResult { stdout }
  })
}

test "rounding counts from 00:00, before the service day and past 24:00" with scenarios {
  trips = """
    trip,from,departs,to,arrives
    a,Market,00:03,Market,00:35
    b,Harbor,24:45,Harbor,25:15
    """

  runs = """
    from,to,minutes
    Yard,Market,10
    Market,Yard,12
    Yard,Harbor,20
    Harbor,Yard,25
    Market,Harbor,15
    Harbor,Market,15
    """

  stdout = """
    2 trips, with 5 minutes of recovery after each
    Depot: Yard
    Longest wait: 60 minutes
    Pull-out rounding: 25 minutes

    Plan                        Buses  Empty minutes
    Old: first available bus        1             67
    Rematched                       1             67
    New: rematched and trimmed      1             67

    The new plan needs as many buses, and drives empty for just as long.

    THE NEW PLAN
    Bus  Work      Start   From    End     To
      1  pull-out  -00:25  Yard    -00:15  Market
      1  trip a    00:03   Market  00:35   Market
      1  pull-in   00:40   Market  00:52   Yard
      1  pull-out  24:10   Yard    24:30   Harbor
      1  trip b    24:45   Harbor  25:15   Harbor
      1  pull-in   25:20   Harbor  25:45   Yard

    WHY FEWER BUSES CAN'T DO IT
    Check that only a later trip can follow a key trip or a later trip.
    So no bus can run two key trips. With 1 key trip, that takes at least 1 bus.

    Role  Trip  Start  From    End    To
    key   b     24:45  Harbor  25:15  Harbor

    """

  with_example(() => {
    expect write_and_run(
      trips,
      runs,
      "--recovery 5 --depot Yard --longest-wait 60 --round-pull-outs 25",
    ) == CommandResult { stdout }
  })
}

test "a trip from the depot keeps its pull-out, but a free run is rounded" with scenarios {
  trips = """
    trip,from,departs,to,arrives
    a,Market,06:07,Market,06:40
    b,Gate,06:08,Market,06:45
    """

  runs = """
    from,to,minutes
    Market,Gate,0
    """

  stdout = """
    2 trips, with 5 minutes of recovery after each
    Depot: Market
    Pull-out rounding: 60 minutes

    Plan                        Buses  Empty minutes
    Old: first available bus        2              0
    Rematched                       2              0
    New: rematched and trimmed      2              0

    The new plan needs as many buses, and drives empty for just as long.

    THE NEW PLAN
    Bus  Work      Start  From    End    To
      1  pull-out  06:00  Market  06:00  Gate
      1  trip b    06:08  Gate    06:45  Market
      1  pull-in   06:50  Market  06:50  Market

      2  pull-out  06:07  Market  06:07  Market
      2  trip a    06:07  Market  06:40  Market
      2  pull-in   06:45  Market  06:45  Market

    WHY FEWER BUSES CAN'T DO IT
    Check that only a later trip can follow a key trip or a later trip.
    So no bus can run two key trips. With 2 key trips, that takes at least 2 buses.

    Role  Trip  Start  From    End    To
    key   a     06:07  Market  06:40  Market
    key   b     06:08  Gate    06:45  Market

    """

  with_example(() => {
    expect write_and_run(trips, runs, "--recovery 5 --depot Market --round-pull-outs 60")
      == CommandResult { stdout }
  })
}

test "rounding to 1 minute changes only the heading" with scenarios {
  trips = """
    trip,from,departs,to,arrives
    a,Market,06:03,Harbor,06:31
    """

  runs = """
    from,to,minutes
    Yard,Market,10
    Market,Yard,12
    Yard,Harbor,20
    Harbor,Yard,25
    Market,Harbor,15
    Harbor,Market,15
    """

  stdout = """
    1 trip, with 5 minutes of recovery after each
    Depot: Yard
    Pull-out rounding: 1 minute

    Plan                        Buses  Empty minutes
    Old: first available bus        1             35
    Rematched                       1             35
    New: rematched and trimmed      1             35

    The new plan needs as many buses, and drives empty for just as long.

    THE NEW PLAN
    Bus  Work      Start  From    End    To
      1  pull-out  05:53  Yard    06:03  Market
      1  trip a    06:03  Market  06:31  Harbor
      1  pull-in   06:36  Harbor  07:01  Yard

    WHY FEWER BUSES CAN'T DO IT
    Check that only a later trip can follow a key trip or a later trip.
    So no bus can run two key trips. With 1 key trip, that takes at least 1 bus.

    Role  Trip  Start  From    End    To
    key   a     06:03  Market  06:31  Harbor

    """

  with_example(() => {
    expect write_and_run(trips, runs, "--recovery 5 --depot Yard --round-pull-outs 1")
      == CommandResult { stdout }
  })
}

test "blank lines, and quoted commas and quotes within a line, are read" with scenarios {
  trips = "trip,from,departs,to,arrives,note\r\n"
    + "a,Market,06:00,\"\"\"Bell\"\"\",06:30,\"Mill, Church, School, Park, Station, Pier\"\r\n\r\n"
    + "A,\"\"\"Bell\"\"\",06:45,Market,07:15,\"\"\"\"\r\n"

  runs = "from,to,minutes\nMarket,\"\"\"Bell\"\"\",15\n\"\"\"Bell\"\"\",Market,15\nmarket,market,20"
  stdout = """
    2 trips, with 5 minutes of recovery after each

    Plan                        Buses  Empty minutes
    Old: first available bus        1              0
    Rematched                       1              0
    New: rematched and trimmed      1              0

    The new plan needs as many buses, and drives empty for just as long.

    The plans ignore 1 empty run. Check the spelling of each stop below, which no trip uses.
      market

    THE NEW PLAN
    Bus  Work    Start  From    End    To
      1  trip a  06:00  Market  06:30  "Bell"
      1  trip A  06:45  "Bell"  07:15  Market

    WHY FEWER BUSES CAN'T DO IT
    Check that only a later trip can follow a key trip or a later trip.
    So no bus can run two key trips. With 1 key trip, that takes at least 1 bus.

    Role  Trip  Start  From    End    To
    key   A     06:45  "Bell"  07:15  Market

    """

  with_example(() => {
    expect write_and_run(trips, runs) == CommandResult { stdout }
  })
}
