// What the command prints with --depot and --longest-wait.
import server/scenarios { CommandResult, run_command }
import ../main { run_on, with_files }
import ./fixtures {
  both_ways, example_trips, no_runs, no_trips_report, out_and_back, saved_report, town_runs,
  trips_header, yard_runs,
}

with scenarios

const example_runs: [u8] = embed "../../example/depot-runs.csv"
const example_report: [u8] = embed "../../example/depot-report.txt"

test "the example with a depot prints its report" {
  expect run_on(example_trips, example_runs, "--depot Yard --longest-wait 15")
    == CommandResult { stdout: example_report.utf8_lossy() }
}

test "a timetable with no trips keeps its one line, even with a depot" {
  expect run_on(trips_header, both_ways, "--depot Yard") == no_trips_report()
}

// Naming the depot

test "spaces around the depot's name are dropped, and only a second depot is a repeat" {
  runs = both_ways + yard_runs
  plain = run_on(out_and_back, runs, "--depot Yard")
  expect plain.exit_code == 0 and run_on(out_and_back, runs, "--depot ' Yard '") == plain

  // Another option may be repeated, and a file may have an option's name.
  with_files([("trips", out_and_back), ("--depot", runs)], () => {
    expect run_command("--recovery 9 --recovery 5 --depot=Yard -- trips --depot") == plain
  })
}

test "a depot called harbor is a separate place from the trips' Harbor" {
  printed = run_on(
    "{trips_header}a,Harbor,06:00,Harbor,06:30\n",
    "{no_runs}harbor,Harbor,2\nHarbor,harbor,3\n",
    "--depot harbor",
  )

  expect printed.stdout.contains("1  pull-out  05:58  harbor  06:00  Harbor\n")
  expect printed == saved_report("depot-in-lower-case.txt")
}

// Pull-outs and pull-ins

test "a short pull-in is worth an empty run, and buses are numbered as they leave" {
  trips = """
    trip,from,departs,to,arrives
    a,Market,06:00,Market,06:30
    b,Harbor,06:05,Harbor,06:35
    c,Market,07:00,Market,07:30
    """

  printed = run_on(trips, town_runs(to_market: 8), "--depot Yard --old-days")
  expect printed.stdout.contains("1  pull-out  05:45  Yard    06:05  Harbor\n")
  expect printed.stdout.contains("1  empty     06:40  Harbor  06:48  Market\n")
  expect printed == saved_report("short-pull-in.txt")
}

test "trips may use the depot, and a bus may leave it before midnight" {
  trips = """
    trip,from,departs,to,arrives
    a,Harbor,00:05,Market,00:35
    b,Market,00:44,Market,01:10
    c,Market,05:00,Market,05:30
    d,Market,00:20,Market,23:59
    """

  runs = "{no_runs}Market,Harbor,15\nMarket,Market,4\n"
  printed = run_on(trips, runs, "--depot Market --longest-wait 1")
  expect printed.stdout.contains("1  pull-out  -00:10  Market  00:05  Harbor\n")
  expect printed.stdout.contains("2  pull-out  00:20   Market  00:20  Market\n")
  expect printed == saved_report("trips-at-the-depot.txt")
}

test "the longest pull-outs and pull-ins don't overflow" {
  runs = "{both_ways}Yard,Yard,4294967295\nYard,Market,4294967295\nMarket,Yard,4294967295\n"
    + "Yard,Harbor,0\nHarbor,Yard,0\n"

  printed = run_on(out_and_back, runs, "--depot Yard").stdout
  expect printed.contains("New: rematched and trimmed      1     8589934590\n")
  expect printed.contains("  1  pull-out  -71582782:15  Yard    06:00        Market\n")
  expect printed.contains("  1  pull-in   07:20         Market  71582795:35  Yard\n")

  printed_apart = run_on(out_and_back, runs, "--recovery 4294967295 --depot Yard").stdout
  expect printed_apart.contains("  2  pull-in   71582795:30   Market  143165583:45  Yard\n")
}

// Visits

test "a bus visits the depot if it has no direct run, and time to turn round there" {
  trips = """
    trip,from,departs,to,arrives
    a,Market,06:00,Harbor,06:30
    b,Market,07:13,Harbor,07:45
    c,Market,07:12,Harbor,07:44
    """

  runs = "{no_runs}Yard,Market,10\nHarbor,Yard,25\nYard,Yard,3\nYard,Zoo,9\n"
  printed = run_on(trips, runs, "--depot Yard")
  expect printed.stdout.contains("1  empty     07:00  Yard    07:03  Yard\n")
  expect printed.stdout.contains("2  pull-out  07:02  Yard    07:12  Market\n")
  expect printed == saved_report("visit-with-a-turn.txt")
}

test "a bus visits if that's shorter than going directly, but not if it's as long" {
  trips = """
    trip,from,departs,to,arrives
    a,Market,06:00,Harbor,06:30
    b,Market,08:00,Market,08:30
    c,Harbor,10:00,Harbor,10:30
    """

  printed = run_on(trips, town_runs(to_harbor: 32, to_market: 36), "--depot Yard")
  expect printed.stdout.contains("1  pull-in   06:35  Harbor  07:00  Yard\n")
  expect printed.stdout.contains("1  empty     08:35  Market  09:07  Harbor\n")
  expect printed == saved_report("shorter-visit.txt")
}

test "visits save a bus that the old plan needs" {
  trips = """
    trip,from,departs,to,arrives
    a,Market,06:00,Market,06:30
    b,Market,06:01,Harbor,06:30
    c,Market,07:10,Market,08:00
    d,Zoo,07:11,Market,08:00
    """

  runs = "{no_runs}Yard,Market,10\nMarket,Yard,12\nHarbor,Yard,25\nYard,Zoo,20\n"
  printed = run_on(trips, runs, "--depot Yard --old-days")
  expect printed.stdout.contains("saves 1 bus, and drives empty for 22 minutes more.\n")
  expect printed == saved_report("bus-saved-by-visits.txt")
}

test "trips that share no stop are chained by way of the depot" {
  trips = """
    trip,from,departs,to,arrives
    a,A1,06:00,B1,06:30
    b,A2,06:05,B2,06:50
    c,A3,07:10,B3,07:50
    d,A4,06:49,B4,07:30
    """

  runs = "{no_runs}Yard,A1,5\nB1,Yard,6\nYard,A2,7\nB2,Yard,5\n"
    + "Yard,A3,10\nB3,Yard,9\nYard,A4,8\nB4,Yard,4\n"

  printed = run_on(trips, runs, "--depot Yard --old-days")
  expect printed.stdout.contains("1  pull-out  06:41  Yard  06:49  A4\n")
  expect printed.stdout.contains("2  pull-out  07:00  Yard  07:10  A3\n")
  expect printed == saved_report("door-to-door.txt")
}

// The longest wait

test "a longest wait may be anything that the recovery may" {
  (given, shown) = each(("0", "0"), ("4294967295", "4,294,967,295"))
  trips = "{trips_header}a,Market,06:00,Harbor,06:30\n"
  printed = run_on(trips, town_runs(), "--depot Yard --longest-wait {given}")
  expect printed.stdout.contains("\nLongest wait: {shown} minutes\n\n")
}

test "a bus visits rather than wait too long, unless it has no time to" {
  // The waits would be 30, 31, 44, 45 and 30 minutes. A visit from the Harbor takes 45.
  trips = """
    trip,from,departs,to,arrives
    a,Harbor,06:00,Market,06:30
    b,Market,07:05,Market,07:30
    c,Market,08:06,Harbor,08:30
    d,Harbor,09:19,Harbor,09:45
    e,Harbor,10:35,Harbor,11:00
    f,Market,11:50,Market,12:20
    """

  printed = run_on(trips, town_runs(), "--depot Yard --longest-wait 30")
  expect printed.stdout.contains("1  pull-out  07:56  Yard    08:06  Market\n")
  expect printed.stdout.contains("1  pull-out  10:15  Yard    10:35  Harbor\n")
  expect printed == saved_report("long-waits.txt")
}

test "the new plan spares a bus a long wait by giving it an earlier trip" {
  trips = """
    trip,from,departs,to,arrives
    a,Market,07:00,Market,07:30
    b,Market,07:10,Market,08:00
    c,Market,08:25,Market,09:00
    d,Market,08:55,Market,09:20
    """

  printed = run_on(trips, town_runs(), "--depot Yard --longest-wait 45 --old-days")
  expect printed.stdout.contains("08:00  Market\n  2  trip c    08:25  Market")
  expect printed == saved_report("spared-wait.txt")
}
