// What the command prints with no depot.
import server/scenarios { CommandResult }
import ../main { run_on }
import ./fixtures {
  both_ways, example_runs, example_trips, no_runs, no_trips_report, out_and_back, saved_report,
  trips_header,
}

with scenarios

const example_report: [u8] = embed "../../example/report.txt"

test "the example prints both plans' totals, each bus's day and the bound" {
  expect run_on(example_trips, example_runs)
    == CommandResult { stdout: example_report.utf8_lossy() }
}

test "the old plan's days are printed on request" {
  printed = run_on(example_trips, example_runs, "--old-days").stdout
  expect printed.contains("THE OLD PLAN\n")
  expect printed.contains("\n\n  3  trip 102  06:47  Market   07:15  Airport\n\n")
}

test "a bus is saved, though that takes more empty driving" {
  trips = """
    trip,from,departs,to,arrives
    a,Town,06:00,Market,06:30
    b,Town,06:00,Harbor,06:30
    c,Market,07:00,Town,08:00
    d,Zoo,07:01,Town,08:00
    """

  printed = run_on(trips, "{no_runs}Harbor,Market,20\nMarket,Zoo,25\n", "--old-days")
  expect printed.stdout.contains("saves 1 bus, and drives empty for 45 minutes more.\n")
  expect printed == saved_report("saved-bus.txt")
}

test "the only trip from one group of trips to another is a bridge in the bound" {
  trips = """
    trip,from,departs,to,arrives
    in1,North,06:00,Pier,06:20
    in2,North,06:01,Dock,06:21
    ferry,Pier,06:30,Slip,06:50
    out1,Slip,07:00,South,07:20
    out2,Ramp,07:01,South,07:21
    """

  printed = run_on(trips, "{no_runs}Dock,Pier,3\nSlip,Ramp,4\n", "--old-days")
  expect printed.stdout.contains("\nbridge  ferry  06:30  Pier   06:50  Slip\n")
  expect printed == saved_report("bridge.txt")
}

test "the last minute of the day can be reached by an empty run" {
  printed = run_on("{trips_header}a,X,0:00,Y,0:01\nb,X,99:58,Y,99:59\n", "{no_runs}Y,X,5992\n")
  expect printed.stdout.contains(
    "  1  empty   00:06  Y     99:58  X\n  1  trip b  99:58  X     99:59  Y\n"
  )
}

test "the largest numbers don't overflow" {
  printed = run_on(example_trips, "{no_runs}Market,Harbor,4294967295\n", "--recovery 4294967295")
  expect printed.exit_code == 0 and printed.stdout.ends_with("09:05  Harbor\n")
  expect printed.stdout.contains("With 8 key trips, that takes at least 8 buses.")
}

// Reading the files

test "spaces around a column's name are dropped, in both files" {
  runs = " from , to , minutes , , \nMarket,Harbor,10,,\nHarbor,Market,10,,\n"
  expect run_on(out_and_back.replace(",", ", "), runs) == saved_report("one-bus.txt")
}

test "blank lines, and quoted commas and quotes within a line, are read" {
  trips = "trip,from,departs,to,arrives,note\r\n"
    + "a,Market,06:00,\"\"\"Bell\"\"\",06:30,\"Mill, Church, School, Park, Station, Pier\"\r\n\r\n"
    + "A,\"\"\"Bell\"\"\",06:45,Market,07:15,\"\"\"\"\r\n"

  runs = "{no_runs}Market,\"\"\"Bell\"\"\",15\n\"\"\"Bell\"\"\",Market,15\nmarket,market,20"
  printed = run_on(trips, runs)
  expect printed.stdout.contains("1  trip A  06:45  \"Bell\"  07:15  Market\n")
  expect printed == saved_report("quoted-names.txt")
}

// Ignored runs

test "a misspelled turning time is pointed out" {
  printed = run_on(out_and_back, "{both_ways}harbor,harbor,20\n")
  expect printed.stdout.contains("which no trip uses.\n  harbor\n")
  expect printed == saved_report("misspelled-turning-time.txt")
}

test "a turning time that's spelled right applies, with no warning" {
  printed = run_on(out_and_back, "{both_ways}Harbor,Harbor,20\n")
  expect printed.stdout.contains("2  trip b  06:45  Harbor  07:15  Market\n")
  expect printed == saved_report("turning-time.txt")
}

test "each unused stop is listed once, in the file's order, with from before to" {
  runs = """
    to,minutes,from
    Old Mill,7,Zoo
    Harbor,10,Market
    Market,10,Harbor
    Zoo,12,Harbor
    Market,20,Airport

    """

  printed = run_on(out_and_back, runs)
  expect printed.stdout.contains("which no trip uses.\n  Zoo\n  Old Mill\n  Airport\n\n")
  expect printed == saved_report("unused-stops.txt")
}

test "ignored runs come after the warning about missing ones" {
  printed = run_on(out_and_back, "{no_runs}Market,Harbour,10\nHarbor,Market,10\n", "--old-days")
  expect printed.stdout.contains("no bus can drive empty there.\n\nThe plans ignore 1 empty run.")
  expect printed == saved_report("both-warnings.txt")
}

test "a timetable with no trips gets one line, though every run is ignored" {
  expect run_on(trips_header, both_ways) == no_trips_report()
}
