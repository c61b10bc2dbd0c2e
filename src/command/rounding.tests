// What the command prints with --round-pull-outs.
import server/scenarios
import ../main { run_on }
import ./fixtures { no_runs, no_trips_report, saved_report, town_runs, trips_header }

with scenarios

const one_trip = "{trips_header}a,Market,06:03,Harbor,06:31\n"
const market_runs = "{no_runs}Yard,Market,10\nMarket,Yard,12\n"

test "rounding to 1 minute changes only the heading" {
  printed = run_on(one_trip, town_runs(), "--depot Yard --round-pull-outs 1")
  expect printed.stdout.contains("\nPull-out rounding: 1 minute\n")
  expect printed == saved_report("rounded-to-a-minute.txt")
}

test "rounding may be to the hour, and the last that's given counts" {
  hourly = run_on(one_trip, town_runs(), "--depot Yard --round-pull-outs 60")
  expect hourly.stdout.contains("\nDepot: Yard\nPull-out rounding: 60 minutes\n\n")
  expect hourly.stdout.contains("  1  pull-out  05:00  Yard    05:10  Market\n")
  expect run_on(one_trip, town_runs(), "--depot Yard --round-pull-outs 5 --round-pull-outs=60")
    == hourly
}

test "a timetable with no trips keeps its one line, even with rounding" {
  expect run_on(trips_header, town_runs(), "--depot Yard --round-pull-outs 5") == no_trips_report()
}

test "pull-outs are rounded in both plans" {
  trips = """
    trip,from,departs,to,arrives
    a,Market,06:03,Market,06:31
    b,Harbor,06:05,Harbor,06:36
    c,Market,07:02,Market,07:33
    """

  printed = run_on(trips, town_runs(to_market: 8), "--depot Yard --round-pull-outs 5 --old-days")
  expect printed.stdout.count("pull-out  05:50  Yard    06:00  Market\n") == 2
  expect printed == saved_report("rounded-in-both-plans.txt")
}

test "a pull-out after a visit is rounded" {
  trips = "{trips_header}a,Market,07:04,Harbor,07:36\nb,Harbor,16:19,Market,16:51\n"
  runs = "{town_runs()}Yard,Yard,3\n"
  printed = run_on(trips, runs, "--depot Yard --longest-wait 45 --round-pull-outs 10")
  expect printed.stdout.contains("1  pull-out  15:50  Yard    16:10  Harbor\n")
  expect printed == saved_report("rounded-after-a-visit.txt")
}

test "rounded times that tie go by the file's order, but not in the old plan" {
  trips = """
    trip,from,departs,to,arrives
    a,Market,06:09,Market,06:40
    b,Market,06:01,Market,06:30
    c,Market,05:59,Market,06:20
    """

  printed = run_on(trips, market_runs, "--depot Yard --round-pull-outs 10 --old-days")
  (new_days, some(old_days)) = printed.stdout.cut_text("THE OLD PLAN") else panic("it has both")
  expect new_days.contains("2  trip a ") and old_days.contains("2  trip b ")
  expect printed == saved_report("rounded-ties.txt")
}

test "rounding counts from 00:00, before the service day and past 24:00" {
  trips = "{trips_header}a,Market,00:03,Market,00:35\nb,Harbor,24:45,Harbor,25:15\n"
  printed = run_on(trips, town_runs(), "--depot Yard --longest-wait 60 --round-pull-outs 25")
  expect printed.stdout.contains("1  pull-out  -00:25  Yard    -00:15  Market\n")
  expect printed.stdout.contains("1  pull-out  24:10   Yard    24:30   Harbor\n")
  expect printed == saved_report("rounded-off-the-clock.txt")
}

// Pull-outs that stay unrounded

test "a trip from the depot keeps its pull-out, but a free run is rounded" {
  trips = "{trips_header}a,Market,06:07,Market,06:40\nb,Gate,06:08,Market,06:45\n"
  printed = run_on(trips, "{no_runs}Market,Gate,0\n", "--depot Market --round-pull-outs 60")
  expect printed.stdout.contains("1  pull-out  06:00  Market  06:00  Gate\n")
  expect printed.stdout.contains("2  pull-out  06:07  Market  06:07  Market\n")
  expect printed == saved_report("unrounded-at-the-depot.txt")
}

test "a pull-out isn't rounded to a time before its bus is back and has turned" {
  trips = "{trips_header}a,Market,06:03,Harbor,07:38\nb,Market,08:24,Harbor,09:00\n"
  runs = "{no_runs}Yard,Market,10\nHarbor,Yard,25\nYard,Yard,3\n"
  printed = run_on(trips, runs, "--depot Yard --round-pull-outs 5")
  expect printed.stdout.contains("08:11  Yard\n  1  pull-out  08:14  Yard")
  expect printed == saved_report("unrounded-after-a-visit.txt")
}

test "a pull-out isn't rounded if its bus would stand for more than the longest wait" {
  trips = "{trips_header}a,Market,06:05,Market,07:00\nb,Market,06:06,Market,07:00\n"
  printed = run_on(trips, market_runs, "--depot Yard --longest-wait 10 --round-pull-outs 15")
  expect printed.stdout.contains("1  pull-out  05:45  Yard    05:55  Market\n")
  expect printed.stdout.contains("2  pull-out  05:56  Yard    06:06  Market\n")
  expect printed == saved_report("unrounded-for-the-wait.txt")
}
