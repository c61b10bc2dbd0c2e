import ./samples

fn report(trips: [Str], empty_runs: [Str], unused_stops: [Text] = []) -> Text {
  ignored = IgnoredRuns { count: unused_stops.size, stops: unused_stops }
  render(Schedule.make(samples.written(trips, empty_runs, 0)), ignored, shows_old_days: false)
}

expect report([], []) == "The timetable has no trips, so it needs no buses.\n"

test "a bound with a bridge explains it, and missing runs are pointed out" {
  text = report(
    ["a,W,6:00,X,6:10", "b,W,6:00,X,6:10", "c,X,6:10,Y,6:20", "d,Y,6:20,Z,6:30", "e,Y,6:20,Z,6:30"],
    [],
  )
  expect text.contains("The new plan needs as many buses, and drives empty for just as long.\n")
  expect text.contains("No empty run is listed for 7 pairs of stops, such as X to W.\n")
  expect text.contains("With 4 key trips and 1 bridge, that takes at least 3 buses.\n")
  expect text.contains("\nbridge  c     06:10  X     06:20  Y\n")
}

test "it says so when saving a bus costs empty driving" {
  text = report(
    ["a,W,6:00,X,6:30", "b,W,6:00,Y,6:30", "c,X,7:00,W,8:00", "d,Z,7:01,W,8:00"],
    ["Y,X,20", "X,Z,25"],
  )

  expect text.contains("The new plan saves 1 bus, and drives empty for 45 minutes more.\n")
}

test "turning round at a stop is shown as empty driving" {
  text = report(["a,X,23:00,Y,23:58", "b,Y,24:10,X,25:00"], ["Y,Y,3"])
  expect text.contains("  1  empty   23:58  Y     24:01  Y\n")
}

test "the warning names stops as the tables do, but for any space at the pair's ends" {
  expect report(["a,X,6:00,Y\u{200f},6:30"], []).contains(", such as Y to X.\n")
  expect report(["a,\u{200f} X \u{200f},6:00,\u{200f} Y \u{200f},6:30"], [])
    .contains(", such as Y  to  X.\n")
}

// The names are set by hand, since a file's can't have a line break.
fn report_with_names(trip: Str, from: Str, to: Str) -> Text {
  var table = samples.written(["a,X,6:00,Y,6:30"], [], 0)
  table.trips[0].id = trip
  table.stops = [from, to]
  render(Schedule.make(table), IgnoredRuns { count: 0, stops: [] }, shows_old_days: false)
}

test "a name can't forge a line or control the terminal" {
  text = report_with_names("a\nforged", "X\nforged", "Y\u{1b}[2J")
  expect not text.contains("\nforged") and not text.contains("\u{1b}")
}

test "an unused stop is shown as the tables would show it" {
  (name, shown) = each(
    ("Z\u{200f}", "Z"),
    ("\u{200f} Z", " Z"),
    ("Z \u{200f}", "Z "),
    ("Old  Mill, Caf\u{e9}", "Old  Mill, Caf\u{e9}"),
    ("Z\nTHE NEW PLAN", "Z\u{fffd}THE NEW PLAN"),
    ("Z\u{1b}[2J", "Z\u{fffd}[2J"),
  )

  expect report_with_names("a", "X", name).contains("06:30  {shown}\n")
  expect report(["a,X,6:00,X,6:30"], [], unused_stops: [name, "Y"])
    .contains("which no trip uses.\n  {shown}\n  Y\n\nTHE NEW PLAN\n")
}

// One trip starts at the depot, and the other at Y.
fn report_with_depot(name: Str) -> Text {
  trips = ["a,D,6:00,X,6:30", "b,Y,7:00,X,7:30"]
  var table = samples.written(trips, ["X,D,10", "D,D,2", "D,Y,7"], 5, depot: "D")
  table.stops = [name, "X", "Y"]
  render(Schedule.make(table), IgnoredRuns { count: 0, stops: [] }, shows_old_days: false)
}

test "a day begins and ends at the depot, and a visit turns round there" {
  text = report_with_depot("D")
  expect text.contains(
    "\nThe plans and the bound assume that a bus has to go by way of the depot.\n"
  )
  expect text.contains("""
    Bus  Work      Start  From  End    To
      1  pull-out  06:00  D     06:00  D
      1  trip a    06:00  D     06:30  X
      1  pull-in   06:35  X     06:45  D
      1  empty     06:45  D     06:47  D
      1  pull-out  06:53  D     07:00  Y
      1  trip b    07:00  Y     07:30  X
      1  pull-in   07:35  X     07:45  D
    """)
}

test "the heading names the depot as the tables do" {
  (name, shown) = each(
    ("Z\u{200f}", "Z"),
    ("\u{200f} Z", " Z"),
    ("Z \u{200f}", "Z "),
    ("Z\nTHE NEW PLAN", "Z\u{fffd}THE NEW PLAN"),
    ("Z\u{1b}[2J", "Z\u{fffd}[2J"),
  )

  text = report_with_depot(name)
  expect text.contains("07:45  {shown}\n")
  expect text.contains(" of recovery after each\nDepot: {shown}\n\nPlan ")
}
