import ./samples

fn report(trips: [Str], empty_runs: [Str], unused_stops: [Text] = []) -> Text {
  ignored = IgnoredRuns { count: unused_stops.size, stops: unused_stops }
  render(Schedule.make(samples.written(trips, empty_runs, 0)), ignored, shows_old_days: false)
}

expect report([], []) == "The timetable has no trips, so it needs no buses.\n"

test "a bound with a bridge explains it, and missing runs are pointed out" {
  text = report(
    ["a,W,6:00,X,6:10", "b,W,6:00,X,6:10", "c,X,6:10,Y,6:20", "d,Y,6:20,Z,6:30", "e,Y,6:20,Z,6:30"],
    [],
  )
  expect text.contains("The new plan needs as many buses, and drives empty for just as long.\n")
  expect text.contains("No empty run is listed for 7 pairs of stops, such as X to W.\n")
  expect text.contains("With 4 key trips and 1 bridge, that takes at least 3 buses.\n")
  expect text.contains("\nbridge  c     06:10  X     06:20  Y\n")
}

test "it says so when saving a bus costs empty driving" {
  text = report(
    ["a,W,6:00,X,6:30", "b,W,6:00,Y,6:30", "c,X,7:00,W,8:00", "d,Z,7:01,W,8:00"],
    ["Y,X,20", "X,Z,25"],
  )

  expect text.contains("The new plan saves 1 bus, and drives empty for 45 minutes more.\n")
}

test "turning round at a stop is shown as empty driving" {
  text = report(["a,X,23:00,Y,23:58", "b,Y,24:10,X,25:00"], ["Y,Y,3"])
  expect text.contains("  1  empty   23:58  Y     24:01  Y\n")
}

test "the warning names a stop as the tables do" {
  expect report(["a,X,6:00,Y\u{200f},6:30"], []).contains(", such as Y to X.\n")
}

test "a name can't forge a line or control the terminal" {
  text = report(["\"a\nforged\",\"X\nforged\",6:00,Y\u{1b}[2J,6:30"], [])
  expect not text.contains("\nforged") and not text.contains("\u{1b}")
}

test "an unused stop is shown as the tables would show it" {
  (name, shown) = each(
    ("Z\u{200f}", "Z"),
    ("\u{200f} Z", " Z"),
    ("Z \u{200f}", "Z "),
    ("Old  Mill, Caf\u{e9}", "Old  Mill, Caf\u{e9}"),
    ("Z\nTHE NEW PLAN", "Z\u{fffd}THE NEW PLAN"),
    ("Z\u{1b}[2J", "Z\u{fffd}[2J"),
  )

  expect report(["a,X,6:00,\"{name}\",6:30"], []).contains("06:30  {shown}\n")
  expect report(["a,X,6:00,X,6:30"], [], unused_stops: [name, "Y"])
    .contains("which no trip uses.\n  {shown}\n  Y\n\nTHE NEW PLAN\n")
}
