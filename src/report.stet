// A schedule as the text that a planner reads.
import printf
import unicode
import ./bound { Role }
import ./clock
import ./plan { Plan }
import ./schedule { Schedule }
import ./timetable { Stop, Timetable, Trip }

pub fn render(schedule: Schedule, shows_old_days: Bool) -> Text {
  table = schedule.table
  if table.trips.is_empty() { return "The timetable has no trips, so it needs no buses.\n" }

  var sections: List<Text> = [comparison(schedule)]
  if unlisted_runs(table) is some(warning) { sections.push(warning) }
  sections.push("THE NEW PLAN\n{days(table, schedule.trimmed)}")
  if shows_old_days {
    sections.push("THE OLD PLAN\n{days(table, schedule.old_plan)}")
  }

  sections.push(evidence(schedule))
  sections.join("\n")
}

fn count_buses(count: Int) -> Text { count.with_noun("bus", "buses") }
fn count_minutes(count: Int) -> Text { count.with_noun("minute", "minutes") }

fn comparison(schedule: Schedule) -> Text {
  table = schedule.table
  rows: List<List<Text>> = [
    ["Plan", "Buses", "Empty minutes"],
    totals_row("Old: first available bus", table, schedule.old_plan),
    totals_row("Rematched", table, schedule.rematched),
    totals_row("New: rematched and trimmed", table, schedule.trimmed),
  ]

  saved = schedule.old_plan.fleet() - schedule.trimmed.fleet()
  extra = schedule.trimmed.empty_minutes(table) - schedule.old_plan.empty_minutes(table)
  fleet = if saved == 0 { "needs as many buses" } else { "saves {count_buses(saved)}" }
  driving = match extra.sign() {
    0 => "just as long"
    1 => "{count_minutes(extra)} more"
    else => "{count_minutes(-extra)} less"
  }

  trips = table.trips.size.with_noun("trip", "trips")
  """
    {trips}, with {count_minutes(table.recovery)} of recovery after each

    {unicode.format_table(rows, [:left, :right, :right])}
    The new plan {fleet}, and drives empty for {driving}.

    """
}

fn totals_row(name: Str, table: Timetable, plan: Plan) -> List<Text> {
  [name, "{plan.fleet()}", "{plan.empty_minutes(table)}"]
}

// A misspelled stop or a forgotten row can cost a bus, and the bound would still hold.
fn unlisted_runs(table: Timetable) -> Text? {
  starts = Set.of(table.trips.map(trip => trip.from))
  var count = 0, example: (Stop, Stop)? = none
  for from in Set.of(table.trips.map(trip => trip.to)) {
    for to in starts {
      if table.empty_minutes(from, to) is not none { continue }
      count += 1
      if example is none { example = (from, to) }
    }
  }

  (from, to) = try example
  pair = printf.replace_control_chars("{table.stops[from]} to {table.stops[to]}")
  """
    No empty run is listed for {count.with_noun("pair", "pairs")} of stops, such as {pair}.
    The plans and the bound assume that no bus can drive empty there.

    """
}

fn days(table: Timetable, plan: Plan) -> Text {
  var rows: List<List<Text>> = [["Bus", "Work", "Start", "From", "End", "To"]]
  for index, day in plan.days {
    if index > 0 { rows.push([]) }
    bus = "{index + 1}"
    for at, trip in day {
      if at > 0 and empty_run_cells(table, day[at - 1], trip) is some(cells) {
        rows.push([bus, "empty"] + cells)
      }

      rows.push([bus, "trip {table.trips[trip].id}"] + trip_cells(table, table.trips[trip]))
    }
  }

  unicode.format_table(rows, [:right])
}

fn trip_cells(table: Timetable, trip: Trip) -> List<Text> {
  [
    clock.format(trip.departs),
    table.stops[trip.from],
    clock.format(trip.arrives),
    table.stops[trip.to],
  ]
}

// The bus recovers first, and then drives. Returns none if it stays where it is.
fn empty_run_cells(table: Timetable, first: Size, second: Size) -> List<Text>? {
  from = table.trips[first].to
  to = table.trips[second].from
  minutes = table.empty_minutes_between(first, second)
  if from == to and minutes == 0 { return none }

  start = table.trips[first].arrives + table.recovery
  [clock.format(start), table.stops[from], clock.format(start + minutes), table.stops[to]]
}

fn evidence(schedule: Schedule) -> Text {
  table = schedule.table
  roles = schedule.bound.roles
  order = table.departure_order()
  var rows: List<List<Text>> = [["Role", "Trip", "Start", "From", "End", "To"]]
  for role in [Role.key, Role.bridge, Role.later] {
    for trip in order.filter(trip => roles[trip] == role) {
      rows.push([role.name, table.trips[trip].id] + trip_cells(table, table.trips[trip]))
    }
  }

  keys = roles.count(role => role == :key).with_noun("key trip", "key trips")
  bridges = roles.count(role => role == :bridge)
  fewest = count_buses(schedule.bound.fewest_buses())
  argument = if bridges == 0 {
    """
      Check that only a later trip can follow a key trip or a later trip.
      So no bus can run two key trips. With {keys}, that takes at least {fewest}.
      """
  } else {
    """
      Check that only a later trip or a bridge can follow a key trip or a later trip.
      So a bus has to run a bridge between any two of its key trips.
      With {keys} and {bridges.with_noun("bridge", "bridges")}, that takes at least {fewest}.
      """
  }

  "WHY FEWER BUSES CAN'T DO IT\n{argument}\n\n{unicode.format_table(rows, [])}"
}
