// A schedule as the text that a planner reads.
import unicode
import ./bound { Bound, Role }
import ./clock
import ./input/runs_file { IgnoredRuns }
import ./names { as_shown }
import ./plan { Plan, empty_driving, is_workable }
import ./roster { Span, Line }
import ./schedule { Schedule }
import ./timetable { Stop, Timetable, Trip }

pub fn render(schedule: Schedule, ignored: IgnoredRuns, shows_old_days: Bool) -> Text {
  // Each plan's heading has its own days under it, and nothing else. No section is left out.
  claim if schedule.table.trips.size > 0 {
    notice = if ignored.count > 0 { ignored_runs(ignored) + "\n" } else { "" }
    new_days = "THE NEW PLAN\n" + days(schedule.table, schedule.trimmed) + "\n"
    old_days = "THE OLD PLAN\n" + days(schedule.table, schedule.old_plan) + "\n"
    result.starts_with(comparison(schedule))
      and result.ends_with(
        notice + new_days + (if shows_old_days { old_days } else { "" }) + evidence(schedule)
      )
  }

  table = schedule.table
  if table.trips.is_empty() { return "The timetable has no trips, so it needs no buses.\n" }

  var sections: List<Text> = [comparison(schedule)]
  if unlisted_runs(table) is some(warning) { sections.push(warning) }
  if ignored.count > 0 { sections.push(ignored_runs(ignored)) }
  sections.push("THE NEW PLAN\n{days(table, schedule.trimmed)}")
  if shows_old_days {
    sections.push("THE OLD PLAN\n{days(table, schedule.old_plan)}")
  }

  sections.push(evidence(schedule))
  sections.join("\n")
}

fn count_buses(count: Int) -> Text {
  claim result.starts_with(decimal_with_commas(count) + " bus")

  count.with_noun("bus", "buses")
}

fn count_minutes(count: Int) -> Text { count.with_noun("minute", "minutes") }

// The cells give a plan's name, its buses, and the sum of its listed empty runs.
spec fn shows_totals(cells: [Text], name: [u8], table: Timetable, plan: Plan) -> Bool {
  cells.size == 3
    and cells[0] == name
    and cells[1] == signed_decimal(plan.days.size)
    and cells[2] == signed_decimal(empty_driving(table, plan.days))
}

fn comparison(schedule: Schedule) -> Text {
  claim any unicode.format_table(shown, _) returned text {
    result.contains(text)
      and shown.size == 4
      and shows_totals(shown[1], "Old: first available bus", schedule.table, schedule.old_plan)
      and shows_totals(shown[2], "Rematched", schedule.table, schedule.rematched)
      and shows_totals(shown[3], "New: rematched and trimmed", schedule.table, schedule.trimmed)
  }

  table = schedule.table
  rows: List<List<Text>> = [
    ["Plan", "Buses", "Empty minutes"],
    totals_row("Old: first available bus", table, schedule.old_plan),
    totals_row("Rematched", table, schedule.rematched),
    totals_row("New: rematched and trimmed", table, schedule.trimmed),
  ]

  saved = schedule.old_plan.fleet() - schedule.trimmed.fleet()
  extra = schedule.trimmed.empty_minutes(table) - schedule.old_plan.empty_minutes(table)
  fleet = if saved == 0 { "needs as many buses" } else { "saves {count_buses(saved)}" }
  driving = match extra.sign() {
    0 => "just as long"
    1 => "{count_minutes(extra)} more"
    else => "{count_minutes(-extra)} less"
  }

  trips = table.trips.size.with_noun("trip", "trips")
  """
    {trips}, with {count_minutes(table.recovery)} of recovery after each
    {depot_heading(table)}
    {unicode.format_table(rows, [:left, :right, :right])}
    The new plan {fleet}, and drives empty for {driving}.

    """
}

// Its lines go directly under the report's first.
fn depot_heading(table: Timetable) -> Text {
  depot = table.depot else return ""
  var heading = "Depot: {as_shown(table.stops[depot.stop])}\n"
  if depot.longest_wait is some(wait) { heading.add("Longest wait: {count_minutes(wait)}\n") }
  if depot.rounding is some(step) { heading.add("Pull-out rounding: {count_minutes(step)}\n") }
  heading
}

fn totals_row(name: Str, table: Timetable, plan: Plan) -> List<Text> {
  claim shows_totals(result, name, table, plan)

  [name, "{plan.fleet()}", "{plan.empty_minutes(table)}"]
}

// A misspelled stop or a forgotten row can cost a bus, and the bound would still hold.
fn unlisted_runs(table: Timetable) -> Text? {
  starts = table.start_stops()
  var count = 0, example: (Stop, Stop)? = none
  for from in table.end_stops() {
    for to in starts {
      if table.empty_minutes(from, to) is not none { continue }
      count += 1
      if example is none { example = (from, to) }
    }
  }

  (from, to) = try example
  pair = "{as_shown(table.stops[from])} to {as_shown(table.stops[to])}".trim()
  assumption = if table.depot is none {
    "no bus can drive empty there"
  } else {
    "a bus has to go by way of the depot"
  }

  """
    No empty run is listed for {count.with_noun("pair", "pairs")} of stops, such as {pair}.
    The plans and the bound assume that {assumption}.

    """
}

// A misspelled stop looks just like another timetable's, so only the reader can tell which it is.
fn ignored_runs(ignored: IgnoredRuns) -> Text {
  claim result.starts_with("The plans ignore " + decimal_with_commas(ignored.count) + " empty run")
  claim any unicode.format_table(shown, _) returned text {
    result.ends_with(text)
      and shown.size == ignored.stops.size
      and every at, stop in ignored.stops { shown[at] == ["", stop] }
  }

  runs = ignored.count.with_noun("empty run", "empty runs")

  // An empty first column indents the names by two spaces.
  "The plans ignore {runs}. Check the spelling of each stop below, which no trip uses.\n"
    + unicode.format_table(ignored.stops.map(stop => ["", stop]), [])
}

// The cells are those under Start, From, End and To.
spec fn shows_span(cells: [Text], table: Timetable, span: Span) -> Bool {
  cells.size == 4
    and clock.shows(cells[0], span.start)
    and table.stops.get(span.from) == cells[1]
    and clock.shows(cells[2], span.end)
    and table.stops.get(span.to) == cells[3]
}

spec fn shows_line(cells: [Text], table: Timetable, line: Line) -> Bool {
  cells.size == 6
    and cells[0] == signed_decimal(line.bus)
    and shows_span(cells[2..], table, line.span)
    and match line.work {
      :trip(trip) => trip < table.trips.size and cells[1] == "trip " + table.trips[trip].id
      :empty | :turn => cells[1] == "empty"
      :pull_in => cells[1] == "pull-in"
      :pull_out => cells[1] == "pull-out"
    }
}

// Apart from the header and blank rows, there's a row for each line, in order.
spec fn shows_lines(rows: [List<Text>], table: Timetable, lines: [Line]) -> Bool {
  filled = rows.filter(row => row.size > 0)
  filled.size == 1 + lines.size
    and every at, line in lines { shows_line(filled[at + 1], table, line) }
}

fn days(table: Timetable, plan: Plan) -> Text {
  proved require is_workable(table, plan)
  claim any unicode.format_table(shown, _) returned text {
    result == text and shows_lines(shown, table, roster.lines(table, plan))
  }

  unicode.format_table(day_rows(table, roster.lines(table, plan)), [:right])
}

fn day_rows(table: Timetable, lines: [Line]) -> List<List<Text>> {
  claim shows_lines(result, table, lines)

  var rows: List<List<Text>> = [["Bus", "Work", "Start", "From", "End", "To"]]
  for at, line in lines {
    if at > 0 and line.bus != lines[at - 1].bus { rows.push([]) }
    rows.push(line_cells(table, line))
  }

  rows
}

fn line_cells(table: Timetable, line: Line) -> List<Text> {
  claim shows_line(result, table, line)

  work: Text = match line.work {
    :trip(trip) => "trip {table.trips[trip].id}"
    :empty | :turn => "empty"
    :pull_in => "pull-in"
    :pull_out => "pull-out"
  }

  ["{line.bus}", work] + span_cells(table, line.span)
}

fn span_cells(table: Timetable, span: Span) -> List<Text> {
  claim shows_span(result, table, span)

  [clock.format(span.start), table.stops[span.from], clock.format(span.end), table.stops[span.to]]
}

// Each trip that has a part in the bound is listed once, and no other is.
spec fn lists_roles(trips: [Size], roles: [Role]) -> Bool {
  (every trip in trips { trip < roles.size })
    and every trip, role in roles { trips.count_of(trip) == Int(role != :other) }
}

spec fn shows_role(cells: [Text], table: Timetable, role: Role, trip: Trip) -> Bool {
  cells.size == 6
    and cells[0] == role.name
    and cells[1] == trip.id
    and shows_span(cells[2..], table, Span {
      start: trip.departs,
      from: trip.from,
      end: trip.arrives,
      to: trip.to,
    })
}

// After the header, there's a row for each of `trips`, in order.
spec fn shows_roles(rows: [List<Text>], table: Timetable, roles: [Role], trips: [Size]) -> Bool {
  rows.size == 1 + trips.size and every at, trip in trips {
    trip < roles.size
      and trip < table.trips.size
      and shows_role(rows[at + 1], table, roles[trip], table.trips[trip])
  }
}

fn evidence(schedule: Schedule) -> Text {
  claim result.starts_with("WHY FEWER BUSES CAN'T DO IT\n" + argument(schedule.bound))
  claim any unicode.format_table(shown, _) returned text {
    result.ends_with(text) and any trips_by_role(_, _) returned trips {
      lists_roles(trips, schedule.bound.roles)
        and shows_roles(shown, schedule.table, schedule.bound.roles, trips)
    }
  }

  roles = schedule.bound.roles
  rows = role_rows(schedule.table, roles, trips_by_role(schedule.table, roles))
  "WHY FEWER BUSES CAN'T DO IT\n{argument(schedule.bound)}\n\n{unicode.format_table(rows, [])}"
}

fn trips_by_role(table: Timetable, roles: [Role]) -> List<Size> {
  proved require roles.size == table.trips.size
  claim lists_roles(result, roles)

  order = table.departure_order()
  order.filter(trip => roles[trip] == :key)
    + order.filter(trip => roles[trip] == :bridge)
    + order.filter(trip => roles[trip] == :later)
}

fn role_rows(table: Timetable, roles: [Role], trips: [Size]) -> List<List<Text>> {
  claim shows_roles(result, table, roles, trips)

  var rows: List<List<Text>> = [["Role", "Trip", "Start", "From", "End", "To"]]
  for trip in trips {
    rows.push(
      [roles[trip].name, table.trips[trip].id] + span_cells(table, Span.of(table.trips[trip]))
    )
  }

  rows
}

fn argument(bound: Bound) -> Text {
  // It asks the reader to check the rule that the bound obeys, and draws the true conclusion.
  claim result.starts_with(
    if bound.roles.has(:bridge) {
      "Check that only a later trip or a bridge can follow a key trip or a later trip."
    } else {
      "Check that only a later trip can follow a key trip or a later trip."
    }
  )

  claim result.ends_with("takes at least " + count_buses(bound.fewest_buses()) + ".")

  roles = bound.roles
  keys = roles.count(role => role == :key).with_noun("key trip", "key trips")
  bridges = roles.count(role => role == :bridge)
  fewest = count_buses(bound.fewest_buses())
  if bridges == 0 {
    """
      Check that only a later trip can follow a key trip or a later trip.
      So no bus can run two key trips. With {keys}, that takes at least {fewest}.
      """
  } else {
    """
      Check that only a later trip or a bridge can follow a key trip or a later trip.
      So a bus has to run a bridge between any two of its key trips.
      With {keys} and {bridges.with_noun("bridge", "bridges")}, that takes at least {fewest}.
      """
  }
}
