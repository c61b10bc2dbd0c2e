// Checks that the depot has a stop's name, and the runs that its buses need.
import ../names { BadName, Numbering, are_distinct, has_no_ditto, names_stop }
import ../timetable { Stop, Timetable }

pub type BadDepot = bad_name(BadName) | missing_runs(count: Size, from: Text, to: Text)

BadDepot is Shown {
  fn text(self) -> LogLine {
    match self {
      :bad_name(:blank) => "--depot is blank"
      :bad_name(:ditto) => "for --depot, write the stop's name instead of a ditto mark"
      :bad_name(:lookalike | :two_spellings(_, _)) =>
        "--depot looks like a stop in the trips file, but its characters differ"
      :missing_runs(count, from, to) => {
        runs: LogLine = if count == 1 { "1 empty run is" } else { "{count} empty runs are" }
        "{runs} missing to or from the depot, such as {from} to {to}"
      }
    }
  }
}

// Finds the depot among the stops, or adds it after them.
pub fn depot_stop(name: Str, edit stops: List<Text>) -> Stop {
  proved require are_distinct(stops)
  claim if succeeds {
    names_stop(stops, result, name.trim()) and are_distinct(stops)
  }

  claim if succeeds {
    stops == old stops or (stops == old stops + [name.trim()] and result == (old stops).size)
  }

  claim if succeeds and has_no_ditto(old stops) { has_no_ditto(stops) }

  var numbers = Numbering.of(stops)
  stop = numbers.number_stop(name.trim()) catch e { fail BadDepot.bad_name(e) }
  stops = numbers.names
  stop
}

// A bus can get from any depot to every trip, and back.
pub spec fn lists_depot_runs(table: Timetable) -> Bool {
  depot = table.depot else return true
  every trip in table.trips {
    (trip.from == depot.stop or table.empty_runs.has((depot.stop, trip.from)))
      and (trip.to == depot.stop or table.empty_runs.has((trip.to, depot.stop)))
  }
}

pub fn check_depot_runs(table: Timetable) {
  claim succeeds == lists_depot_runs(table)

  depot = table.depot else return
  var missing = Set<(Stop, Stop)>()
  for trip in table.trips {
    if table.pull_minutes(depot.stop, trip.from) is none { missing.add((depot.stop, trip.from)) }
    if table.pull_minutes(trip.to, depot.stop) is none { missing.add((trip.to, depot.stop)) }
  }

  (from, to) = missing.keys().first() else return
  fail BadDepot.missing_runs(missing.size, table.stops[from], table.stops[to])
}
