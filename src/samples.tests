// Timetables that the tests share, and their old plans.
import random
import ./input/depot_checks
import ./input/runs_file
import ./input/trips_file
import ./legacy { Legacy, Service }
import ./plan { Plan }
import ./timetable { Depot, Minutes, Rounding, Stop, Timetable, Trip }

// Reads the rows of the two files, without their headers.
pub fn written(
  trips: [Str],
  empty_runs: [Str],
  recovery: Minutes,
  depot: Str? = none,
  longest_wait: Minutes? = none,
) -> Timetable {
  var table = trips_file.read_trips("trip,from,departs,to,arrives\n{trips.join("\n")}", recovery)
  if depot is some(name) {
    table.depot = Depot { stop: depot_checks.depot_stop(name, edit table.stops), longest_wait }
  }

  runs = runs_file.read_empty_runs("from,to,minutes\n{empty_runs.join("\n")}", table.stops)
  table.empty_runs = runs.applied
  table
}

pub fn old_plan(table: Timetable) -> Plan {
  Plan { days: Legacy.first_available(Service.of(table)) }
}

const airport_trips = [
  "a,Airport,6:00,Market,6:30",
  "b,Airport,6:00,Harbor,6:30",
  "c,Harbor,6:45,Airport,7:20",
  "d,Market,6:50,Airport,7:20",
]

// The old plan sends a's bus empty to run c, where b's is waiting. That leaves none for d.
pub fn greedy_trap() -> Timetable { written(airport_trips, ["Market,Harbor,10"], recovery: 5) }

// Harbor to Market is listed too, so the two buses can pass each other empty.
pub fn crossing() -> Timetable {
  written(airport_trips, ["Market,Harbor,10", "Harbor,Market,10"], recovery: 5)
}

// A crowded, unsorted timetable with many ties. Its empty runs may be missing, one-way, free, or
// slower than a trip between the same stops.
pub fn drawn(seed: u64, trip_count: Size) -> Timetable {
  var rng = random.new(seed)
  stop_count = 1 + rng.below(5)
  span = 1 + rng.below(6 * trip_count + 1)
  listed_quarters = rng.below(5)

  var empty_runs = Map<(Stop, Stop), Minutes>(), trips = List<Trip>()
  for from in 0..stop_count {
    for to in 0..stop_count {
      if rng.below(4) < listed_quarters { empty_runs[(from, to)] = rng.below(9) }
    }
  }

  for number in 0..trip_count {
    departs = rng.below(span)
    trips.push(Trip {
      id: "t{number}",
      from: rng.below(stop_count),
      departs,
      to: rng.below(stop_count),
      arrives: departs + 1 + rng.below(6),
    })
  }

  stops = List.filled_by(stop_count, stop => "s{stop}")
  Timetable { stops, trips, empty_runs, recovery: rng.below(3) }
}

// Adds a depot, which may be one of the timetable's stops and may have a turning time.
pub fn with_depot(take table: Timetable, seed: u64, longest_wait: Minutes? = none) -> Timetable {
  var rng = random.new(~seed)
  depot = rng.below(table.stops.size + 1)
  if depot == table.stops.size { table.stops.push("Yard") }

  longest_pull = rng.below(9)
  for stop in 0..table.stops.size {
    if stop == depot and rng.below(2) == 0 { continue }
    table.empty_runs[(depot, stop)] = rng.below(longest_pull + 1)
    table.empty_runs[(stop, depot)] = rng.below(longest_pull + 1)
  }

  table.depot = Depot { stop: depot, longest_wait }
  table
}

pub fn with_rounding(take table: Timetable, rounding: Rounding) -> Timetable {
  edit depot = table.depot else panic("rounding needs a depot")
  depot.rounding = rounding
  table
}

// The test that calls this runs on a drawn timetable, then with a depot, and then with a longest
// wait.
pub fn each_kind(seed: u64, trip_count: Size) -> Timetable {
  table = drawn(seed, trip_count)
  match each(0..3) {
    0 => table
    1 => with_depot(table, seed)
    else => with_depot(table, seed, longest_wait: random.new(seed ^ 1).below(trip_count + 1))
  }
}
