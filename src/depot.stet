// How a bus leaves the depot and comes back, and when it visits the depot between two trips. Each
// rule's spec is just above the function that follows it.
part of timetable

pub fn Timetable.longest_wait(self) -> Minutes? { (try @depot).longest_wait }
pub fn Timetable.rounding(self) -> Rounding? { (try @depot).rounding }

// Pull-outs and pull-ins

// A pull-out or a pull-in has no turning time. Returns none if it needs a run that isn't listed.
pub fn Timetable.pull_minutes(self, from: Stop, to: Stop) -> Minutes? {
  if from == to { 0 } else { @empty_runs.get((from, to)) }
}

pub fn Timetable.turning_minutes(self, stop: Stop) -> Minutes {
  @empty_runs.get((stop, stop)) else 0
}

// The minutes that are listed for the run from the depot to a trip, or 0 if none are.
pub spec fn listed_pull_out(table: Timetable, trip: Size) -> Int {
  (some(depot), some(served)) = (table.depot, table.trips.get(trip)) else return 0
  if served.from == depot.stop { 0 } else { table.empty_runs.get((depot.stop, served.from)) else 0 }
}

// Without a depot, a bus starts its day at its first trip and ends it at its last.
pub fn Timetable.pull_out_minutes(self, trip: Size) -> Minutes {
  claim result == listed_pull_out(self, trip)

  depot = @depot else return 0
  @pull_minutes(depot.stop, @trips[trip].from) else panic("the depot's runs are listed")
}

// The same for the run from a trip back to the depot.
pub spec fn listed_pull_in(table: Timetable, trip: Size) -> Int {
  (some(depot), some(served)) = (table.depot, table.trips.get(trip)) else return 0
  if served.to == depot.stop { 0 } else { table.empty_runs.get((served.to, depot.stop)) else 0 }
}

pub fn Timetable.pull_in_minutes(self, trip: Size) -> Minutes {
  claim result == listed_pull_in(self, trip)

  depot = @depot else return 0
  @pull_minutes(@trips[trip].to, depot.stop) else panic("the depot's runs are listed")
}

// Connections are planned by this time, so rounding has no say in them.
pub fn Timetable.latest_pull_out(self, trip: Size) -> Int {
  @trips[trip].departs - @pull_out_minutes(trip)
}

// When a bus leaves the depot for a trip. On a visit, it's `ready` once it's back and has turned.
// The time isn't rounded if the bus would have to leave before that, or stand too long at the stop.
pub fn Timetable.pull_out_start(self, trip: Size, ready: Int? = none) -> Int {
  latest = @latest_pull_out(trip)
  rounding = @rounding() else return latest
  if @depot?.stop == @trips[trip].from { return latest }

  rounded = latest - latest.floor_mod(rounding)
  is_too_soon = ready is some(earliest) and rounded < earliest
  waits_too_long = @longest_wait() is some(longest) and latest - rounded > longest
  if is_too_soon or waits_too_long { latest } else { rounded }
}

// Visits

// A visit is a pull-in, the depot's turning time and a pull-out. Only a pull between two different
// stops needs a listed run.
pub spec fn listed_visit(table: Timetable, from: Stop, to: Stop) -> Int? {
  depot = (try table.depot).stop
  pull_in: Int = if from == depot { 0 } else { try table.empty_runs.get((from, depot)) }
  pull_out: Int = if to == depot { 0 } else { try table.empty_runs.get((depot, to)) }
  pull_in + (table.empty_runs.get((depot, depot)) else 0) + pull_out
}

// Returns none if a bus can't go between these stops by way of the depot.
pub fn Timetable.minutes_via_depot(self, from: Stop, to: Stop) -> Int? {
  claim result == listed_visit(self, from, to)

  depot = (try @depot).stop
  pull_in = try @pull_minutes(from, depot)
  pull_out = try @pull_minutes(depot, to)
  pull_in + @turning_minutes(depot) + pull_out
}

// Whether a bus that's ready at one stop has time to visit the depot before it's due at another.
pub spec fn can_visit(table: Timetable, from: Stop, ready: Int, to: Stop, due: Int) -> Bool {
  listed_visit(table, from, to) is some(minutes) and ready + minutes <= due
}

// If there's time for both ways, a bus goes directly unless the visit has fewer empty minutes, or
// going directly would leave it waiting for more than the longest wait.
pub spec fn visits(table: Timetable, first: Trip, second: Trip) -> Bool {
  ready = first.arrives + table.recovery
  if not can_visit(table, first.to, ready, second.from, second.departs) { return false }
  if not can_go_directly(table, first.to, ready, second.from, second.departs) { return true }

  direct = table.empty_runs.get((first.to, second.from)) else 0
  (listed_visit(table, first.to, second.from) else 0) < direct
    or (table.longest_wait() is some(longest) and second.departs - (ready + direct) > longest)
}

// Returns the visit's minutes if a bus goes by way of the depot between these trips.
pub fn Timetable.chosen_visit(self, first: Trip, second: Trip) -> Minutes? {
  claim result
    == if visits(self, first, second) { listed_visit(self, first.to, second.from) } else { none }

  visit = try @minutes_via_depot(first.to, second.from)
  spare = second.departs - first.arrives - @recovery
  if visit > spare { return none }

  direct = @empty_minutes(first.to, second.from) else return visit
  waits_too_long = @longest_wait() is some(longest) and spare - direct > longest
  if visit < direct or waits_too_long { visit } else { none }
}

// The minutes that are listed for the way that a bus goes between two trips, or 0 if none are.
pub spec fn listed_minutes(table: Timetable, first: Size, second: Size) -> Int {
  if first >= table.trips.size or second >= table.trips.size { return 0 }
  (from, to) = (table.trips[first].to, table.trips[second].from)
  if visits(table, table.trips[first], table.trips[second]) {
    listed_visit(table, from, to) else 0
  } else {
    table.empty_runs.get((from, to)) else 0
  }
}

// For two trips that are known to connect.
pub fn Timetable.empty_minutes_between(self, first: Size, second: Size) -> Minutes {
  claim result == listed_minutes(self, first, second)

  @chosen_visit(@trips[first], @trips[second])
    else @empty_minutes(@trips[first].to, @trips[second].from)
    else panic("a connection has an empty run")
}
