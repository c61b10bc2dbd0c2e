// The work to be done, and the rule for what a bus can do next.

pub type Minutes = Int where 0 <= it <= 4_294_967_295

// Minutes since the service day began, up to the last time that HH:MM can spell.
pub type Time = Int where 0 <= it < 100 * 60

// An index into a timetable's `stops`.
pub type Stop = Size

// A trip takes time, so no bus can loop back to a trip that it has already run.
pub data Trip { id: Text, from: Stop, departs: Time, to: Stop, arrives: Time }
  where departs < arrives

// Buses leave the depot at multiples of this many minutes, where they can.
pub type Rounding = Int where 1 <= it <= 60

// With no `longest_wait`, a bus may wait at a stop for any time.
pub data Depot { stop: Stop, longest_wait: Minutes? = none, rounding: Rounding? = none }

// Other modules refer to a trip by its index in `trips`.
pub data Timetable {
  stops: List<Text>,
  trips: List<Trip>,
  empty_runs: Map<(Stop, Stop), Minutes>,
  recovery: Minutes,
  depot: Depot? = none,
}

// Returns none if a bus can't drive empty between these stops.
pub fn Timetable.empty_minutes(self, from: Stop, to: Stop) -> Minutes? {
  if @empty_runs.get((from, to)) is some(minutes) { return minutes }
  if from == to { 0 } else { none }
}

// A pull-out or a pull-in has no turning time. Returns none if it needs a run that isn't listed.
pub fn Timetable.pull_minutes(self, from: Stop, to: Stop) -> Minutes? {
  if from == to { 0 } else { @empty_runs.get((from, to)) }
}

pub fn Timetable.turning_minutes(self, stop: Stop) -> Minutes {
  @empty_runs.get((stop, stop)) else 0
}

// Returns none if a bus can't go between these stops by way of the depot.
pub fn Timetable.visit_minutes(self, from: Stop, to: Stop) -> Int? {
  claim result == listed_visit(self, from, to)

  depot = (try @depot).stop
  pull_in = try @pull_minutes(from, depot)
  pull_out = try @pull_minutes(depot, to)
  pull_in + @turning_minutes(depot) + pull_out
}

// A visit is a pull-in, the depot's turning time and a pull-out. Only a pull between two different
// stops needs a listed run.
pub spec fn listed_visit(table: Timetable, from: Stop, to: Stop) -> Int? {
  depot = (try table.depot).stop
  pull_in: Int = if from == depot { 0 } else { try table.empty_runs.get((from, depot)) }
  pull_out: Int = if to == depot { 0 } else { try table.empty_runs.get((depot, to)) }
  pull_in + (table.empty_runs.get((depot, depot)) else 0) + pull_out
}

// Whether a bus that's ready at one stop has time to visit the depot before it's due at another.
pub spec fn can_visit(table: Timetable, from: Stop, ready: Int, to: Stop, due: Int) -> Bool {
  listed_visit(table, from, to) is some(minutes) and ready + minutes <= due
}

// Or to go directly, by a listed run unless it's there already.
pub spec fn can_go_directly(table: Timetable, from: Stop, ready: Int, to: Stop, due: Int) -> Bool {
  match table.empty_runs.get((from, to)) {
    some(minutes) => ready + minutes <= due
    none => from == to and ready <= due
  }
}

// Returns the visit's minutes if a bus goes by way of the depot between these trips.
pub fn Timetable.visit_between(self, first: Trip, second: Trip) -> Minutes? {
  visit = try @visit_minutes(first.to, second.from)
  spare = second.departs - first.arrives - @recovery
  if visit > spare { return none }

  direct = @empty_minutes(first.to, second.from) else return visit
  waits_too_long = @longest_wait() is some(longest) and spare - direct > longest
  if visit < direct or waits_too_long { visit } else { none }
}

pub fn Timetable.longest_wait(self) -> Minutes? { (try @depot).longest_wait }
pub fn Timetable.rounding(self) -> Rounding? { (try @depot).rounding }

// For two trips that are known to connect.
pub fn Timetable.empty_minutes_between(self, first: Size, second: Size) -> Minutes {
  @visit_between(@trips[first], @trips[second])
    else @empty_minutes(@trips[first].to, @trips[second].from)
    else panic("a connection has an empty run")
}

// Without a depot, a bus starts its day at its first trip and ends it at its last.
pub fn Timetable.pull_out_minutes(self, trip: Size) -> Minutes {
  depot = @depot else return 0
  @pull_minutes(depot.stop, @trips[trip].from) else panic("the depot's runs are listed")
}

// Connections are planned by this time, so rounding has no say in them.
pub fn Timetable.latest_pull_out(self, trip: Size) -> Int {
  @trips[trip].departs - @pull_out_minutes(trip)
}

// When a bus leaves the depot for a trip. On a visit, it's `ready` once it's back and has turned.
// The time isn't rounded if the bus would have to leave before that, or stand too long at the stop.
pub fn Timetable.pull_out_start(self, trip: Size, ready: Int? = none) -> Int {
  latest = @latest_pull_out(trip)
  rounding = @rounding() else return latest
  if @depot?.stop == @trips[trip].from { return latest }

  rounded = latest - latest.floor_mod(rounding)
  is_too_soon = ready is some(earliest) and rounded < earliest
  waits_too_long = @longest_wait() is some(longest) and latest - rounded > longest
  if is_too_soon or waits_too_long { latest } else { rounded }
}

pub fn Timetable.pull_in_minutes(self, trip: Size) -> Minutes {
  depot = @depot else return 0
  @pull_minutes(@trips[trip].to, depot.stop) else panic("the depot's runs are listed")
}

// The spec's rule, which plans are checked against. They're made with the old Go module's test.
pub fn Timetable.allows(self, first: Trip, second: Trip) -> Bool {
  // A bus is never on two trips at once, and never loses its recovery minutes.
  claim if result { first.departs < first.arrives <= second.departs - @recovery }

  // It only changes stops by a listed run or a visit, which it has time for.
  spec ready = first.arrives + @recovery
  claim if result and first.to != second.from {
    (@empty_runs.get((first.to, second.from)) is some(minutes)
        and ready + minutes <= second.departs)
      or can_visit(self, first.to, ready, second.from, second.departs)
  }

  // Nothing else rules a connection out.
  claim result
    == (can_go_directly(self, first.to, ready, second.from, second.departs)
      or can_visit(self, first.to, ready, second.from, second.departs))

  spare = second.departs - first.arrives - @recovery
  if spare < 0 { return false }
  if @empty_minutes(first.to, second.from) is some(direct) and direct <= spare { return true }
  @visit_minutes(first.to, second.from) is some(visit) and visit <= spare
}

// The stops where trips start, and those where they end.
pub fn Timetable.start_stops(self) -> Set<Stop> { Set.of(@trips.map(trip => trip.from)) }
pub fn Timetable.end_stops(self) -> Set<Stop> { Set.of(@trips.map(trip => trip.to)) }

// The trips' indexes in order of departure. Trips that leave together keep the file's order.
pub fn Timetable.departure_order(self) -> List<Size> {
  claim every trip in result { trip < @trips.size }
  claim every trip in 0..@trips.size { result.count_of(trip) == 1 }

  var order = List<Size>()
  for trip in 0..@trips.size { order.push(trip) }
  order.sort_by_int(trip => @trips[trip].departs)
  order
}
