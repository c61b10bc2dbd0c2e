// The work to be done, and the rule for what a bus can do next.
part depot

pub type Minutes = Int where 0 <= it <= 4_294_967_295

// Minutes since the service day began, up to the last time that HH:MM can spell.
pub type Time = Int where 0 <= it < 100 * 60

// An index into a timetable's `stops`.
pub type Stop = Size

// A trip takes time, so no bus can loop back to a trip that it has already run.
pub data Trip { id: Text, from: Stop, departs: Time, to: Stop, arrives: Time }
  where departs < arrives

// Buses leave the depot at multiples of this many minutes, where they can.
pub type Rounding = Int where 1 <= it <= 60

// With no `longest_wait`, a bus may wait at a stop for any time.
pub data Depot { stop: Stop, longest_wait: Minutes? = none, rounding: Rounding? = none }

// Other modules refer to a trip by its index in `trips`.
pub data Timetable {
  stops: List<Text>,
  trips: List<Trip>,
  empty_runs: Map<(Stop, Stop), Minutes>,
  recovery: Minutes,
  depot: Depot? = none,
}

// Returns none if a bus can't drive empty between these stops.
pub fn Timetable.empty_minutes(self, from: Stop, to: Stop) -> Minutes? {
  if @empty_runs.get((from, to)) is some(minutes) { return minutes }
  if from == to { 0 } else { none }
}

// Whether a bus that's ready at one stop has time to go directly to another before it's due there.
// That takes a listed run, unless it's there already.
pub spec fn can_go_directly(table: Timetable, from: Stop, ready: Int, to: Stop, due: Int) -> Bool {
  match table.empty_runs.get((from, to)) {
    some(minutes) => ready + minutes <= due
    none => from == to and ready <= due
  }
}

// The spec's rule, which plans are checked against. They're made with the old Go module's test.
pub fn Timetable.allows(self, first: Trip, second: Trip) -> Bool {
  // A bus is never on two trips at once, and never loses its recovery minutes.
  claim if result { first.departs < first.arrives <= second.departs - @recovery }

  // It only changes stops by a listed run or a visit, which it has time for.
  spec ready = first.arrives + @recovery
  claim if result and first.to != second.from {
    (@empty_runs.get((first.to, second.from)) is some(minutes)
        and ready + minutes <= second.departs)
      or can_visit(self, first.to, ready, second.from, second.departs)
  }

  // Nothing else rules a connection out.
  claim result
    == (can_go_directly(self, first.to, ready, second.from, second.departs)
      or can_visit(self, first.to, ready, second.from, second.departs))

  spare = second.departs - first.arrives - @recovery
  if spare < 0 { return false }
  if @empty_minutes(first.to, second.from) is some(direct) and direct <= spare { return true }
  @minutes_via_depot(first.to, second.from) is some(visit) and visit <= spare
}

// The stops where trips start, and those where they end.
pub fn Timetable.start_stops(self) -> Set<Stop> { Set.of(@trips.map(trip => trip.from)) }
pub fn Timetable.end_stops(self) -> Set<Stop> { Set.of(@trips.map(trip => trip.to)) }

// The trips' indexes in order of departure. Trips that leave together keep the file's order.
pub fn Timetable.departure_order(self) -> List<Size> {
  claim every trip in result { trip < @trips.size }
  claim every trip in 0..@trips.size { result.count_of(trip) == 1 }

  var order = List<Size>()
  for trip in 0..@trips.size { order.push(trip) }
  order.sort_by_int(trip => @trips[trip].departs)
  order
}
