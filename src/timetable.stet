// The work to be done, and the rule for what a bus can do next.

pub type Minutes = Int where 0 <= it <= 4_294_967_295

// Minutes since the service day began, up to the last time that HH:MM can spell.
pub type Time = Int where 0 <= it < 100 * 60

// An index into a timetable's `stops`.
pub type Stop = Size

// A trip takes time, so no bus can loop back to a trip that it has already run.
pub data Trip { id: Text, from: Stop, departs: Time, to: Stop, arrives: Time }
  where departs < arrives

// Other modules refer to a trip by its index in `trips`.
pub data Timetable {
  stops: List<Text>,
  trips: List<Trip>,
  empty_runs: Map<(Stop, Stop), Minutes>,
  recovery: Minutes,
}

// Returns none if a bus can't drive empty between these stops.
pub fn Timetable.empty_minutes(self, from: Stop, to: Stop) -> Minutes? {
  if @empty_runs.get((from, to)) is some(minutes) { return minutes }
  if from == to { 0 } else { none }
}

// For two trips that are known to connect.
pub fn Timetable.empty_minutes_between(self, first: Size, second: Size) -> Minutes {
  @empty_minutes(@trips[first].to, @trips[second].from) else panic("a connection has an empty run")
}

// The spec's rule, which plans are checked against. They're made with the old Go module's test.
pub fn Timetable.allows(self, first: Trip, second: Trip) -> Bool {
  // A bus is never on two trips at once, and never loses its recovery minutes.
  claim if result { first.departs < first.arrives <= second.departs - @recovery }

  // It only changes stops by a listed run, which it has time for.
  claim if result and first.to != second.from {
    @empty_runs.get((first.to, second.from)) is some(minutes)
      and first.arrives + @recovery + minutes <= second.departs
  }

  // Nothing else rules a connection out.
  claim result == match @empty_runs.get((first.to, second.from)) {
    some(minutes) => first.arrives + @recovery + minutes <= second.departs
    none => first.to == second.from and first.arrives + @recovery <= second.departs
  }

  spare = second.departs - first.arrives - @recovery
  spare >= 0 and @empty_minutes(first.to, second.from) is some(needed) and needed <= spare
}

// The trips' indexes in order of departure. Trips that leave together keep the file's order.
pub fn Timetable.departure_order(self) -> List<Size> {
  claim every trip in result { trip < @trips.size }
  claim every trip in 0..@trips.size { result.count_of(trip) == 1 }

  var order = List<Size>()
  for trip in 0..@trips.size { order.push(trip) }
  order.sort_by_int(trip => @trips[trip].departs)
  order
}
