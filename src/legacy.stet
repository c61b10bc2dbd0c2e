// Calls the old Go module in dispatch/. legacy.go answers the port.
import ./timetable { Minutes, Stop, Timetable }

pub data Journey { from: Stop, departs: Int, to: Stop, arrives: Int }
pub data EmptyRun { from: Stop, to: Stop, minutes: Size }

// A timetable without its names. Each journey has the index of the trip that it stands for.
//
// The old test knows nothing of depots. So with one, each trip also has a round trip, from the
// start of its pull-out to the end of its pull-in. A visit is a connection between two of those.
pub data Service {
  journeys: List<Journey>,
  round_trips: List<Journey>,
  empty_runs: List<EmptyRun>,
  recovery: Minutes,
}

pub fn Service.of(table: Timetable) -> Service {
  Service {
    journeys: table.trips.map(trip => Journey {
      from: trip.from,
      departs: trip.departs,
      to: trip.to,
      arrives: trip.arrives,
    }),
    round_trips: round_trips(table),
    empty_runs: table.empty_runs.map(((from, to), minutes) => EmptyRun { from, to, minutes }),
    recovery: table.recovery,
  }
}

fn round_trips(table: Timetable) -> List<Journey> {
  depot = table.depot else return []
  List.filled_by(table.trips.size, trip => Journey {
    from: depot.stop,
    departs: table.latest_pull_out(trip),
    to: depot.stop,
    arrives: table.trips[trip].arrives + table.pull_in_minutes(trip),
  })
}

pub port Legacy {
  // The old plan, as each bus's trips.
  first_available(service: Service) readonly -> List<List<Size>>

  // For each trip, the first trip in each queue that the old test lets follow it directly. A queue
  // is one stop's departures in order of time.
  earliest_followers(service: Service, queues: [List<Size>]) readonly -> List<List<Size>>

  // For each trip, how many of `pull_outs` leave too soon to follow it after a visit. Those are
  // trips, in the order that they leave the depot.
  missed_pull_outs(service: Service, pull_outs: [Size]) readonly -> List<Size>

  // Whether the old test passes every connection in these days, directly or by a visit.
  accepts(service: Service, days: [List<Size>]) readonly -> Bool
}
