// Calls the old Go module in dispatch/. legacy.go answers the port.
import ./timetable { Minutes, Stop, Timetable }

pub data Journey { from: Stop, departs: Minutes, to: Stop, arrives: Minutes }
pub data EmptyRun { from: Stop, to: Stop, minutes: Size }

// A timetable without its names. Each journey has the index of the trip that it stands for.
pub data Service { journeys: List<Journey>, empty_runs: List<EmptyRun>, recovery: Minutes }

pub fn Service.of(table: Timetable) -> Service {
  Service {
    journeys: table.trips.map(trip => Journey {
      from: trip.from,
      departs: trip.departs,
      to: trip.to,
      arrives: trip.arrives,
    }),
    empty_runs: quickest_runs(table),
    recovery: table.recovery,
  }
}

// The old test knows nothing of depots, so it's given a visit as a single run, wherever that's the
// quicker way or the only one.
fn quickest_runs(table: Timetable) -> List<EmptyRun> {
  if table.depot is none {
    return table.empty_runs.map(((from, to), minutes) => EmptyRun { from, to, minutes })
  }

  starts = table.start_stops()
  var runs = List<EmptyRun>()
  for from in table.end_stops() {
    for to in starts {
      visit = table.visit_minutes(from, to) else panic("the depot's runs are listed")
      runs.push(EmptyRun {
        from,
        to,
        minutes: min(visit, table.empty_minutes(from, to) else visit),
      })
    }
  }

  runs
}

pub port Legacy {
  // The old plan, as each bus's trips.
  first_available(service: Service) readonly -> List<List<Size>>

  // For each trip, the first trip in each queue that the old test lets follow it. A queue is one
  // stop's departures in order of time.
  earliest_followers(service: Service, queues: [List<Size>]) readonly -> List<List<Size>>

  // Whether the old test passes every connection in these days.
  accepts(service: Service, days: [List<Size>]) readonly -> Bool
}
