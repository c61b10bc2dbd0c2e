// The connections and their empty minutes, as a small network for the searches to walk.
//
// After a trip, a bus hops from place to place until it runs another. A trip's index is also the
// place where it departs. The cheapest hops between two trips add up to the minutes that a bus
// drives empty between them, and no hops lead round in a circle.
import ./connections { Connections }
import ./timetable { Minutes, Timetable }

pub data Hop { place: Size, minutes: Minutes }

pub data Transfers {
  after_trip: List<List<Hop>>,  // For each trip, where its bus can go.
  onward: List<List<Hop>>,      // For each place, where a bus can go on to.
}

pub fn Transfers.of(table: Timetable, connections: Connections) -> Transfers {
  var transfers = Transfers {
    after_trip: List.filled(table.trips.size, List<Hop>()),
    onward: List.filled(table.trips.size, List<Hop>()),
  }

  transfers.add_drives(table, connections)
  transfers
}

// A bus drives to the first departure that it can catch, and may wait there for any later one.
fn Transfers.add_drives(edit self, table: Timetable, connections: Connections) {
  for trip, followers in connections.earliest {
    for follower in followers {
      minutes = table.empty_minutes_between(trip, follower)
      @after_trip[trip].push(Hop { place: follower, minutes })
    }

    if connections.next_departure[trip] is some(next) {
      @onward[trip].push(Hop { place: next, minutes: 0 })
    }
  }
}
