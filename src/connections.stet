// Every pair of trips that the old test lets one bus run in turn.
//
// A day of 10,000 trips has tens of millions of those. But a bus that can catch one departure can
// wait for any later one from that stop, so only the earliest at each stop is kept.
import ./legacy { Legacy, Service }
import ./timetable { Timetable }

pub data Connections {
  earliest: List<List<Size>>,   // For each trip, the first trip from each stop that can follow it.
  next_departure: List<Size?>,  // For each trip, the next trip that leaves from the same stop.
  queues: List<List<Size>>,     // For each stop, the trips that leave from it, in order.
}

pub fn Connections.find(table: Timetable) -> Connections {
  var queues = List.filled(table.stops.size, List<Size>())
  var next_departure = List<Size?>.filled(table.trips.size, none)
  for trip in table.departure_order() {
    edit queue = queues[table.trips[trip].from]
    if queue.last() is some(before) { next_departure[before] = trip }
    queue.push(trip)
  }

  earliest = Legacy.earliest_followers(Service.of(table), queues)
  Connections { earliest, next_departure, queues }
}
