// Every pair of trips that the old test lets one bus run in turn.
//
// A day of 10,000 trips has tens of millions of those. But a bus that can catch one departure can
// wait for any later one from that stop, so only the earliest at each stop is kept. The depot's
// pull-outs are one more such queue, so a visit is kept once for a trip, and not for every stop.
import ./legacy { Legacy, Service }
import ./timetable { Timetable }

pub data Connections {
  earliest: List<List<Size>>,    // For each trip, the first from each stop to follow it directly.
  next_departure: List<Size?>,   // For each trip, the next trip that leaves from the same stop.
  queues: List<List<Size>>,      // For each stop, the trips that leave from it, in order.
  pull_outs: List<Size>,         // With a depot, the trips in the order that they'd leave it.
  missed_pull_outs: List<Size>,  // For each trip, how many of those are too soon for its bus.
}

pub fn Connections.find(table: Timetable) -> Connections {
  var queues = List.filled(table.stops.size, List<Size>())
  var next_departure = List<Size?>.filled(table.trips.size, none)
  for trip in table.departure_order() {
    edit queue = queues[table.trips[trip].from]
    if queue.last() is some(before) { next_departure[before] = trip }
    queue.push(trip)
  }

  var pull_outs: List<Size> = if table.depot is none { [] } else { table.departure_order() }
  pull_outs.sort_by_int(trip => table.latest_pull_out(trip))

  service = Service.of(table)
  earliest = Legacy.earliest_followers(service, queues)
  missed_pull_outs = Legacy.missed_pull_outs(service, pull_outs)
  Connections { earliest, next_departure, queues, pull_outs, missed_pull_outs }
}
