// Every pair of trips that the old test lets one bus run in turn.
//
// A day of 10,000 trips has tens of millions of those. But a bus that can catch one departure can
// wait for any later one from that stop, so only the earliest at each stop is kept. The depot's
// pull-outs are one more such queue, so a visit is kept once for a trip, and not for every stop.
import ./legacy { Legacy, Service }
import ./timetable { Stop, Timetable }

// Where a trip is in its stop's queue.
data Slot { stop: Stop, position: Size }

pub type Connections {
  queues: List<List<Size>>,  // For each stop, the trips that leave from it, in order.
  slots: List<Slot>,         // For each trip.

  // For each trip, the first from each stop to follow it directly.
  pub readonly earliest: List<List<Size>>,

  // With a depot, the trips in the order that they'd leave it.
  pub readonly pull_outs: List<Size>,

  // For each trip, how many of those are too soon for its bus.
  pub readonly missed_pull_outs: List<Size>,
}

pub fn Connections.find(table: Timetable) -> Connections {
  var queues = List.filled(table.stops.size, List<Size>())
  var slots = table.trips.map(trip => Slot { stop: trip.from, position: 0 })
  for trip in table.departure_order() {
    edit queue = queues[slots[trip].stop]
    slots[trip].position = queue.size
    queue.push(trip)
  }

  var pull_outs: List<Size> = if table.depot is none { [] } else { table.departure_order() }
  pull_outs.sort_by_int(trip => table.latest_pull_out(trip))

  service = Service.of(table)
  earliest = Legacy.earliest_followers(service, queues)
  missed_pull_outs = Legacy.missed_pull_outs(service, pull_outs)
  Connections { queues, slots, earliest, pull_outs, missed_pull_outs }
}

// This trip, and then the later ones that leave from its stop.
pub fn Connections.queue_from(self, trip: Size) -> [Size] {
  slot = @slots[trip]
  @queues[slot.stop][slot.position..]
}
