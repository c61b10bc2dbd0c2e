// The connections and their empty minutes, as a small network for the searches to walk.
//
// After a trip, a bus hops from place to place until it runs another. A trip's index is also the
// place where it departs. The cheapest hops between two trips add up to the minutes that a bus
// drives empty between them, and no hops lead round in a circle.
import ./connections { Connections }
import ./timetable { Depot, Minutes, Timetable }

pub data Hop { place: Size, minutes: Minutes }

pub data Transfers {
  after_trip: List<List<Hop>>,  // For each trip, where its bus can go.
  onward: List<List<Hop>>,      // For each place, where a bus can go on to.
}

pub fn Transfers.of(table: Timetable, connections: Connections) -> Transfers {
  var transfers = Transfers {
    after_trip: List.filled(table.trips.size, List<Hop>()),
    onward: List.filled(table.trips.size, List<Hop>()),
  }

  if table.depot is some(depot) {
    transfers.add_direct_by_stretch(table, connections)
    transfers.add_visits(table, depot)
  } else {
    transfers.add_direct_by_queue(table, connections)
  }

  transfers
}

// The direct connections, where there's no depot. A bus drives to the first departure that it can
// catch, and may wait along the stop's queue for any later one.
fn Transfers.add_direct_by_queue(edit self, table: Timetable, connections: Connections) {
  for trip, followers in connections.earliest {
    for follower in followers {
      minutes = table.empty_minutes_between(trip, follower)
      @after_trip[trip].push(Hop { place: follower, minutes })
    }

    if connections.queue_from(trip).get(1) is some(next) {
      @onward[trip].push(Hop { place: next, minutes: 0 })
    }
  }
}

// The direct connections, where there's a depot. A bus only goes directly to a stretch of each
// stop's queue. It visits before any later departure, if that takes fewer empty minutes or spares
// it too long a wait.
fn Transfers.add_direct_by_stretch(edit self, table: Timetable, connections: Connections) {
  var stretches = Stretches()
  for first, followers in connections.earliest {
    for follower in followers {
      in_reach = connections.queue_from(follower)
      direct_count = in_reach.partition_point(second => {
        table.chosen_visit(table.trips[first], table.trips[second]) is none
      })

      if direct_count == 0 { continue }
      place = @place_for(in_reach[..direct_count], edit stretches)
      @after_trip[first].push(Hop { place, minutes: table.empty_minutes_between(first, follower) })
    }
  }
}

// The place that's been made for each stretch, by its first trip and its size.
type Stretches = Map<(Size, Size), Size>

// More parts make more hops, and fewer make longer paths, which slow the search for a flow.
const most_parts = 16

// Returns a place that leads to just these departures, which are consecutive in a stop's queue. A
// long stretch is covered by a few equal parts, which other stretches share.
fn Transfers.place_for(edit self, stretch: [Size], edit stretches: Stretches) -> Size {
  if stretch.size == 1 { return stretch[0] }
  if stretches.get((stretch[0], stretch.size)) is some(place) { return place }

  var part = 1
  while most_parts * part < stretch.size { part *= most_parts }
  var hops = List<Hop>()
  for at in 0..stretch.size by part {
    start = min(at, stretch.size - part)  // The last part may overlap the one before it.
    hops.push(Hop { place: @place_for(stretch[start..start + part], edit stretches), minutes: 0 })
  }

  place = @onward.size
  @onward.push(hops)
  stretches[(stretch[0], stretch.size)] = place
  place
}

// The depot has a place for each time that a pull-out can start, and a bus waits from one to the
// next. So there's a visit between trips that a bus runs directly too, but it's never the cheaper.
fn Transfers.add_visits(edit self, table: Timetable, depot: Depot) {
  leaving = List.filled_by(table.trips.size, trip => table.latest_pull_out(trip))
  times = Set.of(leaving).keys().sorted()
  first_place = @onward.size
  @onward.grow_by(times.size, [])
  for place in first_place + 1..@onward.size { @onward[place - 1].push(Hop { place, minutes: 0 }) }

  for trip, leaves in leaving {
    gate = first_place + times.partition_point(time => time < leaves)
    @onward[gate].push(Hop { place: trip, minutes: table.pull_out_minutes(trip) })

    minutes: Int = table.pull_in_minutes(trip) + table.turning_minutes(depot.stop)
    ready = table.trips[trip].arrives + table.recovery + minutes
    place = first_place + times.partition_point(time => time < ready)
    if place < @onward.size { @after_trip[trip].push(Hop { place, minutes }) }
  }
}
