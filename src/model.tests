// The best plan for a few trips, found by trying every way to give each a bus. It's written from
// the spec's words, and calls none of the program's functions.
import ./timetable { Timetable, Trip }

// Returns the fewest buses, and the fewest empty minutes that so few can manage.
pub fn best(table: Timetable) -> (Int, Int) {
  best_for_rest(table, table.trips.sorted_by(trip => trip.departs), [])
}

// `buses` has the trip that each bus has just run.
fn best_for_rest(table: Timetable, trips: [Trip], buses: [Trip]) -> (Int, Int) {
  trip = trips.first() else return (buses.size, 0)
  var options: List<(Int, Int)> = [best_for_rest(table, trips[1..], buses + [trip])]
  for bus, last in buses {
    listed = table.empty_runs.get((last.to, trip.from))
    if listed is none and last.to != trip.from { continue }
    drive = listed else 0
    if last.arrives + table.recovery + drive > trip.departs { continue }

    var moved = copy buses
    moved[bus] = trip
    (fleet, empty) = best_for_rest(table, trips[1..], moved)
    options.push((fleet, empty + drive))
  }

  options.min() else panic("a new bus is always an option")
}
