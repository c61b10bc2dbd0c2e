// Slow, plain versions of the plans. They're written from the words of SPEC.md and NOTES.md, and
// call none of the program's functions.
import ./timetable { Depot, Stop, Timetable, Trip }

// A pull-out or a pull-in.
fn pull(table: Timetable, from: Stop, to: Stop) -> Int {
  if from == to { return 0 }
  table.empty_runs.get((from, to)) else panic("the samples list the depot's runs")
}

pub fn pull_out(table: Timetable, trip: Trip) -> Int {
  if table.depot is some(depot) { pull(table, depot.stop, trip.from) } else { 0 }
}

pub fn pull_in(table: Timetable, trip: Trip) -> Int {
  if table.depot is some(depot) { pull(table, trip.to, depot.stop) } else { 0 }
}

// The minutes that a bus drives empty between two trips, or none if it can't run them in turn.
pub fn drive_between(table: Timetable, last: Trip, trip: Trip) -> Int? {
  match (direct_between(table, last, trip), visit_between(table, last, trip)) {
    (some(direct), some(visit)) => {
      wait = trip.departs - (last.arrives + table.recovery + direct)
      is_too_long =
        table.depot is some(Depot { longest_wait: some(longest), .. }) and wait > longest
      if visit < direct or is_too_long { visit } else { direct }
    }
    (direct, none) => direct
    (none, visit) => visit
  }
}

fn visit_between(table: Timetable, last: Trip, trip: Trip) -> Int? {
  depot = (try table.depot).stop
  turning = table.empty_runs.get((depot, depot)) else 0
  drive = pull(table, last.to, depot) + turning + pull(table, depot, trip.from)
  if last.arrives + table.recovery + drive > trip.departs { none } else { drive }
}

fn direct_between(table: Timetable, last: Trip, trip: Trip) -> Int? {
  listed = table.empty_runs.get((last.to, trip.from))
  if listed is none and last.to != trip.from { return none }
  drive = listed else 0
  if last.arrives + table.recovery + drive > trip.departs { none } else { drive }
}

// Takes trips in order of departure, and in the file's order if they leave together. Each goes to
// the lowest-numbered bus that can reach it, or else to a new bus.
pub fn old_days(table: Timetable) -> List<List<Size>> {
  var order = List<(Int, Size)>(), days = List<List<Size>>()
  for row, trip in table.trips { order.push((trip.departs, row)) }
  for (_, row) in order.sorted() {
    bus = days.find_where(day => {
      drive_between(table, table.trips[day[day.size - 1]], table.trips[row]) is not none
    })

    if bus is some(lowest) { days[lowest].push(row) } else { days.push([row]) }
  }

  days
}

// Returns the fewest buses, and the fewest empty minutes that so few can manage. It tries every way
// to give each trip a bus.
pub fn best(table: Timetable) -> (Int, Int) {
  best_for_rest(table, table.trips.sorted_by(trip => trip.departs), [])
}

// `buses` has the trip that each bus has just run.
fn best_for_rest(table: Timetable, trips: [Trip], buses: [Trip]) -> (Int, Int) {
  trip = trips.first() else return (buses.size, buses.sum(last => pull_in(table, last)))
  with_new_bus = best_for_rest(table, trips[1..], buses + [trip])
  var options: List<(Int, Int)> = [(with_new_bus.0, with_new_bus.1 + pull_out(table, trip))]
  for bus, last in buses {
    drive = drive_between(table, last, trip) else continue
    var moved = copy buses
    moved[bus] = trip
    (fleet, empty) = best_for_rest(table, trips[1..], moved)
    options.push((fleet, empty + drive))
  }

  options.min() else panic("a new bus is always an option")
}
