// Reads the file of trips.
import ../clock
import ../names { Numbering, are_distinct, caseless, has_no_ditto, names_stop }
import ../timetable { Depot, Minutes, Timetable, Trip }
import ./rows { Rows, are_single_lines, sheet_of, value_at }

pub spec fn lists_trip(text: [u8], row: Int, stops: [Text], trip: Trip) -> Bool {
  trip.id == value_at(text, row, "trip")
    and names_stop(stops, trip.from, value_at(text, row, "from"))
    and names_stop(stops, trip.to, value_at(text, row, "to"))
    and clock.spells(value_at(text, row, "departs"), trip.departs)
    and clock.spells(value_at(text, row, "arrives"), trip.arrives)
}

spec fn uses_stop(trips: [Trip], stop: Int) -> Bool {
  any trip in trips { trip.from == stop or trip.to == stop }
}

// No two stops that trips use read alike once capitals are ignored.
spec fn spells_stops_one_way(trips: [Trip], stops: [Text]) -> Bool {
  every later in 0..stops.size {
    every earlier in 0..later {
      if uses_stop(trips, earlier) and uses_stop(trips, later) {
        caseless(stops[earlier]) != caseless(stops[later])
      }
    }
  }
}

// The trips are the file's rows, in order, and the stops are just those that they use and any
// depot. No two trips' names read alike, nor two stops'.
pub spec fn lists_trips(text: [u8], stops: [Text], trips: [Trip], depot: Depot?) -> Bool {
  sheet_of(text).size == 1 + trips.size
    and are_single_lines(sheet_of(text))
    and (every at, trip in trips { lists_trip(text, at + 1, stops, trip) })
    and (every stop in 0..stops.size { uses_stop(trips, stop) or depot?.stop == stop })
    and are_distinct(trips.map(trip => trip.id))
    and are_distinct(stops)
    and has_no_ditto(stops)
    and spells_stops_one_way(trips, stops)
}

// Returns a timetable that has no empty runs or depot yet.
pub fn read_trips(text: Str, recovery: Minutes) -> Timetable {
  claim if succeeds {
    lists_trips(text, result.stops, result.trips, none)
      and result.recovery == recovery
      and result.depot is none
  }

  var stops = Numbering(capitals: :ignored), ids = Numbering(capitals: :significant)
  var trips = List<Trip>()
  var rows = Rows.open(text, ["trip", "from", "departs", "to", "arrives"])
  while rows.next() {
    invariant rows.text == text and rows.number == trips.size
    invariant are_single_lines(sheet_of(text)[..rows.number + 1])
    invariant every at, trip in trips { lists_trip(text, at + 1, stops.names, trip) }
    invariant ids.names == trips.map(trip => trip.id)
    invariant stops.capitals is :ignored and has_no_ditto(stops.names)
    invariant every stop in 0..stops.names.size { uses_stop(trips, stop) }

    id = rows.cell("trip")
    number = ids.number(id) catch e { fail rows.name_refusal("trip", e) }
    if number < trips.size { fail rows.refusal(:repeated_trip(id)) }

    departs = rows.time_cell("departs")
    arrives = rows.time_cell("arrives")
    if arrives <= departs { fail rows.refusal(:takes_no_time) }

    from = rows.stop_cell("from", edit stops)
    to = rows.stop_cell("to", edit stops)

    trips.push(Trip { id, from, departs, to, arrives })
  }

  Timetable { stops: stops.names, trips, empty_runs: Map(), recovery }
}
