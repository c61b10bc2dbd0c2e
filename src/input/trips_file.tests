import csv
import ../samples
import ./bad_line { BadLine, Problem }
import ./helpers { named, trips_header, trips_refusal }
import ./runs_file { read_empty_runs }

test "trips are read by their columns' names, whatever else the file has" {
  table = read_trips(
    "\u{feff}route,to,from,arrives,departs,trip\r\n7, Quay ,\"Mill, east\",24:10,23:40,N1\r\n",
    recovery: 5,
  )

  expect table.stops == ["Mill, east", "Quay"] and table.recovery == 5
  expect table.trips == [Trip { id: "N1", from: 0, departs: 1420, to: 1, arrives: 1450 }]
}

// The claims only cover files that are accepted.
test "any timetable is accepted, and reads back as it was written" (seed: u64, trip_count: u8) {
  table = samples.drawn(seed, trip_count)
  names = table.stops.map(stop => "\"{stop}\", é")
  var trips = csv.Writer.for_programs(','), runs = csv.Writer.for_programs(',')
  trips.write_row(["arrives", "to", "note", "trip", "from", "departs"])
  for trip in table.trips {
    (departs, arrives) = (clock.format(trip.departs), clock.format(trip.arrives))
    trips.write_row([arrives, names[trip.to], "", trip.id, " {names[trip.from]} ", departs])
  }

  runs.write_row(["minutes", "to", "from"])
  for (from, to), minutes in table.empty_runs {
    runs.write_row(["{minutes}", names[to], names[from]])
  }

  found = read_trips(trips.take_text(), 0)
  expect found.trips.map(trip => named(trip, found.stops))
    == table.trips.map(trip => named(trip, names))
  expect read_empty_runs(runs.take_text(), names).applied == table.empty_runs
}

test "a bad trip is refused with its line" {
  (row, problem) = each(
    ("a,X,7:00,Y,7:30", Problem.repeated_trip("a")),
    (" ,X,7:00,Y,7:30", Problem.blank("trip")),
    ("b,X,7:00,,7:30", Problem.blank("to")),
    ("b,X,7am,Y,7:30", Problem.not_a_time("departs")),
    ("b,X,7:00,Y,7:60", Problem.not_a_time("arrives")),
    ("b,X,7:00,Y,7:00", Problem.takes_no_time),
    ("b,X,23:50,Y,00:10", Problem.takes_no_time),
    ("b,X,7:00,Y", Problem.not_csv(:wrong_cell_count)),
    ("b,X,7:00,Y,7:30,", Problem.not_csv(:wrong_cell_count)),
  )

  text = "{trips_header}a,X,6:00,Y,6:30\n{row}\n"
  expect trips_refusal(text) == BadLine { line: 3, problem }
}

test "damaged text is read or refused, and never panics" (position: u8, replacement: Text) {
  text = "{trips_header}a,X,6:00,Y,6:30\nb,\"Y\",23:59,X,24:30\n"
  at = Int(position) % text.size
  _ = read_trips("{text[..at]}{replacement}{text[at + 1..]}", 0) catch _ {}
}
