// What the tests of both files' readers share.
import ../timetable { Trip }
import ./bad_line { BadLine }
import ./runs_file { read_empty_runs }
import ./trips_file { read_trips }

pub const trips_header = "trip,from,departs,to,arrives\n"

pub fn trips_refusal(text: Str) -> BadLine? {
  _ = read_trips(text, 0) catch bad { return bad }
  none
}

pub fn runs_refusal(text: Str, stops: [Text]) -> BadLine? {
  _ = read_empty_runs(text, stops) catch bad { return bad }
  none
}

pub fn named(trip: Trip, stops: [Text]) -> (Text, Text, Int, Text, Int) {
  (trip.id, stops[trip.from], trip.departs, stops[trip.to], trip.arrives)
}
