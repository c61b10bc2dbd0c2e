import ./clock
import ./model
import ./samples

fn rematch(table: Timetable) -> Rematched {
  minimize_fleet(table, Connections.find(table), samples.old_plan(table))
}

test "a swap saves the bus that the old plan wasted" {
  expect rematch(samples.greedy_trap()).plan.days == [[0, 3], [1, 2]]
}

test "a path can run through every bus" {
  // Bus n can stay at stop n or drive to stop n + 1. The old plan moves each one, and so leaves
  // none for the last trip, from stop 0.
  var trips = List<Text>(), runs = List<Text>()
  for stop in 0..50 {
    trips.push("in{stop},Town,6:00,S{stop},6:30")
    trips.push("out{stop},S{stop},{clock.format(480 + (stop + 49) % 50)},Town,9:30")
    if stop < 49 { runs.push("S{stop},S{stop + 1},5") }
  }

  table = samples.written(trips.map(row => row[..]), runs.map(row => row[..]), 0)
  expect samples.old_plan(table).fleet() == 51
  expect rematch(table).plan.fleet() == 50 and rematch(table).plan.empty_minutes(table) == 0
}

test "the fleet is the smallest that trying everything finds" (seed: u64) {
  table = samples.each_kind(seed, 8)
  expect rematch(table).plan.fleet() == model.best(table).0
}

test "the plan is workable, and meets a sound bound" (seed: u64, trip_count: u8) {
  table = samples.each_kind(seed, trip_count)
  found = rematch(table)
  expect found.plan.passes_check(table) and found.bound.passes_check(table)
  expect found.plan.fleet() == found.bound.fewest_buses()
}
