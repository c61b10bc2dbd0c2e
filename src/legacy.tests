import ./model
import ./samples

test "the old plan takes the first bus that's available, and not the best" {
  expect samples.old_plan(samples.greedy_trap()).days == [[0, 2], [1], [3]]
}

test "the old plan follows its rule" (seed: u64, trip_count: u8) {
  table = samples.each_kind(seed, trip_count)
  expect samples.old_plan(table).days == model.old_days(table)
}

// A sort that isn't stable still keeps the order of a dozen items, so this takes many more.
test "trips that leave together get their buses in the file's order" {
  rows = List.filled_by(100, row => "t{row},X,{7 - row % 2}:00,Y,8:00")
  table = samples.written(rows.map(row => row[..]), [], 0)
  days = samples.old_plan(table).days
  expect days.size == 100
  for bus in 0..50 {
    expect days[bus] == [2 * bus + 1] and days[50 + bus] == [2 * bus]
  }
}

test "the lowest-numbered bus is taken, even if another is nearer and has waited longer" {
  table = samples.written(["a,W,6:00,X,6:50", "b,W,6:01,Y,6:10", "c,Y,7:00,W,7:30"], ["X,Y,10"], 0)
  expect samples.old_plan(table).days == [[0, 2], [1]]
}

test "a timetable with no trips needs no bus" {
  expect samples.old_plan(samples.written([], [], 0)).days.is_empty()
}

test "the old test agrees with the spec's rule on every pair of trips" (seed: u64) {
  table = samples.each_kind(seed, 6)
  service = Service.of(table)
  for i, first in table.trips {
    for j, second in table.trips {
      expect Legacy.accepts(service, [[i, j]]) == table.allows(first, second)
    }
  }
}

test "one bad connection is enough to refuse a plan" {
  service = Service.of(samples.greedy_trap())
  expect Legacy.accepts(service, [[0, 3], [1, 2]])
  expect not Legacy.accepts(service, [[0], [1, 2, 3]])
}

test "the old test is given no more runs than are listed" (seed: u64) {
  table = samples.each_kind(seed, 20)
  expect Service.of(table).empty_runs.size <= table.empty_runs.size
}
