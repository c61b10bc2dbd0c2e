import ./samples

test "workable plans pass, and their empty driving is added up" {
  table = samples.greedy_trap()
  wasteful = Plan { days: [[0, 2], [1], [3]] }
  best = Plan { days: [[0, 3], [1, 2]] }
  expect wasteful.passes_check(table) and wasteful.empty_minutes(table) == 10
  expect best.passes_check(table) and best.empty_minutes(table) == 0
}

test "a plan that can't be worked is refused" {
  table = samples.greedy_trap()
  expect not Plan { days: [[0, 3], [1]] }.passes_check(table)  // c isn't run.
  expect not Plan { days: [[0, 2], [1, 2], [3]] }.passes_check(table)  // c is run twice.
  expect not Plan { days: [[0, 3], [1, 2], [4]] }.passes_check(table)  // There's no fifth trip.
  expect not Plan { days: [[0, 2], [1, 3]] }.passes_check(table)  // Harbor to Market isn't listed.
  expect not Plan { days: [[3, 0], [1, 2]] }.passes_check(table)  // d is after a.
  expect not Plan { days: [[0, 3], [1, 2], []] }.passes_check(table)  // A bus has no work.
}

test "one more minute of recovery breaks a connection that had none to spare" {
  var table = samples.greedy_trap()
  table.recovery += 1
  expect not Plan { days: [[0, 2], [1], [3]] }.passes_check(table)
}

test "the old plan is workable" (seed: u64, trip_count: u8) {
  table = samples.each_kind(seed, trip_count)
  expect samples.old_plan(table).passes_check(table)
}

test "links are chained into days, in the order that they start" {
  table =
    samples.written(["late,X,9:00,X,9:30", "last,X,9:40,X,9:50", "early,X,6:00,X,9:30"], [], 0)
  expect Plan.chained(table, [1, none, none]).days == [[2], [0, 1]]
}
