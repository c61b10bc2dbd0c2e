import ./model
import ./samples
import ./timetable { Minutes, Rounding }

test "the new plan is the best that trying everything finds" (seed: u64) {
  table = samples.each_kind(seed, Size(seed % 9))
  schedule = Schedule.make(table)
  expect (schedule.trimmed.fleet(), schedule.trimmed.empty_minutes(table)) == model.best(table)
}

test "the checks pass, and trimming never adds empty driving" (seed: u64, trip_count: u8) {
  table = samples.each_kind(seed, trip_count)
  schedule = Schedule.make(table)
  expect schedule.trimmed.empty_minutes(table) <= schedule.rematched.empty_minutes(table)
}

test "the saving is measured against the old rule's plan" (seed: u64, trip_count: u8) {
  table = samples.each_kind(seed, trip_count)
  expect Schedule.make(table).old_plan.days == model.old_days(table)
}

test "the new plan's buses are numbered as they start work" (seed: u64, trip_count: u8) {
  table = samples.each_kind(seed, trip_count)
  starts = Schedule.make(table).trimmed.days.map(day => {
    first = table.trips[day[0]]
    (first.departs - model.pull_out(table, first), day[0])
  })

  expect starts.is_sorted()
}

test "an old plan that drops a trip is refused" {
  Legacy.first_available.answer_next([[0, 2], [1]])
  expect Schedule.make(samples.greedy_trap()) fails FailedCheck {}
}

test "if the Go code hides connections, the false bound is refused" {
  Legacy.earliest_followers.answer_next([[2], [2], [], []])
  expect Schedule.make(samples.greedy_trap()) fails FailedCheck {}
}

test "if the Go code invents a connection, the plan is refused" {
  Legacy.earliest_followers.answer_next([[1], []])
  Legacy.accepts.answer_next(true)
  table = samples.written(["a,X,6:00,Y,6:30", "b,Y,6:34,X,7:00"], [], recovery: 5)
  expect Schedule.make(table) fails FailedCheck {}
}

test "if the Go code hides only a shorter drive, the wasteful plan is refused" {
  Legacy.earliest_followers.answer_next([[2], [3], [], []])
  expect Schedule.make(samples.crossing()) fails FailedCheck {}
}

// b can only follow a by way of the depot, which takes 20 minutes.
fn one_visit(recovery: Minutes) -> Timetable {
  trips = ["a,X,6:00,Y,6:30", "b,X,6:55,Y,7:30"]
  samples.written(trips, ["Yard,X,10", "Y,Yard,10"], recovery, depot: "Yard")
}

test "if the Go code hides a visit, the false bound is refused" {
  expect Schedule.make(one_visit(recovery: 5)).trimmed.days == [[0, 1]]
  Legacy.first_available.answer_next([[0], [1]])
  Legacy.missed_pull_outs.answer_next([2, 2])
  expect Schedule.make(one_visit(recovery: 5)) fails FailedCheck {}
}

test "if the Go code invents a visit, the plan is refused" {
  expect Schedule.make(one_visit(recovery: 6)).trimmed.days == [[0], [1]]
  Legacy.missed_pull_outs.answer_next([1, 2])
  expect Schedule.make(one_visit(recovery: 6)) fails FailedCheck {}
}

test "a plan that the old test rejects is refused" {
  Legacy.accepts.answer_next(false)
  expect Schedule.make(samples.greedy_trap()) fails FailedCheck {}
}

test "a longest wait changes no fleet, nor the old plan's trips" (seed: u64, longest_wait: u8) {
  table = samples.drawn(seed, 40)
  free = Schedule.make(samples.with_depot(table, seed))
  limited = Schedule.make(samples.with_depot(table, seed, Int(longest_wait) % 32))
  expect limited.trimmed.fleet() == free.trimmed.fleet() and limited.old_plan == free.old_plan
}

test "rounding changes no bus's trips, no totals and no bound" (seed: u64, rounding: Rounding) {
  table = samples.with_depot(samples.drawn(seed, 40), seed, each(none, 5))
  plain = Schedule.make(table)
  rounded = Schedule.make(samples.with_rounding(table, rounding))
  expect rounded.old_plan == plain.old_plan and rounded.bound == plain.bound

  for (before, after) in [
    (plain.old_plan, rounded.old_plan),
    (plain.rematched, rounded.rematched),
    (plain.trimmed, rounded.trimmed),
  ] {
    expect after.days.sorted() == before.days.sorted()
    expect after.empty_minutes(rounded.table) == before.empty_minutes(table)
  }
}
