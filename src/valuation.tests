import ./samples

// Only one bus can run both trips, and it has to drive empty for 10 minutes.
fn one_drive() -> Timetable {
  samples.written(["a,W,6:00,X,6:30", "b,Y,6:45,W,7:00"], ["X,Y,10"], 5)
}

fn valued(new_bus: Size, worths: [(Int, Int)]) -> Valuation {
  Valuation { new_bus, worths: worths.map(((at_start, at_end)) => Worth { at_start, at_end }) }
}

test "a fair valuation shows what each fleet has to drive" {
  valuation = valued(10, [(10, 0), (10, 0)])
  expect valuation.passes_check(one_drive())
  expect valuation.least_empty_minutes(1) == 10 and valuation.least_empty_minutes(2) == 0
}

test "a valuation that claims too much is refused" {
  table = one_drive()
  expect not valued(11, [(11, 0), (11, 0)]).passes_check(table)  // The drive gains 11 minutes.
  expect not valued(10, [(11, 0), (10, 0)]).passes_check(table)  // A bus is better than new.
  expect not valued(10, [(10, 0), (10, -1)]).passes_check(table)  // One is worth less than nothing.
  expect not valued(10, [(10, 0), (10, 0), (10, 0)]).passes_check(table)  // There's no third trip.
}

test "a bus gains the minutes of its pull-out and its pull-in, and no more" {
  table = samples.written(["a,W,6:00,X,6:30"], ["Yard,W,7", "X,Yard,9"], 5, depot: "Yard")
  valuation = valued(0, [(7, -9)])
  expect valuation.passes_check(table) and valuation.least_empty_minutes(1) == 16
  expect not valued(0, [(8, -9)]).passes_check(table)
  expect not valued(0, [(7, -10)]).passes_check(table)
}

test "with a longest wait, a visit's minutes don't excuse a gain over a shorter gap" {
  trips = ["a,X,6:00,X,6:30", "b,X,6:35,X,7:00", "c,X,6:59,X,7:30"]
  table = samples.written(trips, ["Yard,X,4", "X,Yard,4"], 0, depot: "Yard", longest_wait: 5)

  // After a, the bus would wait for b, and visit the depot before c.
  expect valued(9, [(0, 0), (0, 0), (8, 0)]).passes_check(table)
  expect not valued(9, [(0, 0), (1, 0), (8, 0)]).passes_check(table)
}

// The proof covers the check's answer, but not how many trips it keeps.
test "only the lowest points at each stop are kept" {
  points = [(0, 5, 5), (0, 1, 9), (0, 5, 5), (1, 9, 9), (0, 6, 5), (0, 7, 2), (0, 1, 10)]
  expect lowest(points.map(((stop, time, worth)) => Point { stop, time, worth })) == [1, 0, 5, 3]
}
