import ./samples

test "the old plan takes the first bus that's available, and not the best" {
  expect Legacy.first_available(Service.of(samples.greedy_trap())) == [[0, 2], [1], [3]]
}

test "a timetable with no trips needs no bus" {
  expect Legacy.first_available(Service.of(samples.written([], [], 0))).is_empty()
}

test "the old test agrees with the spec's rule on every pair of trips" (seed: u64) {
  table = samples.drawn(seed, 6)
  service = Service.of(table)
  for i, first in table.trips {
    for j, second in table.trips {
      expect Legacy.accepts(service, [[i, j]]) == table.allows(first, second)
    }
  }
}

test "one bad connection is enough to refuse a plan" {
  service = Service.of(samples.greedy_trap())
  expect Legacy.accepts(service, [[0, 3], [1, 2]])
  expect not Legacy.accepts(service, [[0], [1, 2, 3]])
}
