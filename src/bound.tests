import ./samples

test "two trips at once need two buses" {
  bound = Bound { roles: [:key, :key, :later, :later] }
  expect bound.passes_check(samples.greedy_trap()) and bound.fewest_buses() == 2
}

test "a bound that claims too much is refused" {
  table = samples.greedy_trap()
  expect not Bound { roles: [:key, :key, :later, :key] }.passes_check(table)
  expect not Bound { roles: [:key, :key, :later, :other] }.passes_check(table)
  expect not Bound { roles: [:key, :key, :later, :later, :key] }.passes_check(table)
}

test "a trip that carries a bus between two key trips has to count as a bridge" {
  table = samples.written(["a,W,6:00,X,6:10", "b,X,6:10,Y,6:20", "c,Y,6:20,Z,6:30"], [], 0)
  expect not table.allows(table.trips[0], table.trips[2])
  expect not Bound { roles: [:key, :later, :key] }.passes_check(table)
  expect not Bound { roles: [:key, :other, :key] }.passes_check(table)

  bound = Bound { roles: [:key, :bridge, :key] }
  expect bound.passes_check(table) and bound.fewest_buses() == 1
}
