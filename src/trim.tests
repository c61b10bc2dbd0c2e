import ./connections { Connections }
import ./model
import ./samples

fn trim(table: Timetable, fleet: Int) -> Plan {
  trimmed = least_empty_driving(table, Transfers.of(table, Connections.find(table)), fleet)
  expect trimmed.passes_check(table) and trimmed.fleet() == fleet
  trimmed
}

test "two buses don't pass each other empty" {
  table = samples.crossing()
  expect Plan { days: [[0, 2], [1, 3]] }.empty_minutes(table) == 20
  expect trim(table, 2).days == [[0, 3], [1, 2]]
}

test "a long empty run is kept if it saves a bus" {
  table = samples.written(["a,X,0:00,Y,0:30", "b,X,99:00,Y,99:30"], ["Y,X,5900"], 10)
  expect trim(table, 1).empty_minutes(table) == 5900
}

test "empty driving is the least that trying everything finds" (seed: u64) {
  table = samples.each_kind(seed, 8)
  (fleet, empty_minutes) = model.best(table)
  expect trim(table, fleet).empty_minutes(table) == empty_minutes
}

// This gives each trip a follower from a table of all pairs. A pair that doesn't connect ends a
// day, and costs more than all the empty driving could.
test "on a larger timetable, it agrees with the assignment problem" (seed: u64) {
  bus_cost = 1_000_000
  table = samples.each_kind(seed, 60)
  var costs = List<u32>()
  for first in table.trips {
    for second in table.trips {
      change_of_bus = model.pull_in(table, first) + bus_cost + model.pull_out(table, second)
      costs.push(u32(model.drive_between(table, first, second) else change_of_bus))
    }
  }

  var total = 0
  for row, column in graph.min_cost_assignment(60, 60, costs) {
    total += costs[row * 60 + Int(column else panic("the table is square"))]
  }

  expect trim(table, total / bus_cost).empty_minutes(table) == total % bus_cost
}
