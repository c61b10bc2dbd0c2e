import ./connections { Connections }
import ./model
import ./rematch
import ./samples

fn meets_a_floor(table: Timetable, plan: Plan) -> Bool {
  transfers = Transfers.of(table, Connections.find(table))
  valuation = valuation_for(table, transfers, plan) else return false
  expect valuation.passes_check(table)
  expect valuation.least_empty_minutes(plan.fleet()) == plan.empty_minutes(table)
  true
}

test "there's no valuation for two buses that pass each other empty" {
  table = samples.crossing()
  expect meets_a_floor(table, Plan { days: [[0, 3], [1, 2]] })
  expect not meets_a_floor(table, Plan { days: [[0, 2], [1, 3]] })
}

test "there's no valuation for a bus that drives further than an idle one would" {
  table = samples.written(
    ["a,W,6:00,X,6:30", "b,W,6:00,Y,6:30", "c,Z,7:00,W,7:30"],
    ["X,Z,10", "Y,Z,9"],
    recovery: 0,
  )

  expect meets_a_floor(table, Plan { days: [[0], [1, 2]] })
  expect not meets_a_floor(table, Plan { days: [[0, 2], [1]] })
}

// Rematching gives the smallest fleet, but only sometimes the least empty driving.
test "a plan has a valuation just when trying everything finds none better" (seed: u64) {
  table = samples.each_kind(seed, 8)
  plan = rematch.minimize_fleet(table, Connections.find(table), samples.old_plan(table)).plan
  expect meets_a_floor(table, plan) == (plan.empty_minutes(table) == model.best(table).1)
}
