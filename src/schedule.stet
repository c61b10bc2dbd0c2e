// The finished work. Neither the Go code nor the searches are proved, so their answers are checked
// here, and the claims say that no Schedule can skip those checks.
import ./appraise
import ./bound { Bound, is_sound, no_plan_beats }
import ./connections { Connections }
import ./legacy { Legacy, Service }
import ./plan {
  Plan, differ_only_in_rounding, empty_driving, is_workable, rounding_keeps_empty_driving,
}
import ./rematch { Rematched }
import ./timetable { Timetable }
import ./transfers { Transfers }
import ./trim
import ./valuation { Valuation, floor_for, is_fair, no_plan_drives_less }

pub type Schedule {
  pub readonly table: Timetable,
  pub readonly old_plan: Plan,
  pub readonly rematched: Plan,
  pub readonly trimmed: Plan,
  pub readonly bound: Bound,
  pub readonly valuation: Valuation,
}
  // Each plan runs every trip exactly once, with time for every connection.
  claim is_workable(@table, @old_plan)
  claim is_workable(@table, @rematched)
  claim is_workable(@table, @trimmed)

  // The bound is true, and the new plan meets it.
  claim is_sound(@table, @bound) and @trimmed.days.size == @bound.fewest_buses()

  // Trimming keeps the fleet, which is no larger than the old plan's.
  claim @trimmed.days.size == @rematched.days.size
  claim @trimmed.days.size <= @old_plan.days.size

  // The floor on empty driving is true, and the new plan meets it.
  claim is_fair(@table, @valuation)
    and empty_driving(@table, @trimmed.days) == floor_for(@valuation, @trimmed.days.size)

  // Trimming never adds empty driving.
  claim empty_driving(@table, @trimmed.days) <= empty_driving(@table, @rematched.days)

// Nobody could have done with fewer buses.
pub proof fn fleet_is_smallest(schedule: Schedule, rival: Plan) {
  require is_workable(schedule.table, rival)
  claim schedule.trimmed.days.size <= rival.days.size

  no_plan_beats(schedule.table, schedule.bound, rival)
}

// Nor could they have driven empty for less time, without more buses.
pub proof fn empty_driving_is_least(schedule: Schedule, rival: Plan) {
  require is_workable(schedule.table, rival), rival.days.size <= schedule.trimmed.days.size
  claim empty_driving(schedule.table, schedule.trimmed.days)
    <= empty_driving(schedule.table, rival.days)

  no_plan_drives_less(schedule.table, schedule.valuation, rival)
}

// A longest wait changes how a bus gets from trip to trip, but never how many buses there are.
pub proof fn longest_wait_keeps_the_fleet(one: Schedule, other: Schedule) {
  require identical(one.table.trips, other.table.trips)
  require identical(one.table.empty_runs, other.table.empty_runs)
  require one.table.recovery == other.table.recovery,
    one.table.depot?.stop == other.table.depot?.stop
  claim one.trimmed.days.size == other.trimmed.days.size

  fleet_is_smallest(one, other.trimmed)
  fleet_is_smallest(other, one.trimmed)
}

// Rounding pull-outs costs no bus and no empty minute.
pub proof fn rounding_keeps_the_totals(one: Schedule, other: Schedule) {
  require differ_only_in_rounding(one.table, other.table)
  claim one.trimmed.days.size == other.trimmed.days.size
  claim empty_driving(one.table, one.trimmed.days) == empty_driving(other.table, other.trimmed.days)

  fleet_is_smallest(one, other.trimmed)
  fleet_is_smallest(other, one.trimmed)
  rounding_keeps_empty_driving(one.table, other.table, one.trimmed.days)
  rounding_keeps_empty_driving(one.table, other.table, other.trimmed.days)
  empty_driving_is_least(one, other.trimmed)
  empty_driving_is_least(other, one.trimmed)
}

// Only a bug, here or in the Go code, can cause this.
pub data FailedCheck {}

fn check(holds: Bool) {
  claim succeeds == holds

  if not holds { fail FailedCheck {} }
}

// Every check of a plan is made here. A search may not end if it's given an unworkable plan, so the
// two plans that searches start from are checked first. The other checks can wait until the end.
pub fn Schedule.make(table: Timetable) -> Schedule {
  claim if succeeds { identical(result.table, table) }

  service = Service.of(table)
  old_plan = Plan { days: Legacy.first_available(service) }
  check(old_plan.passes_check(table))

  connections = Connections.find(table)
  Rematched { plan: rematched, bound } = rematch.minimize_fleet(table, connections, old_plan)
  transfers = Transfers.of(table, connections)
  fleet = rematched.fleet()
  trimmed = trim.least_empty_driving(table, transfers, fleet)

  // The searches infer most connections from an earlier one, so the old test has the last word.
  check(Legacy.accepts(service, trimmed.days))
  check(trimmed.passes_check(table))
  valuation = appraise.valuation_for(table, transfers, trimmed) else fail FailedCheck {}

  // Both new plans have the fewest buses, and the trimmed one has the least empty driving.
  check(rematched.passes_check(table) and trimmed.fleet() == fleet)
  check(bound.passes_check(table) and bound.fewest_buses() == fleet)
  check(valuation.passes_check(table))
  check(trimmed.empty_minutes(table) == valuation.least_empty_minutes(fleet))

  proof no_plan_beats(table, bound, old_plan)
  proof no_plan_drives_less(table, valuation, rematched)
  Schedule { table, old_plan, rematched, trimmed, bound, valuation }
}
