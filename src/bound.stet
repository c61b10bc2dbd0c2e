// Evidence that no plan can use fewer buses.
//
// A list of trips that are all on the road at once often shows too little, since buses also have to
// recover and drive empty. Nor will trips that can't directly follow one another do, since a third
// trip may carry a bus between two of them. So a bound gives each trip a role. A bus that has run a
// key trip stays among the later trips until it runs a bridge. It therefore needs a bridge between
// any two key trips, and there have to be as many buses as key trips, less the bridges.
import ./plan { Plan, is_day, is_workable, runs_each_once }
import ./timetable { Timetable }

pub table Role | buses: Int | is_trapped: Bool | is_reachable: Bool {
  key          | 1          | true             | false
  later        | 0          | true             | true
  bridge       | -1         | false            | true
  other        | 0          | false            | false
}

// A role for each trip.
pub data Bound { roles: List<Role> }

// Only a later trip or a bridge can follow a key trip or a later trip.
pub spec fn is_sound(table: Timetable, bound: Bound) -> Bool {
  bound.roles.size == table.trips.size and every first in 0..table.trips.size {
    every second in 0..table.trips.size {
      if bound.roles[first] is :key | :later
          and table.allows(table.trips[first], table.trips[second]) {
        bound.roles[second] is :later | :bridge
      }
    }
  }
}

pub fn Bound.passes_check(self, table: Timetable) -> Bool {
  claim result == is_sound(table, self)

  if @roles.size != table.trips.size { return false }
  for first in 0..table.trips.size {
    if not @roles[first].is_trapped { continue }
    for second in 0..table.trips.size {
      if not @roles[second].is_reachable and table.allows(table.trips[first], table.trips[second]) {
        return false
      }
    }
  }

  true
}

pub fn Bound.fewest_buses(self) -> Int {
  claim result == @roles.count_of(:key) - @roles.count_of(:bridge)

  @roles.sum(role => role.buses)
}

pub proof fn no_plan_beats(table: Timetable, bound: Bound, plan: Plan) {
  require is_sound(table, bound), is_workable(table, plan)
  claim plan.days.size >= bound.fewest_buses()

  // Each day needs a bus, and the days together have the timetable's key trips and bridges.
  days_need_buses(table, bound, plan.days)
  runs_each_once(table, plan)
}

// The key trips among `trips`, less the bridges.
spec fn buses_for(bound: Bound, trips: [Int]) -> Int {
  trips.sum(trip => (bound.roles.get(trip) else :other).buses)
}

proof fn days_need_buses(table: Timetable, bound: Bound, days: [List<Size>]) {
  require is_sound(table, bound), every day in days { is_day(table, day) }
  claim buses_for(bound, days.flat_map(day => day)) <= days.size

  if days.last() is some(last) {
    days_need_buses(table, bound, days[..days.size - 1])
    day_needs_a_bus(table, bound, last)
  }
}

// A bus can only have run more key trips than bridges while it's trapped, and then just one more.
proof fn day_needs_a_bus(table: Timetable, bound: Bound, day: [Size]) {
  require is_sound(table, bound), is_day(table, day)
  claim buses_for(bound, day) <= Int(bound.roles[day[day.size - 1]].is_trapped)

  if day.size > 1 { day_needs_a_bus(table, bound, day[..day.size - 1]) }
}
