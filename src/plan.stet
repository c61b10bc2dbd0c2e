// What makes a plan workable, however it was made.
import ./timetable { Timetable }

// Each day is one bus's trips, in the order that it runs them. A plan holds no times of its own, so
// it can't move a trip from its published time.
pub data Plan { days: List<List<Size>> }

pub spec fn is_day(table: Timetable, day: [Size]) -> Bool {
  day.size > 0
    and (every trip in day { trip < table.trips.size })
    and every at in 1..day.size { table.allows(table.trips[day[at - 1]], table.trips[day[at]]) }
}

// Every connection is allowed, and every trip is run exactly once.
pub spec fn is_workable(table: Timetable, plan: Plan) -> Bool {
  (every day in plan.days { is_day(table, day) })
    and every trip in 0..table.trips.size { plan.days.flat_map(day => day).count_of(trip) == 1 }
}

// So a total over a plan's trips is the same as one over the timetable's.
pub proof fn runs_each_once(table: Timetable, plan: Plan) {
  require is_workable(table, plan)
  claim is_permutation(plan.days.flat_map(day => day), range_list(0, table.trips.size))

  spec all_run = plan.days.flat_map(day => day)
  spec all_trips = range_list(0, table.trips.size)
  prove every trip in all_run { 0 <= trip < table.trips.size }
  prove every trip in 0..table.trips.size { all_run.count_of(trip) == all_trips.count_of(trip) }
}

// The minutes that are listed for the drive between two trips, or 0 if none are.
pub spec fn listed_minutes(table: Timetable, first: Size, second: Size) -> Int {
  if first >= table.trips.size or second >= table.trips.size { return 0 }
  table.empty_runs.get((table.trips[first].to, table.trips[second].from)) else 0
}

pub spec fn empty_driving_in(table: Timetable, day: [Size]) -> Int {
  if day.size < 2 { return 0 }
  last = day.size - 1
  empty_driving_in(table, day[..last]) + listed_minutes(table, day[last - 1], day[last])
}

pub spec fn empty_driving(table: Timetable, days: [List<Size>]) -> Int {
  days.sum(day => empty_driving_in(table, day))
}

pub fn Plan.passes_check(self, table: Timetable) -> Bool {
  claim result == is_workable(table, self)

  @days.all(day => can_run(table, day))
    and has_each_once(@days.flat_map(day => day), table.trips.size)
}

fn can_run(table: Timetable, day: [Size]) -> Bool {
  claim result == is_day(table, day)

  if day.is_empty() or day.any(trip => trip >= table.trips.size) { return false }
  for at in 1..day.size {
    if not table.allows(table.trips[day[at - 1]], table.trips[day[at]]) { return false }
  }

  true
}

fn has_each_once(trips: [Size], trip_count: Size) -> Bool {
  require every trip in trips { trip < trip_count }
  claim result == every trip in 0..trip_count { trips.count_of(trip) == 1 }

  var times_run = List.filled(trip_count, 0)
  for at, trip in trips {
    invariant every other in 0..trip_count { times_run[other] == trips[..at].count_of(other) }

    times_run[trip] += 1
  }

  times_run.all(times => times == 1)
}

// Chains trips into days, given the trip that each one's bus runs next. The buses are numbered in
// the order that they start work.
pub fn Plan.chained(table: Timetable, next: [Size?]) -> Plan {
  var starts_day = List.filled(table.trips.size, true), days = List<List<Size>>()
  for link in next {
    if link is some(second) { starts_day[second] = false }
  }

  for first in table.departure_order() {
    if not starts_day[first] { continue }
    var day: List<Size> = [first]
    while next[day[day.size - 1]] is some(second) { day.push(second) }
    days.push(day)
  }

  Plan { days }
}

pub fn Plan.fleet(self) -> Size { @days.size }

// The minutes that a workable plan's buses drive empty between trips.
pub fn Plan.empty_minutes(self, table: Timetable) -> Int {
  claim result == empty_driving(table, @days)

  @days.sum(day => empty_minutes_in(table, day))
}

fn empty_minutes_in(table: Timetable, day: [Size]) -> Int {
  claim result == empty_driving_in(table, day)

  var total = 0
  for at in 1..day.size {
    invariant total == empty_driving_in(table, day.first_items(at))

    total += table.empty_minutes_between(day[at - 1], day[at])
  }

  total
}
