// What makes a plan workable, however it was made.
import ./timetable { Timetable, listed_minutes, listed_pull_in, listed_pull_out }

// Each day is one bus's trips, in the order that it runs them. A plan holds no times of its own, so
// it can't move a trip from its published time.
pub data Plan { days: List<List<Size>> }

pub spec fn is_day(table: Timetable, day: [Size]) -> Bool {
  day.size > 0
    and (every trip in day { trip < table.trips.size })
    and every at in 1..day.size { table.allows(table.trips[day[at - 1]], table.trips[day[at]]) }
}

// Every connection is allowed, and every trip is run exactly once.
pub spec fn is_workable(table: Timetable, plan: Plan) -> Bool {
  (every day in plan.days { is_day(table, day) })
    and every trip in 0..table.trips.size { plan.days.flat_map(day => day).count_of(trip) == 1 }
}

// So a total over a plan's trips is the same as one over the timetable's.
pub proof fn runs_each_once(table: Timetable, plan: Plan) {
  require is_workable(table, plan)
  claim is_permutation(plan.days.flat_map(day => day), range_list(0, table.trips.size))

  spec all_run = plan.days.flat_map(day => day)
  spec all_trips = range_list(0, table.trips.size)
  prove every trip in all_run { 0 <= trip < table.trips.size }
  prove every trip in 0..table.trips.size { all_run.count_of(trip) == all_trips.count_of(trip) }
}

// How long a bus has driven empty by the end of the last of these trips.
pub spec fn empty_driving_until(table: Timetable, trips: [Size]) -> Int {
  if trips.size == 0 { return 0 }
  last = trips.size - 1
  if last == 0 { return listed_pull_out(table, trips[0]) }
  empty_driving_until(table, trips[..last]) + listed_minutes(table, trips[last - 1], trips[last])
}

pub spec fn empty_driving_in(table: Timetable, day: [Size]) -> Int {
  last = day.last() else return 0
  empty_driving_until(table, day) + listed_pull_in(table, last)
}

pub spec fn empty_driving(table: Timetable, days: [List<Size>]) -> Int {
  days.sum(day => empty_driving_in(table, day))
}

pub spec fn differ_only_in_rounding(one: Timetable, other: Timetable) -> Bool {
  identical(one.trips, other.trips)
    and identical(one.empty_runs, other.empty_runs)
    and one.recovery == other.recovery
    and one.depot?.stop == other.depot?.stop
    and one.longest_wait() == other.longest_wait()
}

// Standing at a stop after a rounded pull-out isn't empty driving, in any plan.
pub proof fn rounding_keeps_empty_driving(one: Timetable, other: Timetable, days: [List<Size>]) {
  require differ_only_in_rounding(one, other)
  claim empty_driving(one, days) == empty_driving(other, days)

  prove every day in days { empty_driving_in(one, day) == empty_driving_in(other, day) } by {
    rounding_keeps_driving_until(one, other, day)
  }
}

proof fn rounding_keeps_driving_until(one: Timetable, other: Timetable, trips: [Size]) {
  require differ_only_in_rounding(one, other)
  claim empty_driving_until(one, trips) == empty_driving_until(other, trips)

  if trips.size > 1 {
    rounding_keeps_driving_until(one, other, trips[..trips.size - 1])
  }
}

pub fn Plan.passes_check(self, table: Timetable) -> Bool {
  claim result == is_workable(table, self)

  @days.all(day => can_run(table, day))
    and has_each_once(@days.flat_map(day => day), table.trips.size)
}

fn can_run(table: Timetable, day: [Size]) -> Bool {
  claim result == is_day(table, day)

  if day.is_empty() or day.any(trip => trip >= table.trips.size) { return false }
  for at in 1..day.size {
    if not table.allows(table.trips[day[at - 1]], table.trips[day[at]]) { return false }
  }

  true
}

fn has_each_once(trips: [Size], trip_count: Size) -> Bool {
  require every trip in trips { trip < trip_count }
  claim result == every trip in 0..trip_count { trips.count_of(trip) == 1 }

  var times_run = List.filled(trip_count, 0)
  for at, trip in trips {
    invariant every other in 0..trip_count { times_run[other] == trips[..at].count_of(other) }

    times_run[trip] += 1
  }

  times_run.all(times => times == 1)
}

// Chains trips into days, given the trip that each one's bus runs next. The buses are numbered in
// the order that they start work, and by the file's order if they start together.
pub fn Plan.chained(table: Timetable, next: [Size?]) -> Plan {
  var starts_day = List.filled(table.trips.size, true), days = List<List<Size>>()
  for link in next {
    if link is some(second) { starts_day[second] = false }
  }

  for first in 0..table.trips.size {
    if not starts_day[first] { continue }
    var day: List<Size> = [first]
    while next[day[day.size - 1]] is some(second) { day.push(second) }
    days.push(day)
  }

  days.sort_by_int(day => table.pull_out_start(day[0]))
  Plan { days }
}

pub fn Plan.fleet(self) -> Size { @days.size }

// The minutes that a workable plan's buses drive empty.
pub fn Plan.empty_minutes(self, table: Timetable) -> Int {
  claim result == empty_driving(table, @days)

  @days.sum(day => empty_minutes_in(table, day))
}

fn empty_minutes_in(table: Timetable, day: [Size]) -> Int {
  claim result == empty_driving_in(table, day)

  if day.is_empty() { return 0 }
  var total: Int = table.pull_out_minutes(day[0])
  for at in 1..day.size {
    invariant total == empty_driving_until(table, day.first_items(at))

    total += table.empty_minutes_between(day[at - 1], day[at])
  }

  total + table.pull_in_minutes(day[day.size - 1])
}
