// Evidence that no plan with so few buses drives empty for less time.
//
// A valuation says what a bus is worth, in minutes, at the start and at the end of each trip. No
// bus starts its day worth more than a new one, or ends it worth less than nothing. On its way to,
// between or from its trips, it gains no more than the minutes that it drives empty. So whatever
// worth the trips use up has to be supplied by new buses or by empty driving, in any plan.
import ./plan { Plan, empty_driving, empty_driving_until, is_day, is_workable, runs_each_once }
import ./timetable { Stop, Timetable, listed_minutes, listed_pull_in, listed_pull_out }

pub data Worth { at_start: Int, at_end: Int }

// `worths` has an entry for each trip.
pub data Valuation { new_bus: Size, worths: List<Worth> }

pub spec fn is_fair(table: Timetable, valuation: Valuation) -> Bool {
  worths = valuation.worths
  worths.size == table.trips.size
    and (every trip, worth in worths {
      worth.at_start <= valuation.new_bus + listed_pull_out(table, trip)
        and worth.at_end + listed_pull_in(table, trip) >= 0
    })
    and every first in 0..table.trips.size {
      every second in 0..table.trips.size { is_fair_between(table, worths, first, second) }
    }
}

spec fn is_fair_between(table: Timetable, worths: [Worth], first: Size, second: Size) -> Bool {
  require worths.size == table.trips.size, first < worths.size, second < worths.size

  not table.allows(table.trips[first], table.trips[second])
    or worths[second].at_start <= worths[first].at_end + listed_minutes(table, first, second)
}

pub fn Valuation.passes_check(self, table: Timetable) -> Bool {
  claim result == is_fair(table, self)

  if @worths.size != table.trips.size { return false }
  for trip, worth in @worths {
    if worth.at_start > @new_bus + table.pull_out_minutes(trip) { return false }
    if worth.at_end < -table.pull_in_minutes(trip) { return false }
  }

  // A longest wait can make a wider gap take more empty minutes, so no pair stands for another.
  if table.longest_wait() is not none { return is_every_pair_fair(table, @worths) }

  // Trying every pair of trips is slow. A bus gains most from an early arrival where it's worth
  // little to a late departure where it's worth much, so only those are tried.
  firsts = lowest_ends(table, @worths)
  seconds = highest_starts(table, @worths)
  for first in firsts {
    for second in seconds {
      if gains_too_much(table, @worths, first, second) { return false }
    }
  }

  // Each pair is as fair as a pair that was tried.
  prove every first in firsts {
    every second in seconds { is_fair_between(table, @worths, first, second) }
  }

  prove every first in 0..@worths.size {
    every second in 0..@worths.size { is_fair_between(table, @worths, first, second) }
  } by {
    if firsts.first_where(kept => ends_lower(table, @worths, kept, first)) is some(lower)
        and seconds.first_where(kept => starts_higher(table, @worths, kept, second))
          is some(higher) {
      prove is_fair_between(table, @worths, lower, higher)
    }
  }

  true
}

fn is_every_pair_fair(table: Timetable, worths: [Worth]) -> Bool {
  require worths.size == table.trips.size
  claim result == every first in 0..worths.size {
    every second in 0..worths.size { is_fair_between(table, worths, first, second) }
  }

  for first in 0..worths.size {
    for second in 0..worths.size {
      if gains_too_much(table, worths, first, second) { return false }
    }
  }

  true
}

fn gains_too_much(table: Timetable, worths: [Worth], first: Size, second: Size) -> Bool {
  require worths.size == table.trips.size, first < worths.size, second < worths.size
  claim result == not is_fair_between(table, worths, first, second)

  gain = worths[second].at_start - worths[first].at_end
  gain > 0
    and table.allows(table.trips[first], table.trips[second])
    and gain > table.empty_minutes_between(first, second)
}

// The trips that end earliest and with least worth at their stops.
fn lowest_ends(table: Timetable, worths: [Worth]) -> List<Size> {
  require worths.size == table.trips.size
  claim every kept in result { kept < worths.size }
  claim every trip in 0..worths.size {
    any kept in result { ends_lower(table, worths, kept, trip) }
  }

  points = List.filled_by(worths.size, trip => Point {
    stop: table.trips[trip].to,
    time: table.trips[trip].arrives,
    worth: worths[trip].at_end,
  })

  lowest(points)
}

// The trips that start latest and with most worth at their stops.
fn highest_starts(table: Timetable, worths: [Worth]) -> List<Size> {
  require worths.size == table.trips.size
  claim every kept in result { kept < worths.size }
  claim every trip in 0..worths.size {
    any kept in result { starts_higher(table, worths, kept, trip) }
  }

  points = List.filled_by(worths.size, trip => Point {
    stop: table.trips[trip].from,
    time: -table.trips[trip].departs,
    worth: -worths[trip].at_start,
  })

  lowest(points)
}

spec fn ends_lower(table: Timetable, worths: [Worth], kept: Size, trip: Size) -> Bool {
  require worths.size == table.trips.size, kept < worths.size, trip < worths.size

  table.trips[kept].to == table.trips[trip].to
    and table.trips[kept].arrives <= table.trips[trip].arrives
    and worths[kept].at_end <= worths[trip].at_end
}

spec fn starts_higher(table: Timetable, worths: [Worth], kept: Size, trip: Size) -> Bool {
  require worths.size == table.trips.size, kept < worths.size, trip < worths.size

  table.trips[kept].from == table.trips[trip].from
    and table.trips[kept].departs >= table.trips[trip].departs
    and worths[kept].at_start >= worths[trip].at_start
}

data Point { stop: Stop, time: Int, worth: Int }

fn Point.is_at_most(self, other: Point) -> Bool {
  @stop == other.stop and @time <= other.time and @worth <= other.worth
}

// The indexes of the points that have no other below them, in both time and worth, at their stop.
fn lowest(points: [Point]) -> List<Size> {
  claim every kept in result { kept < points.size }
  claim every point in points {
    any kept in result { points[kept].is_at_most(point) }
  }

  var order: List<Size> = List.filled_by(points.size, index => index), found = List<Size>()
  order.sort_by(index => (points[index].stop, points[index].time, points[index].worth))
  for at, index in order {
    invariant every kept in found { kept < points.size }
    invariant every seen in order[..at] {
      any kept in found { points[kept].is_at_most(points[seen]) }
    }

    if found.last() is some(last) and points[last].is_at_most(points[index]) { continue }
    found.push(index)
  }

  found
}

// The worth that the trips use up, less what this many new buses supply.
pub spec fn floor_for(valuation: Valuation, fleet: Int) -> Int {
  valuation.worths.sum(worth => worth.at_start - worth.at_end) - valuation.new_bus * fleet
}

// The fewest minutes that a fleet of this size can drive empty for.
pub fn Valuation.least_empty_minutes(self, fleet: Size) -> Int {
  claim result == floor_for(self, fleet)

  @worths.sum(worth => worth.at_start - worth.at_end) - @new_bus * fleet
}

pub proof fn no_plan_drives_less(table: Timetable, valuation: Valuation, plan: Plan) {
  require is_fair(table, valuation), is_workable(table, plan)
  claim empty_driving(table, plan.days) >= floor_for(valuation, plan.days.size)

  // Each day is supplied, and the days together use up what the timetable's trips do.
  days_are_supplied(table, valuation, plan.days)
  runs_each_once(table, plan)
}

spec fn used_up(valuation: Valuation, trips: [Int]) -> Int {
  trips.sum(trip => if valuation.worths.get(trip) is some(worth) {
    worth.at_start - worth.at_end
  } else {
    0
  })
}

proof fn days_are_supplied(table: Timetable, valuation: Valuation, days: [List<Size>]) {
  require is_fair(table, valuation), every day in days { is_day(table, day) }
  claim used_up(valuation, days.flat_map(day => day))
    <= empty_driving(table, days) + valuation.new_bus * days.size

  if days.last() is some(last) {
    days_are_supplied(table, valuation, days[..days.size - 1])
    day_is_supplied(table, valuation, last)
  }
}

// What a bus has used up and what it has left came from its being new, or from empty driving.
proof fn day_is_supplied(table: Timetable, valuation: Valuation, day: [Size]) {
  require is_fair(table, valuation), is_day(table, day)
  claim used_up(valuation, day) + valuation.worths[day[day.size - 1]].at_end
    <= valuation.new_bus + empty_driving_until(table, day)

  if day.size > 1 { day_is_supplied(table, valuation, day[..day.size - 1]) }
}
