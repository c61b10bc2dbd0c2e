// Finds the valuation that shows a plan's empty driving to be the least for its fleet.
//
// For the plan to meet the floor exactly, it can't waste any worth. Each bus starts as new, gains
// every minute that it drives empty, and ends its day worth nothing. The search starts from the
// highest worths that do that, and lowers a departure's whenever some bus could get there for less.
// That lowers the worth of the bus that really runs it, which may in turn undercut others.
import ./plan { Plan }
import ./timetable { Timetable }
import ./transfers { Transfers }
import ./valuation { Valuation, Worth }

// `plan` has to be workable. Returns none if the search shows that a better plan exists.
pub fn valuation_for(table: Timetable, transfers: Transfers, plan: Plan) -> Valuation? {
  new_bus = price_of_a_bus(table, plan)
  var at_place = List.filled_by(table.trips.size, trip => new_bus + table.pull_out_minutes(trip))
  at_place.grow_to(transfers.onward.size, Int.max_value())  // No bus has reached the others yet.
  var at_end = List.filled_by(table.trips.size, trip => -table.pull_in_minutes(trip))
  var previous = List<Size?>.filled(table.trips.size, none)
  for day in plan.days {
    for at in 1..day.size {
      previous[day[at]] = day[at - 1]
      at_end[day[at - 1]] = at_place[day[at]] - table.empty_minutes_between(day[at - 1], day[at])
    }
  }

  // Each round tries the trips whose buses have lost worth since they were last tried.
  var has_fallen = List.filled(table.trips.size, true), offers = List<(Size, Int)>()
  order = table.departure_order()
  while has_fallen.has(true) {
    for first in order {
      if not replace(edit has_fallen[first], false) { continue }
      for hop in transfers.after_trip[first] {
        offers.push((hop.place, at_end[first] + hop.minutes))
      }

      while offers.pop() is some((place, offer)) {
        // The places beyond this one have already had an offer that's as good.
        if at_place[place] <= offer { continue }

        if place < table.trips.size {
          displaced = try previous[place]
          at_end[displaced] -= at_place[place] - offer
          if at_end[displaced] < -table.pull_in_minutes(displaced) { return none }
          has_fallen[displaced] = true
        }

        at_place[place] = offer
        for hop in transfers.onward[place] { offers.push((hop.place, offer + hop.minutes)) }
      }
    }
  }

  worths =
    List.filled_by(at_end.size, trip => Worth { at_start: at_place[trip], at_end: at_end[trip] })

  Valuation { new_bus, worths }
}

// At this price, no saving in empty driving could pay for another bus, which can only save what's
// driven between trips. Counting the runs at the ends of a day too could overflow the floor.
fn price_of_a_bus(table: Timetable, plan: Plan) -> Size {
  at_ends = plan.days.sum(day => {
    table.pull_out_minutes(day[0]) + table.pull_in_minutes(day[day.size - 1])
  })

  Size(plan.empty_minutes(table) - at_ends)
}
