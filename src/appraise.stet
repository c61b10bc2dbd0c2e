// Finds the valuation that shows a plan's empty driving to be the least for its fleet.
//
// For the plan to meet the floor exactly, it can't waste any worth. Each bus starts as new, gains
// every minute that it drives empty, and ends its day worth nothing. The search starts from the
// highest worths that do that, and lowers a departure's whenever some bus could get there for less.
// That lowers the worth of the bus that really runs it, which may in turn undercut others.
import ./connections { Connections }
import ./plan { Plan }
import ./timetable { Timetable }
import ./valuation { Valuation, Worth }

// `plan` has to be workable. Returns none if the search shows that a better plan exists.
pub fn valuation_for(table: Timetable, connections: Connections, plan: Plan) -> Valuation? {
  // At this price, no saving in empty driving could pay for another bus.
  new_bus = Size(plan.empty_minutes(table))
  var worths = List.filled(table.trips.size, Worth { at_start: new_bus, at_end: 0 })
  var previous = List<Size?>.filled(table.trips.size, none)
  for day in plan.days {
    for at in 1..day.size {
      previous[day[at]] = day[at - 1]
      worths[day[at - 1]].at_end = new_bus - table.empty_minutes_between(day[at - 1], day[at])
    }
  }

  // Each round tries the trips whose buses have lost worth since they were last tried.
  var has_fallen = List.filled(table.trips.size, true)
  order = table.departure_order()
  while has_fallen.has(true) {
    for first in order {
      if not replace(edit has_fallen[first], false) { continue }
      for earliest in connections.earliest[first] {
        if worths[earliest].at_start <= worths[first].at_end { continue }
        offer = worths[first].at_end + table.empty_minutes_between(first, earliest)

        // The bus can wait, so a stop's later departures are never worth more than this one.
        var candidate: Size? = earliest
        while candidate is some(second) and worths[second].at_start > offer {
          displaced = try previous[second]
          worths[displaced].at_end -= worths[second].at_start - offer
          if worths[displaced].at_end < 0 { return none }
          worths[second].at_start = offer
          has_fallen[displaced] = true
          candidate = connections.next_departure[second]
        }
      }
    }
  }

  Valuation { new_bus, worths }
}
