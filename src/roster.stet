// A plan as the lines of work that the report prints, with its claims in a reader's terms.
import ./plan { Plan, empty_driving, empty_driving_in, empty_driving_until, is_day, is_workable }
import ./timetable { Stop, Time, Timetable, Trip }

pub data Span { start: Time, from: Stop, end: Time, to: Stop }

pub fn Span.of(trip: Trip) -> Span {
  Span { start: trip.departs, from: trip.from, end: trip.arrives, to: trip.to }
}

// `trip` is none for an empty run.
pub data Line { bus: Size, trip: Size?, span: Span }

pub spec fn is_published(trip: Trip, span: Span) -> Bool {
  span.start == trip.departs
    and span.from == trip.from
    and span.end == trip.arrives
    and span.to == trip.to
}

// A trip has its published times and stops, and an empty run takes the minutes that are listed.
pub spec fn is_faithful(table: Timetable, line: Line) -> Bool {
  span = line.span
  match line.trip {
    some(trip) => trip < table.trips.size and is_published(table.trips[trip], span)
    none => table.empty_runs.get((span.from, span.to)) is some(minutes)
      and span.end == span.start + minutes
  }
}

// A bus goes on from where it stopped. After a trip it recovers, and turns round if that takes
// time.
pub spec fn leads_to(table: Timetable, last: Line, next: Line) -> Bool {
  stop = last.span.to
  next.bus == last.bus and next.span.from == stop and match (last.trip, next.trip) {
    (some(_), some(_)) => last.span.end + table.recovery <= next.span.start
      and (table.empty_runs.get((stop, stop)) else 0) == 0
    (some(_), none) => last.span.end + table.recovery <= next.span.start
    (none, some(_)) => last.span.end <= next.span.start
    (none, none) => false
  }
}

pub spec fn minutes_shown_empty(lines: [Line]) -> Int {
  lines.sum(line => if line.trip is none { line.span.end - line.span.start } else { 0 })
}

pub fn lines(table: Timetable, plan: Plan) -> List<Line> {
  proved require is_workable(table, plan)
  claim every line in result { is_faithful(table, line) }

  // Every trip has exactly one line.
  claim every trip in 0..table.trips.size { result.count(line => line.trip == trip) == 1 }

  // The buses are numbered from 1 to the size of the fleet, and each can work its lines in turn.
  claim if result.size > 0 {
    result[0].bus == 1 and result[result.size - 1].bus == plan.days.size
  }

  claim every at in 1..result.size {
    leads_to(table, result[at - 1], result[at]) or result[at].bus == result[at - 1].bus + 1
  }

  // The empty runs add up to the plan's total.
  claim minutes_shown_empty(result) == empty_driving(table, plan.days)

  var all = List<Line>()
  for index, day in plan.days {
    invariant every trip in 0..table.trips.size {
      all.count(line => line.trip == trip)
        == plan.days[..index].flat_map(done => done).count_of(trip)
    }

    invariant (all.size > 0) == (index > 0)
    invariant if all.size > 0 { all[0].bus == 1 and all[all.size - 1].bus == index }

    all.append(day_lines(table, index + 1, day))
  }

  all
}

fn day_lines(table: Timetable, bus: Size, day: [Size]) -> List<Line> {
  proved require is_day(table, day)
  claim result.size > 0 and every line in result { line.bus == bus and is_faithful(table, line) }
  claim every trip in 0..table.trips.size {
    result.count(line => line.trip == trip) == day.count_of(trip)
  }

  claim every at in 1..result.size { leads_to(table, result[at - 1], result[at]) }
  claim minutes_shown_empty(result) == empty_driving_in(table, day)

  var work = List<Line>()
  for done, trip in day {
    invariant (work.size > 0) == (done > 0)
    invariant if done > 0 { work[work.size - 1].trip == day[done - 1] }
    invariant every line in work { line.bus == bus and is_faithful(table, line) }
    invariant every other in 0..table.trips.size {
      work.count(line => line.trip == other) == day[..done].count_of(other)
    }

    invariant every at in 1..work.size { leads_to(table, work[at - 1], work[at]) }
    invariant minutes_shown_empty(work) == empty_driving_until(table, day[..done])

    if done > 0 and empty_run(table, day[done - 1], trip) is some(span) {
      work.push(Line { bus, trip: none, span })
    }

    work.push(Line { bus, trip, span: Span.of(table.trips[trip]) })
  }

  work
}

// The bus recovers first, and then drives. Returns none if it stays where it is.
fn empty_run(table: Timetable, first: Size, second: Size) -> Span? {
  from = table.trips[first].to
  to = table.trips[second].from
  minutes = table.empty_minutes_between(first, second)
  if from == to and minutes == 0 { return none }

  start = table.trips[first].arrives + table.recovery
  Span { start, from, end: start + minutes, to }
}
