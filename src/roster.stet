// A plan as the lines of work that the report prints, with its claims in a reader's terms.
import ./plan { Plan, empty_driving, empty_driving_in, empty_driving_until, is_day, is_workable }
import ./timetable { Stop, Timetable, Trip, can_visit, listed_minutes }

// A run from or to the depot may lie outside the service day.
pub data Span { start: Int, from: Stop, end: Int, to: Stop }

pub fn Span.of(trip: Trip) -> Span {
  Span { start: trip.departs, from: trip.from, end: trip.arrives, to: trip.to }
}

// `empty` goes directly from one trip to the next, and `turn` is the turning time in a visit.
pub type Work = trip(Size) | empty | pull_in | turn | pull_out

pub data Line { bus: Size, work: Work, span: Span }

pub spec fn is_published(trip: Trip, span: Span) -> Bool {
  span.start == trip.departs
    and span.from == trip.from
    and span.end == trip.arrives
    and span.to == trip.to
}

spec fn is_listed(table: Timetable, span: Span) -> Bool {
  table.empty_runs.get((span.from, span.to)) is some(minutes) and span.end == span.start + minutes
}

spec fn is_pull(table: Timetable, span: Span) -> Bool {
  if span.from == span.to { span.end == span.start } else { is_listed(table, span) }
}

spec fn is_depot(table: Timetable, stop: Stop) -> Bool {
  table.depot is some(depot) and depot.stop == stop
}

// A trip has its published times and stops, and any other line takes the minutes that are listed.
pub spec fn is_faithful(table: Timetable, line: Line) -> Bool {
  span = line.span
  match line.work {
    :trip(trip) => trip < table.trips.size and is_published(table.trips[trip], span)
    :empty => is_listed(table, span)
    :pull_in => is_depot(table, span.to) and is_pull(table, span)
    :turn => is_depot(table, span.from) and span.to == span.from and is_listed(table, span)
    :pull_out => is_depot(table, span.from) and is_pull(table, span)
  }
}

// Whether a bus waits at a stop for more than the longest wait, though it has time to visit the
// depot. It's `ready` at `from` after its recovery, and `there` at `to` after any empty run.
spec fn overstays(
  table: Timetable,
  from: Stop,
  ready: Int,
  to: Stop,
  there: Int,
  departs: Int,
) -> Bool {
  table.longest_wait() is some(longest)
    and departs - there > longest
    and can_visit(table, from, ready, to, departs)
}

// A pull-out ends as its trip departs, unless it starts at a round time and goes to another stop.
// The bus then stands there for less than the rounding, and no more than the longest wait.
spec fn meets_trip(table: Timetable, pull: Span, departs: Int) -> Bool {
  standing = departs - pull.end
  if standing == 0 { return true }
  rounding = table.rounding() else return false
  pull.start.floor_mod(rounding) == 0
    and pull.from != pull.to
    and 0 < standing < rounding
    and not (table.longest_wait() is some(longest) and standing > longest)
}

// Whether a pull-out to another stop could have started at the round time before it, with no
// overlong wait at the stop. On a visit, the bus can't leave until it's `ready`.
spec fn misses_round_time(table: Timetable, pull: Span, ready: Int?) -> Bool {
  rounding = table.rounding() else return false
  past = pull.start.floor_mod(rounding)
  past > 0
    and pull.from != pull.to
    and not (ready is some(earliest) and pull.start - past < earliest)
    and not (table.longest_wait() is some(longest) and past > longest)
}

// A bus goes on from where it stopped. After a trip it recovers, and between two it turns round if
// that takes time. It only waits in the depot, after a rounded pull-out, or between two trips that
// it runs directly.
pub spec fn leads_to(table: Timetable, last: Line, next: Line) -> Bool {
  (stop, end, start) = (last.span.to, last.span.end, next.span.start)
  turning = table.empty_runs.get((stop, stop)) else 0
  next.bus == last.bus and next.span.from == stop and match (last.work, next.work) {
    (:trip(_), :trip(_)) => end + table.recovery <= start
      and turning == 0
      and not overstays(table, stop, end + table.recovery, stop, end + table.recovery, start)
    (:trip(_), :empty | :pull_in) => end + table.recovery == start
    (:empty, :trip(_)) =>
      end <= start and not overstays(table, last.span.from, last.span.start, stop, end, start)
    (:pull_in, :turn) => end == start and turning > 0
    (:pull_in, :pull_out) =>
      end <= start and turning == 0 and not misses_round_time(table, next.span, end)
    (:turn, :pull_out) => end <= start and not misses_round_time(table, next.span, end)
    (:pull_out, :trip(_)) => meets_trip(table, last.span, start)
    else => false
  }
}

pub spec fn can_start_day(table: Timetable, line: Line) -> Bool {
  if table.depot is none { return line.work is :trip(_) }
  line.work is :pull_out and not misses_round_time(table, line.span, none)
}

pub spec fn can_end_day(table: Timetable, line: Line) -> Bool {
  if table.depot is none { line.work is :trip(_) } else { line.work is :pull_in }
}

pub spec fn changes_bus(table: Timetable, last: Line, next: Line) -> Bool {
  next.bus == last.bus + 1 and can_end_day(table, last) and can_start_day(table, next)
}

pub spec fn minutes_shown_empty(lines: [Line]) -> Int {
  lines.sum(line => if line.work is :trip(_) { 0 } else { line.span.end - line.span.start })
}

pub fn lines(table: Timetable, plan: Plan) -> List<Line> {
  proved require is_workable(table, plan)
  claim every line in result { is_faithful(table, line) }

  // Every trip has exactly one line.
  claim every trip in 0..table.trips.size { result.count(line => line.work == :trip(trip)) == 1 }

  // The buses are numbered from 1 to the size of the fleet, and each can work its lines in turn.
  // With a depot, each leaves it and comes back.
  claim if result.size > 0 {
    result[0].bus == 1 and result[result.size - 1].bus == plan.days.size
  }

  claim if result.size > 0 {
    can_start_day(table, result[0]) and can_end_day(table, result[result.size - 1])
  }

  claim every at in 1..result.size {
    leads_to(table, result[at - 1], result[at]) or changes_bus(table, result[at - 1], result[at])
  }

  // The lines that aren't trips add up to the plan's total.
  claim minutes_shown_empty(result) == empty_driving(table, plan.days)

  var all = List<Line>()
  for index, day in plan.days {
    invariant every trip in 0..table.trips.size {
      all.count(line => line.work == :trip(trip))
        == plan.days[..index].flat_map(done => done).count_of(trip)
    }

    invariant (all.size > 0) == (index > 0)
    invariant if all.size > 0 { all[0].bus == 1 and all[all.size - 1].bus == index }

    all.append(day_lines(table, index + 1, day))
  }

  all
}

fn day_lines(table: Timetable, bus: Size, day: [Size]) -> List<Line> {
  proved require is_day(table, day)
  claim result.size > 0 and every line in result { line.bus == bus and is_faithful(table, line) }
  claim every trip in 0..table.trips.size {
    result.count(line => line.work == :trip(trip)) == day.count_of(trip)
  }

  claim can_start_day(table, result[0]) and can_end_day(table, result[result.size - 1])
  claim every at in 1..result.size { leads_to(table, result[at - 1], result[at]) }
  claim minutes_shown_empty(result) == empty_driving_in(table, day)

  var work = List<Line>()
  if table.depot is some(depot) { work.push(pull_out(table, bus, depot.stop, day[0])) }
  work.push(trip_line(table, bus, day[0]))
  for done in 1..day.size {
    invariant work.size > 0 and can_start_day(table, work[0])
    invariant work[work.size - 1] == trip_line(table, bus, day[done - 1])
    invariant every line in work { line.bus == bus and is_faithful(table, line) }
    invariant every other in 0..table.trips.size {
      work.count(line => line.work == :trip(other)) == day[..done].count_of(other)
    }

    invariant every at in 1..work.size { leads_to(table, work[at - 1], work[at]) }
    invariant minutes_shown_empty(work) == empty_driving_until(table, day[..done])

    work.append(lines_between(table, bus, day[done - 1], day[done]))
    work.push(trip_line(table, bus, day[done]))
  }

  if table.depot is some(depot) {
    work.push(pull_in(table, bus, day[day.size - 1], depot.stop))
  }

  work
}

fn trip_line(table: Timetable, bus: Size, trip: Size) -> Line {
  Line { bus, work: :trip(trip), span: Span.of(table.trips[trip]) }
}

// A bus can work `last`, these lines and `next` in turn.
spec fn joins(table: Timetable, last: Line, lines: [Line], next: Line) -> Bool {
  if lines.size == 0 { return leads_to(table, last, next) }
  leads_to(table, last, lines[0])
    and (every at in 1..lines.size { leads_to(table, lines[at - 1], lines[at]) })
    and leads_to(table, lines[lines.size - 1], next)
}

// The bus recovers first, and then drives. There's no line if it stays where it is.
fn lines_between(table: Timetable, bus: Size, first: Size, second: Size) -> List<Line> {
  proved require first < table.trips.size and second < table.trips.size
  proved require table.allows(table.trips[first], table.trips[second])
  claim every line in result {
    line.bus == bus and is_faithful(table, line) and line.work is not :trip(_)
  }

  claim joins(table, trip_line(table, bus, first), result, trip_line(table, bus, second))
  claim minutes_shown_empty(result) == listed_minutes(table, first, second)

  if table.depot is some(depot)
      and table.chosen_visit(table.trips[first], table.trips[second]) is not none {
    return visit(table, bus, first, depot.stop, second)
  }

  from = table.trips[first].to
  to = table.trips[second].from
  minutes = table.empty_minutes_between(first, second)
  if from == to and minutes == 0 { return [] }

  start = table.trips[first].arrives + table.recovery
  [Line { bus, work: :empty, span: Span { start, from, end: start + minutes, to } }]
}

fn visit(table: Timetable, bus: Size, first: Size, depot: Stop, second: Size) -> List<Line> {
  inward = pull_in(table, bus, first, depot)
  minutes = table.turning_minutes(depot)
  outward = pull_out(table, bus, depot, second, ready: inward.span.end + minutes)
  if minutes == 0 { return [inward, outward] }

  start = inward.span.end
  span = Span { start, from: depot, end: start + minutes, to: depot }
  [inward, Line { bus, work: :turn, span }, outward]
}

fn pull_out(table: Timetable, bus: Size, depot: Stop, trip: Size, ready: Int? = none) -> Line {
  start = table.pull_out_start(trip, ready)
  end = start + table.pull_out_minutes(trip)
  Line { bus, work: :pull_out, span: Span { start, from: depot, end, to: table.trips[trip].from } }
}

fn pull_in(table: Timetable, bus: Size, trip: Size, depot: Stop) -> Line {
  start = table.trips[trip].arrives + table.recovery
  end = start + table.pull_in_minutes(trip)
  Line { bus, work: :pull_in, span: Span { start, from: table.trips[trip].to, end, to: depot } }
}
