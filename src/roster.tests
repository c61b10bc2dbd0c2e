import ./clock
import ./samples
import ./schedule { Schedule }
import ./timetable { Minutes, Rounding }

// When a bus leaves, rounded to 5 minutes, if it's `back` in the depot at that time between its two
// trips. Unrounded, it would leave at 05:53 and 08:14.
fn pull_outs(back: Str, turning: Minutes = 0, longest_wait: Minutes? = none) -> List<Text> {
  table = samples.written(
    ["a,X,6:03,Gate,{back}", "b,X,8:24,Yard,9:00"],
    ["Yard,X,10", "Gate,Yard,0", "Yard,Yard,{turning}"],
    recovery: 0,
    depot: "Yard",
    longest_wait: longest_wait,
  )

  lines(samples.with_rounding(table, 5), Plan { days: [[0, 1]] })
    .filter(line => line.work is :pull_out)
    .map(line => clock.format(line.span.start))
}

test "rounding never sends a bus out before it's back and has turned" {
  expect pull_outs(back: "8:10") == ["05:50", "08:10"]
  expect pull_outs(back: "8:11") == ["05:50", "08:14"]
  expect pull_outs(back: "8:07", turning: 3) == ["05:50", "08:10"]
  expect pull_outs(back: "8:08", turning: 3) == ["05:50", "08:14"]
}

test "rounding never leaves a bus standing for more than the longest wait" {
  expect pull_outs(back: "7:00", longest_wait: 4) == ["05:50", "08:10"]
  expect pull_outs(back: "7:00", longest_wait: 3) == ["05:50", "08:14"]
  expect pull_outs(back: "7:00", longest_wait: 2) == ["05:53", "08:14"]
}

test "only pull-outs move, earlier and by less than the rounding" (seed: u64, rounding: Rounding) {
  table = samples.with_depot(samples.drawn(seed, 40), seed, each(none, 5))
  plan = Schedule.make(table).trimmed
  plain = lines(table, plan)
  rounded = lines(samples.with_rounding(table, rounding), plan)
  expect rounded.size == plain.size

  for at, line in plain {
    moved = line.span.start - rounded[at].span.start
    expect moved == 0 or (line.work is :pull_out and 0 < moved < rounding)

    span = Span { ..line.span, start: line.span.start - moved, end: line.span.end - moved }
    expect rounded[at] == Line { ..line, span }
  }
}

test "the new plan's buses are numbered by their rounded times" (seed: u64, rounding: Rounding) {
  plain = samples.with_depot(samples.drawn(seed, 40), seed, each(none, 5))
  table = samples.with_rounding(plain, rounding)
  days = Schedule.make(table).trimmed.days
  expect days.map(day => (day_lines(table, 1, day)[0].span.start, day[0])).is_sorted()
}
