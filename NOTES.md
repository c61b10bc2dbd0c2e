# Notes

## Rules that must always hold
1. Every trip is run exactly once, at its published time.
2. A bus always has time for its recovery minutes and its empty travel before its next trip. With a
   depot, every bus leaves it and comes back, with time for every move.
3. No plan has fewer buses than the new one, and I can check why. So I never need more than the old
   plan did, and neither trimming nor `--longest-wait` changes the fleet.
4. No plan under the same rules, with the same number of buses, drives empty for fewer minutes.
5. A plan's rows add up to its totals.
6. Whenever I'm given a plan, each line of my files that isn't blank was read as a row of its own.
7. Each empty run either applies to the plan, or is counted as ignored with its unused stops named.
   One that's ignored never changes a plan, its totals or the bound.
8. A bus with time to visit the depot never waits at a stop for more than `--longest-wait`.
9. Rounding only moves a pull-out earlier, and by less than `--round-pull-outs`. It never changes
   which trips share a bus, any plan's totals, or the bound.

## Other rules
### Input
- Columns are found by their names. Others are ignored, but no two may share a name. Any number may
  have no name.
- Spaces around a value, a column's name or the depot's name are dropped. A value that has only
  spaces and invisible characters is blank, and is refused.
- Two trips, or two stops in either file or `--depot`, can't have different names that read alike.
  Invisible characters, the kind or width of a space, and the way that an accent is encoded don't
  set two names apart, or disguise a ditto mark.
- Capitals matter in the name of a column or the depot. So `--depot harbor` is a separate place from
  the trips' `Harbor`.
- A line break is an LF or a CR, even at a cell's end. Other separators, such as U+2028, are
  allowed.
- A pair of stops may be listed only once, and a run that's ignored still has to be valid.
- `--recovery`, `--longest-wait` and an empty run's minutes are from 0 to 4,294,967,295.
- `--depot` may be given only once. If another option is repeated, its last value counts.

### Plans
- The old plan takes trips in order of departure, and in the file's order if they leave together.
  Each goes to the lowest-numbered bus that can reach it, or else to a new bus.
- A bus that is ready in the very minute of a departure can run it.
- An empty run from a stop to itself is the time to turn round there. It applies to every direct
  connection at that stop, and counts as empty driving.
- The timetable is one service day. A bus's last trip isn't connected to the next day's first.
- Trips may use the depot, and it counts as a used stop even if none does.
- A pull-out ends as its trip departs, unless it's rounded, and a pull-in starts after its trip's
  recovery. Each takes its listed minutes, with no turning time. If the trip's stop is the depot,
  the row is still shown, takes no minutes and needs no listed run.
- A visit is a pull-in, the depot's turning time as an `empty` row if it's above 0, and a pull-out.
- The wait that `--longest-wait` limits starts after a bus's recovery and any direct run. A bus with
  no time to visit waits, however long.
- Rounding applies in both plans, and counts from 00:00. The bus then stands at the stop, which has
  no row and isn't empty driving. A pull-out keeps its unrounded time, with no mark, if its trip
  starts at the depot, if a visiting bus wouldn't be back and turned by the round time, or if the
  bus would stand for more than `--longest-wait`, even before its first trip.

### The report
- The depot, any longest wait and then any rounding are given directly under the first line.
- If no run is listed from a stop where trips end to another where trips start, the report counts
  those pairs and names one. With a depot, it says that a bus has to go by way of the depot. The
  refusal of a depot's missing runs counts them and names one too.
- Ignored runs come next, just before the new plan. Each unused stop is listed once, as the tables
  would show it, in the order that the file first names them, with a row's `from` before its `to`.
- The new plan's buses are numbered in the order that they start work, which with a depot is when
  they first leave it, by the times shown. Ties go by the file's order of their first trips.
- A time before the service day is shown like -00:10, and hours may pass 99.
- A timetable with no trips gets a report of just one line.
