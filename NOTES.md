# Notes

## Open questions
- **Should `--depot harbor` be refused if the trips say `Harbor`?** Only the trips file's own stops
  are compared without capitals. So that depot is a separate place, and the input is refused only if
  its runs are missing.

## Rules that must always hold
1. Every trip is run exactly once, at its published time.
2. A bus always has time for its recovery minutes and its empty travel before its next trip.
3. I never need more buses than the old plan did.
4. Trimming empty driving never adds a bus.
5. If I'm told that fewer buses can't do it, no plan with fewer exists, and I can check why.
6. No plan under the same rules, with the same number of buses, drives empty for fewer minutes.
7. Whenever I'm given a plan, every row of my empty runs either applies to it, or is counted as
   ignored with its unused stops named.
8. Adding a valid row for a stop that no trip uses, other than the depot, never changes a plan, its
   totals or the bound.
9. With a depot, every bus leaves it and comes back, with time for every move. Its rows add up to
   the totals.
10. `--longest-wait` never changes the fleet, and a bus with time to visit the depot never waits
    longer than that at a stop.
11. Rounding pull-outs never changes which trips share a bus, any plan's totals, or the bound.
12. Rounding never makes a pull-out later, and moves it by less than `--round-pull-outs`.
13. Whenever I'm given a plan, each line of my files that isn't blank was read as a row of its own.

## Other rules
- The old plan takes trips in order of departure, and in the file's order if they leave together.
  Each goes to the lowest-numbered bus that can reach it, or else to a new bus.
- A bus that is ready in the very minute of a departure can run it.
- The new plan's buses are numbered in the order that they start work, which with a depot is when
  they first leave it, by the times shown. Ties go by the file's order of their first trips.
- Columns are found by their names. Others are ignored, but no two may share a name. Any number may
  have no name.
- Spaces around a value or a column's name are dropped, but case matters in the names of columns,
  stops and trips. The trips file can't have two stops that only case sets apart.
- The input is refused if two trips, or two stops in either file, have different names that read
  alike. Invisible characters, the kind or width of a space, and the way that an accent is encoded
  don't set two names apart.
- A cell that has only spaces and invisible characters is blank, and is refused.
- A ditto mark is still refused as a stop with any kind of space or invisible character around it.
- A line break in a cell is an LF or a CR, even at the cell's end. Other separators, such as U+2028,
  never end a row, and are allowed.
- An empty run from a stop to itself is the time to turn round there. It applies to every direct
  connection at that stop, and counts as empty driving.
- A pair of stops may be listed only once. A run to or from a stop that no trip uses is ignored,
  though its row has to be valid.
- The report counts each ignored row once, after any warning about missing runs. It lists every
  unused stop once, as the tables would show it, in the order that the file first names them. Within
  a row, `from` counts before `to`.
- A timetable with no trips gets a one-line report, which doesn't mention ignored runs or the depot.
- If no run is listed from a stop where trips end to another where trips start, the report counts
  those pairs and names one. With a depot, it says that a bus has to go by way of the depot.
- The timetable is one service day. A bus's last trip isn't connected to the next day's first.
- The depot is named like any stop: spaces around its name are dropped, and it's refused if it's
  blank, or reads like another stop's name in either file. It may be given only once. Trips may use
  it, and it counts as a used stop even if none does.
- A pull-out ends as its trip departs, unless it's rounded, and a pull-in starts after its trip's
  recovery. Each takes its listed minutes, with no turning time. If the trip's stop is the depot,
  the row is still shown, takes no minutes and needs no listed run.
- The input is refused unless a run is listed from the depot to every stop where a trip starts, and
  back from every stop where one ends. The message counts the missing runs and names one.
- A visit is a pull-in, the depot's turning time as an `empty` row if it's above 0, and a pull-out.
  In every plan, and for the bound, a trip can follow another if there's time to go directly or to
  visit.
- If there's time for both, a bus goes directly, unless the visit has fewer empty minutes, or the
  wait after its recovery and the direct run would be more than `--longest-wait`. A bus with no time
  to visit waits, however long.
- `--longest-wait` has the range of `--recovery`, and is refused without `--depot`.
- `--round-pull-outs` moves each pull-out's row earlier, in both plans, to start at a multiple of
  its minutes from 00:00. The bus then stands at the stop, which has no row and isn't empty driving.
  A pull-out keeps its unrounded time, with no mark, if its trip starts at the depot, if a visiting
  bus wouldn't be back and turned by the round time (rules 2 and 9), or if the bus would stand for
  more than `--longest-wait` (rule 10). That last goes for the day's first pull-out too.
- `--round-pull-outs` is from 1 to 60, and is refused without `--depot`. If it, `--recovery` or
  `--longest-wait` is repeated, the last value counts.
- Every plan's empty minutes include its pull-outs, pull-ins and turning.
- The depot, any longest wait and then any rounding are given directly under the report's first
  line.
- A time before the service day is shown like -00:10, and hours may pass 99.
