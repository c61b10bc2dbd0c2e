# Notes

## Open questions
None.

## Rules that must always hold
1. Every trip is run exactly once, at its published time.
2. A bus always has time for its recovery minutes and its empty travel before its next trip.
3. I never need more buses than the old plan did.
4. Trimming empty driving never adds a bus.
5. If I'm told that fewer buses can't do it, no plan with fewer exists, and I can check why.
6. No plan with the same number of buses drives empty for fewer minutes.
7. Whenever I'm given a plan, every row of my empty runs either applies to it, or is counted as
   ignored with its unused stops named.
8. Adding a valid row for a stop that no trip uses never changes a plan, its totals or the bound.

## Other rules
- The old plan takes trips in order of departure, and in the file's order if they leave together.
  Each goes to the lowest-numbered bus that can reach it, or else to a new bus.
- A bus that is ready in the very minute of a departure can run it.
- The new plan's buses are numbered in the order that they start work.
- Columns are found by their names. Others are ignored, but no two may share a name. Any number may
  have no name.
- Spaces around a value or a column's name are dropped, but case matters in the names of columns,
  stops and trips.
- The input is refused if two trips, or two stops in either file, have different names that read
  alike. Invisible characters, the kind or width of a space, and the way that an accent is encoded
  don't set two names apart.
- A cell that has only spaces and invisible characters is blank, and is refused.
- A quoted cell may have several lines. But its row is refused if every one of the row's lines has
  enough commas to be a row, since stray quotes would lose trips that way.
- An empty run from a stop to itself is the time to turn round there. It applies to every connection
  at that stop, and counts as empty driving.
- A pair of stops may be listed only once. A run to or from a stop that no trip uses is ignored,
  though its row has to be valid.
- The report counts each ignored row once, after any warning about missing runs. It lists every
  unused stop once, as the tables would show it, in the order that the file first names them. Within
  a row, `from` counts before `to`.
- A timetable with no trips gets a one-line report, which doesn't mention ignored runs.
- If no run is listed from a stop where trips end to another where trips start, the report counts
  those pairs and names one.
- The timetable is one service day. A bus's last trip isn't connected to the next day's first.
