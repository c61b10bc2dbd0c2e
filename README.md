# Fewer buses for the timetable

Chains a day's trips into days of work for as few buses as possible. It starts from the old Go
module's first-available-bus plan, rematches connections by augmenting paths, and then trims empty
driving. It prints both plans' totals, each bus's day, and evidence that fewer buses can't do it.

## Running it
Building needs Go 1.23 or later, and a C compiler. Keep tmp/main.foreign beside the program.

    stet build
    tmp/main example/trips.csv example/empty-runs.csv --recovery 5

That prints [example/report.txt](example/report.txt), which begins:

    8 trips, with 5 minutes of recovery after each

    Plan                        Buses  Empty minutes
    Old: first available bus        3             70
    Rematched                       2             35
    New: rematched and trimmed      2             25

- **Trips** is a CSV file with the columns `trip,from,departs,to,arrives`. Times are HH:MM, and go
  past 24:00 after midnight. Each trip has its own name, and arrives after it departs.
- **Empty runs** is a CSV file with the columns `from,to,minutes`. A row goes one way. A bus only
  drives empty by a single listed run, or by way of a depot. It can stay at its stop without one.
- `--recovery` is how many minutes a bus pauses after each trip, before any empty run.
- `--depot` and `--longest-wait` run the buses from [a depot](#a-depot).
- `--round-pull-outs` sends them out of it at [round times](#round-times).
- `--old-days` prints each bus's day in the old plan too.

One file of empty runs can serve many timetables, so a row is ignored if no trip uses one of its
stops. The report then says so, just before the new plan:

    The plans ignore 3 empty runs. Check the spelling of each stop below, which no trip uses.
      harbor
      Old Mill

**Check this list.** The program can't tell a misspelled stop from another timetable's, and a plan
that's missing a turning time may be too tight.

It exits with 2 for bad input or if the Go module can't start, 1 if the report was lost, and 3 if a
plan failed its checks, which would be a bug.

A made-up city of 22,000 trips takes about 8 seconds, and one of 51,000 about a minute. The number
of empty runs matters too: 10,000 trips with a run between every two of 1,000 stops take about a
minute and 1 GB.

## A depot
List the depot's runs with the other empty runs, and name it:

    tmp/main example/trips.csv example/depot-runs.csv --recovery 5 --depot Yard --longest-wait 15

That prints [example/depot-report.txt](example/depot-report.txt), in which the second bus's day is:

    2  pull-out  05:50  Yard     06:00  Airport
    2  trip 201  06:00  Airport  06:30  Harbor
    2  trip 202  06:45  Harbor   07:20  Airport
    2  trip 103  07:35  Airport  08:05  Market
    2  pull-in   08:10  Market   08:14  Yard
    2  pull-out  08:25  Yard     08:35  Airport
    2  trip 302  08:35  Airport  09:05  Harbor
    2  pull-in   09:10  Harbor   09:25  Yard

- Every bus starts and ends its day at the depot, and those runs count as empty minutes. A run has
  to be listed from the depot to each stop where trips start, and back from each where they end.
  Trips may use the depot, and its runs aren't ignored if none does.
- Between two trips a bus may visit the depot, and takes any turning time that's listed there. It
  does so if that's the only way in time, or has fewer empty minutes than going directly.
- With `--longest-wait`, it also visits rather than wait longer than that at a stop, after its
  recovery and any empty run. A bus with no time to visit still waits, so the fleet doesn't change.

A made-up city of 13,000 trips and 130 stops takes 15 to 40 seconds, with a longest wait of 45 or
none. 7,000 door-to-door trips, with 14,000 stops and only the depot's runs, take about 5 seconds
and 30 MB.

## Round times
`--round-pull-outs MINUTES` starts each pull-out earlier, at the nearest multiple of MINUTES from
00:00. It takes a whole number from 1 to 60, and needs `--depot`. Adding `--round-pull-outs 15` to
the command above puts `Pull-out rounding: 15 minutes` in the heading, and makes that day:

    2  pull-out  05:45  Yard     05:55  Airport
    2  trip 201  06:00  Airport  06:30  Harbor
    2  trip 202  06:45  Harbor   07:20  Airport
    2  trip 103  07:35  Airport  08:05  Market
    2  pull-in   08:10  Market   08:14  Yard
    2  pull-out  08:15  Yard     08:25  Airport
    2  trip 302  08:35  Airport  09:05  Harbor
    2  pull-in   09:10  Harbor   09:25  Yard

The bus stands at the stop until its trip departs, which isn't empty driving. Only pull-outs move,
in the old plan's days too, so each bus's trips, the totals and the bound stay the same. The new
plan's buses are numbered by the times shown.

**A pull-out keeps its unrounded time,** with no mark in the report, if:
- its trip starts at the depot itself,
- it follows a visit, and the bus wouldn't be back and turned by the round time, or
- rounding would leave the bus standing at the stop for more than `--longest-wait`.

## Limits
- Every row is on one line. A cell with a line break is refused in either file, even in the header
  or an ignored column, since stray quotes could hide rows in it. Blank lines are skipped, and a
  quoted cell may have commas and quotes.
- A stop can't be just a ditto mark, in either file or as the depot. That's one of `"`, `“`, `”` or
  `〃`, without the spaces around it. Other names may have quotes, and other columns may have dittos.
- The trips file is refused if two of its stops read alike once capitals are ignored, as Église and
  église do. Capitals are paired by Unicode's default rules, so ß goes with SS, but Turkish ı
  doesn't go with I, nor İ with i. Trips' names may differ only in capitals, and a `harbor` that's
  only in the empty runs is ignored and listed.
- 00:05 is the start of the service day, and 24:05 is after midnight. No option changes that.
- Lookalike letters from different alphabets, such as a Latin A and a Cyrillic one, make different
  names. A name may mix alphabets.
- One recovery time applies to every trip, and `--recovery` is required.
- The new plan may drive empty for longer than the old one, since the fleet comes first.
- The floor on empty driving is checked, but isn't printed.
- There's one depot, of any size: it holds however many buses come. Without `--depot`, a bus starts
  at its first trip and ends at its last.

## Checking the bound
The report ends by calling some trips *key trips*, *later trips* or *bridges*. Check one thing: only
a later trip or a bridge can follow a key trip or a later trip. A bus then has to run a bridge
between any two of its key trips, so every plan needs as many buses as there are key trips, less the
bridges. That is the new plan's fleet. Often there are no bridges. With a depot, a trip can follow
another if there's time either to go directly or to visit. `audit_bound` in test/support/audit.py makes this
check from the printed report.

## What's proved, checked and tested
The rules are numbered as in NOTES.md.

**Checked on every run,** by checks that are proved to accept exactly what they should. If one
fails, no plan is printed.
- Each plan runs every trip exactly once, at its published time (1).
- Between two trips, a bus has time to recover, and then to go directly or visit the depot (2).
- Only a later trip or a bridge can follow a key trip or a later trip. The new and rematched plans
  have exactly the bound's number of buses.
- The new plan's empty minutes equal a floor that no plan with as many buses can go below.
  src/valuation.stet explains that evidence, which isn't printed.

The old Go test is also asked about every connection in the new plan, on every run. It knows nothing
of depots, so for a visit it's given the two trips with their pull-outs and pull-ins attached.

**Proved** of every result that passes those checks, whatever the Go code and the searches do:
- No plan that obeys rules 1 and 2 has fewer buses than the new one (3). So the fleet is never
  larger than the old plan's (3), and trimming never adds a bus (3).
- No such plan with the same number of buses drives empty for fewer minutes (4). With a depot, that
  counts pull-outs and pull-ins, and compares plans that visit it by [the same rule](#a-depot).
- `--longest-wait` never changes the new plan's number of buses (3).
- `--round-pull-outs` never changes the new plan's number of buses, or its empty minutes (9).

**Proved** of every report that has at least one trip:
- It shows a checked result for the files and options that were given.
- No cell of either file has a line break, so none hides a row (6).
- The trips are the rows of the trips file, with the names, stops and times that they give. The
  empty runs are just those that the other file lists between those stops and any depot.
- Every other empty run is counted once as ignored. The unused stops that those runs name are listed
  once each, and no other stop is. The count and the list come just before the new plan (7).
- No two trips have names that read alike, and nor do two stops, in either file. No two stops that
  trips use read alike once capitals are ignored. Which names read alike, either way, is only
  tested.
- No stop is named by a bare ditto mark, in either file or as the depot. That one with unusual
  spaces around it is refused too is only tested.
- In a plan's table of days, every trip has exactly one row, with its published stops and times.
  Each bus goes on from where it stopped, after its recovery, and each empty run takes its listed
  minutes.
- With a depot, each bus's rows begin with a pull-out from it and end with a pull-in to it. Each
  takes its listed minutes, or none if the trip's stop is the depot. A visit includes the depot's
  turning time, which is the run listed from the depot to itself (2).
- A bus with time to visit the depot never waits at a stop for more than `--longest-wait`, not
  counting its recovery or turning. No bus waits longer than that after a pull-out (8).
- With `--round-pull-outs`, a pull-out starts at a round time, except in the three cases
  [above](#round-times). Rounding only moves it earlier, and by less than MINUTES (9). A pull-out
  that isn't rounded ends as its trip departs.
- Each plan's totals are right, and agree with its table of days. The buses there are numbered from
  1 with no gaps, and the rows that aren't trips add up to its empty minutes.
- The bound's table has each key trip, later trip and bridge once, with its role, stops and times,
  and has no other trip. The text above it states the rule that they obey, and the bound's number of
  buses.

These proofs begin at the cells that the csv library finds in each file. They end at the cells of
the report's tables, which a library lays out. Each plan's heading is proved to have that plan's
days under it, and nothing else.

**Only tested:**
- That good files and options are accepted, and that bad ones get the right message.
- That the csv library then finds just one row for each line that isn't blank (6).
- That the searches always end, with a result that passes, and that nothing panics. Their answers
  are compared with an exhaustive search and an assignment solver too.
- That the plan shown as the old one follows the old rule, and that the Go test agrees with the rule
  that's checked.
- That the rows show a visit only where the rule calls for one, and that `--longest-wait` leaves the
  old plan's buses with the same trips.
- That rounding leaves the same trips sharing a bus in every plan, and doesn't change the bound's
  roles or the old and rematched plans' totals (9).
- That adding runs for unused stops changes nothing in the report but the paragraph about them (7).
- The order of the new plan's buses and of the unused stops, the tables' headers and layout, and the
  rest of the text around the tables, including the saving, the counts of trips, the lines that give
  the depot, the longest wait and the rounding, and the warning about missing runs.

test/city.py audits the built program's reports, on 300 small timetables and three of 22,000 trips.
test/depot.py does so with a depot, on 300 small ones and a city of 13,000. test/rounding.py rounds
the small ones and a city of 3,000, and compares each report with the unrounded one.
test/many_stops.py gives the 7,000 door-to-door trips a minute, and audits their days. Memory is
only measured by hand.

## Where things are
| Path | What it does |
|-|-|
| dispatch/ | The old Go module: its connection test and first-available-bus assignment |
| src/legacy.stet, legacy.go, connections.stet | Call it, in a sandbox |
| src/transfers.stet | The ways from trip to trip, as a network for trimming and its evidence |
| src/rematch.stet, trim.stet | Minimize the fleet, and then empty driving |
| src/appraise.stet | Find the evidence that empty driving is the least possible |
| src/timetable.stet, plan.stet, bound.stet, valuation.stet, schedule.stet | The rules, their checks and the proofs |
| src/input.stet, clock.stet, roster.stet, report.stet, main.stet | Read the files and print the report |
