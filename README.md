# Fewer buses for the timetable

Chains a day's trips into days of work for as few buses as possible. It starts from the old Go
module's first-available-bus plan, rematches connections by augmenting paths, and then trims empty
driving. It prints both plans' totals, each bus's day, and evidence that fewer buses can't do it.

## Running it
Building needs Go 1.23 or later, and a C compiler. Keep tmp/main.foreign beside the program.

    stet build
    tmp/main example/trips.csv example/empty-runs.csv --recovery 5

That prints [example/report.txt](example/report.txt), which begins:

    8 trips, with 5 minutes of recovery after each

    Plan                        Buses  Empty minutes
    Old: first available bus        3             70
    Rematched                       2             35
    New: rematched and trimmed      2             25

- **Trips** is a CSV file with the columns `trip,from,departs,to,arrives`. Times are HH:MM, and go
  past 24:00 after midnight. Each trip has its own name, and arrives after it departs.
- **Empty runs** is a CSV file with the columns `from,to,minutes`. A row goes one way. A bus only
  drives empty by a single listed run, and can stay at its stop without one.
- `--recovery` is how many minutes a bus pauses after each trip, before any empty run.
- `--old-days` prints each bus's day in the old plan too.

It exits with 2 for bad input, 1 if output was lost, and 3 if a plan failed its checks, which would
be a bug. A made-up city of 22,000 trips takes about 8 seconds, and one of 51,000 about a minute.

## Checking the bound
The report ends by calling some trips *key trips*, *later trips* or *bridges*. Check one thing: only
a later trip or a bridge can follow a key trip or a later trip. A bus then has to run a bridge
between any two of its key trips, so every plan needs as many buses as there are key trips, less the
bridges. That is the new plan's fleet. Often there are no bridges. `audit_bound` in test/city.py
makes this check from the printed report.

## What's proved, checked and tested
**Checked on every run,** by checks that are proved to accept exactly what they should. If one
fails, no plan is printed.
- Each plan runs every trip exactly once. Plans have no times of their own, so none moves a trip.
- Each connection has time for the recovery minutes and the listed empty run.
- The bound's roles obey the rule above, and the new plan has exactly the bound's number of buses.

**Proved** of every result that passes those checks, whatever the Go code and the searches do:
- No plan that obeys those first two rules has fewer buses than the new one.
- So the fleet is never larger than the old plan's, and trimming never adds a bus.

The old Go test is also asked about every connection in the new plan, on every run.

**Only tested:** that the searches always find a result that passes, that empty driving is the least
possible for the fleet (against an exhaustive search and an assignment solver), that the Go test
agrees with the rule that's checked, the old plan's choice of bus, reading the files, adding up empty
minutes, and printing.

## Where things are
| Path | What it does |
|-|-|
| dispatch/ | The old Go module: its connection test and first-available-bus assignment |
| src/legacy.stet, legacy.go, connections.stet | Call it, in a sandbox |
| src/rematch.stet, trim.stet | Minimize the fleet, and then empty driving |
| src/timetable.stet, plan.stet, bound.stet, schedule.stet | The rules, their checks and the proofs |
| src/input.stet, clock.stet, report.stet, main.stet | Read the files and print the report |
