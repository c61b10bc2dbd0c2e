# Fewer buses for the timetable

This program chains a day's trips into days of work for as few buses as possible, and then makes
those buses drive empty as little as it can. It compares its plan with the old Go module's, which
gives each trip to the first available bus. It also prints evidence that fewer buses can't do it.

## Running it
You give it two CSV files. The first lists the trips, like [example/trips.csv](example/trips.csv):

    trip,from,departs,to,arrives
    101,Airport,06:00,Market,06:30
    201,Airport,06:00,Harbor,06:30
    202,Harbor,06:45,Airport,07:20

Each trip has its own name, and arrives after it departs. Times go past 24:00 after midnight.

The second says how long a bus takes to drive empty, like
[example/empty-runs.csv](example/empty-runs.csv):

    from,to,minutes
    Market,Harbor,10
    Harbor,Market,15
    Market,Airport,20

Each of these *empty runs* goes one way. A bus can stay at its stop, but it only gets to another by
a single listed run, or by way of a depot.

To build the program you need Stet, Go 1.23 or later, and a C compiler. Keep tmp/main.foreign beside
it. These commands plan the example, with a pause of 5 minutes after each trip:

    stet build
    tmp/main example/trips.csv example/empty-runs.csv --recovery 5

That prints [example/report.txt](example/report.txt), which begins:

    8 trips, with 5 minutes of recovery after each

    Plan                        Buses  Empty minutes
    Old: first available bus        3             70
    Rematched                       2             35
    New: rematched and trimmed      2             25

    The new plan saves 1 bus, and drives empty for 45 minutes less.

    THE NEW PLAN
    Bus  Work      Start  From     End    To
      1  trip 101  06:00  Airport  06:30  Market
      1  trip 102  06:47  Market   07:15  Airport

Rematching saves the buses, and trimming then cuts the empty driving. Add `--old-days` to see each
bus's day in the old plan too.

An empty run is ignored if no trip uses one of its stops, so one file can serve many timetables. The
report lists those stops. **Check that list,** since a misspelled stop may leave a plan too tight.

The program exits with 2 for bad input or if the Go module can't start, with 1 if the report was
lost, and with 101 if the Go process dies midway. It exits with 3 if a plan fails its checks, which
would be a bug.

### With a depot
This command prints [example/depot-report.txt](example/depot-report.txt):

    tmp/main example/trips.csv example/depot-runs.csv --recovery 5 --depot Yard --longest-wait 15

- `--depot` names the stop where every bus starts its day with a *pull-out*, and ends it with a
  *pull-in*. Both count as empty driving. You have to list a run from the depot to each stop where
  trips start, and back from each where they end. Between two trips, a bus *visits* the depot if
  that's the only way in time, or has fewer empty minutes than going directly.
- `--longest-wait MINUTES` also has a bus visit rather than wait longer than that at a stop.
- `--round-pull-outs MINUTES` starts each pull-out earlier where it can, at a multiple of MINUTES,
  which is from 1 to 60.

The last two need `--depot`. [NOTES.md](NOTES.md) has the finer rules.

## Limits
- Every row is on one line. A cell with a line break is refused, even in the header or an ignored
  column, since stray quotes could hide rows in it. Blank lines are skipped, and a quoted cell may
  have commas and quotes.
- A stop or a depot can't be just a ditto mark, which is one of `"`, `“`, `”` or `〃`. Other names
  may have quotes, and other columns may have dittos.
- The trips file is refused if two of its stops differ only in capitals, as Église and église do. By
  Unicode's default rules, ß goes with SS, but Turkish ı doesn't go with I, nor İ with i. Trips'
  names may differ that way, and a `harbor` that's only in the empty runs is ignored and listed.
- Lookalike letters from different alphabets, such as a Latin A and a Cyrillic one, make different
  names. A name may mix alphabets.
- 00:05 is always the start of the service day, and 24:05 is after midnight.
- One recovery time applies to every trip, and `--recovery` is required.
- The new plan may drive empty for longer than the old one, since the fleet comes first.
- The evidence that empty driving is the least possible is checked, but isn't printed.
- There's one depot, which holds however many buses come. Without `--depot`, a bus starts at its
  first trip and ends at its last.
- A made-up city of 22,000 trips takes about 8 seconds, and one of 51,000 about a minute. With a run
  between every two of 1,000 stops, 10,000 trips take about a minute and 1 GB. With a depot, 13,000
  trips among 130 stops take 15 to 40 seconds, and 7,000 door-to-door trips about 5.

## Checking the bound
The report ends by calling some trips *key trips*, *later trips* or *bridges*. Check that only a
later trip or a bridge can follow a key trip or a later trip. A bus then has to run a bridge between
any two of its key trips, so every plan needs as many buses as there are key trips, less the
bridges. That is the new plan's fleet. Often there are no bridges. With a depot, a trip can follow
another if there's time either to go directly or to visit. `audit_bound` in test/support/audit.py
makes this check from the printed report.

## What's proved and what's only tested
The Go code and the searches aren't proved, so their answers are **checked on every run,** and no
plan is printed unless they pass. It's proved that if they do:
- Each plan runs every trip exactly once, at its published time, with time to recover and to drive.
- No such plan has fewer buses than the new one, and the bound is true.
- No such plan with as many buses drives empty for less time, if it visits the depot by the same
  rule.
- `--longest-wait` and rounding never change the new plan's fleet, nor rounding its empty minutes.

These are also **proved** of every report that has a trip, from the cells that the csv library reads
to the cells of the report's tables:
- The trips and empty runs are the ones in your files, and no cell there has a line break. Every
  ignored run is counted, and its unused stops are listed.
- No two trips, or two stops, have names that read alike, and no stop is a bare ditto mark.
- The tables show the checked plans and the bound, and a plan's rows add up to its totals.
- With a depot, each bus leaves it and comes back. One with time to visit never waits at a stop for
  more than `--longest-wait`, and rounding only moves a pull-out earlier, by less than its MINUTES.

The rest is **only tested,** including:
- Good input is accepted, bad input gets the right message, and each line is read as one row.
- The right names count as alike, with or without their capitals.
- The searches end with an answer that passes, and nothing panics.
- The old plan follows the old rule, and the Go module agrees on which trips can follow which.
- The rows show a visit only where the rule calls for one.
- Rounding leaves the same trips sharing a bus, and ignored runs never change a plan.
- The report has the right order, layout and wording.

Run `stet prove` for the proofs, and `stet test --scripts` for the tests.

## Where things are
| Path | What it does |
|-|-|
| src/main.stet, options.stet | Run the command, and read its options |
| src/input/, names.stet, clock.stet | Read the two files, and say what a name or a time may be |
| src/timetable.stet, depot.stet | Say when a trip can follow another, and when a bus visits the depot |
| dispatch/ | Holds the old Go module's connection test and assignment |
| src/legacy.stet, legacy.go, connections.stet | Call that module, in a sandbox |
| src/rematch.stet | Minimizes the fleet, and finds the bound |
| src/transfers.stet, trim.stet, appraise.stet | Minimize empty driving, and find the evidence for that |
| src/plan.stet, bound.stet, valuation.stet | Define the checks, and prove what they show |
| src/schedule.stet | Runs the searches, and checks their answers |
| src/roster.stet, report.stet | Write the report |
| src/command/ | Tests the whole command, against the reports in its reports/ |
| test/ | Audits the built program on made-up timetables, with the help of test/support/ |
