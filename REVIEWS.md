# Reviews

## 2027-01-08, at c35431d

### Bug: two ditto marks can still lose trips, without a word
The trips file has a ditto mark under `days` in two rows, and a properly quoted note of two lines:

    trip,from,departs,to,arrives,days,note
    a,Market,06:00,Harbor,06:30,Mon-Fri,
    b,Market,06:10,Harbor,06:40,",
    c,Market,06:20,Harbor,06:50,","low floor
    ramp"

The empty runs are just the header `from,to,minutes`. Run it with `--recovery 5`.

- **Right answer:** refuse the file, as it does when the note is on one line, or plan three trips
  on three buses, as it does when the dittos are spelled out. SPEC.md says that every trip is run,
  NOTES.md allows a cell of several lines, and README.md said that stray quotes can't hide a row.
- **What it did:** it exited with 0, and planned "2 trips" on two buses. Trip c is never mentioned.

It also happens if a row between the two marks leaves off its empty note, though that row would be
refused anywhere else. Five trips became two that way. The empty runs can be lost too:

    trip,from,departs,to,arrives        from,to,minutes,note
    a,Market,06:00,Harbor,06:30         Market,Harbor,15,"
    b,Harbor,06:45,Market,07:15         Harbor,Harbor,20
                                        Harbor,Market,15,"

- **Right answer,** with `--recovery 5`: refuse the file, or use two buses, since a bus that turns at
  Harbor isn't ready until 06:55 (rules 2 and 7).
- **What it did:** it exited with 0, gave both trips to one bus, and counted no run as ignored. It
  also said that no run is listed from Harbor to Market.

### For the owner to decide
Each of these was seen, but none is counted as a bug.
1. **Should the report mark a pull-out that wasn't rounded?** It says `Pull-out rounding: 5 minutes`
   and then sends a bus out at 08:14, if the bus was only back at 08:12. You'd have to find those by
   eye. This goes with the first open question in NOTES.md.
2. **Should `--longest-wait` stop the day's first pull-out from being rounded?** That's the second.
   With a longest wait of 10 and rounding to 15, test/depot.py's city left 300 of its 1,018 first
   pull-outs unrounded, and 55 of the 196 after visits. With a longest wait of 45, it left none.
3. **Is a depot without `--longest-wait` fast enough, where there are many stops?** Take 1,000 stops
   on a square that's 60 minutes wide, with trips at random times between 500 pairs of them. List the
   depot's runs, and others of up to 10 minutes. For 13,000 trips, `--depot` took 87 s and 1.3 GB.
   Adding `--longest-wait 6000`, which no wait can exceed, gave the same totals in 15 s and under
   250 MB. For 22,000 trips, with other runs going, the times were 228 s and 64 s.
4. **Should stops that differ only in case be pointed out?** If some trips say `Harbor` and others
   `harbor`, then `Harbor,Harbor,20` doesn't apply to the second lot, and isn't listed as ignored. One
   bus got the two trips above, with no time to turn. The only hint was the warning of missing runs.
5. **Should a file with no final line break get a warning?** One that's cut short in its last number,
   with `2` for `20`, is planned with the shorter run.

### What was tried, and held
- 2,000 random timetables of up to 300 trips, with ties, free and huge runs, turning times, depots
  that trips use, longest waits and roundings. Each new plan's totals matched a separate minimum-cost
  flow, and each report passed test/city.py's audit. Rounding changed only what it should.
- Cities of 13,000 trips and 130 stops with a depot, with no longest wait and others from 0 to 600,
  took 8 to 38 s. One of 47,000 trips with no depot took 47 s. Their reports passed the audit.
- Options that were repeated, malformed, out of range or missing the depot.
- Files that were empty, swapped, doubled, linked, piped or cut short in a time, a report as input,
  CR line ends, names that resemble the report's own text or have control characters, and a full
  disk.
- The limits on 00:05 and on lookalike letters, which the owner has settled, are as README.md says.

## 2027-01-08, a second review, at 9565c6b

### Bug: with many stops, `--depot` takes minutes and about 10 GB
This takes item 3 above further. These 7,000 door-to-door trips make two files of 200 KB:

    t, r = open("trips.csv", "w"), open("runs.csv", "w")
    print("trip,from,departs,to,arrives", file=t)
    print("from,to,minutes", file=r)
    for i in range(7000):
        h, m = divmod(360 + i * 7 % 900, 60)
        print(f"T{i},A{i},{h}:{m:02},B{i},{h + 1}:{m:02}", file=t)
        print(f"Yard,A{i},{5 + i % 23}\nB{i},Yard,{5 + i % 19}", file=r)

Run that in Python, and then plan them with `--recovery 5 --depot Yard`.

- **Right answer:** 750 buses and 209,896 empty minutes, in seconds. Every connection is a visit, so
  the fleet is the most buses that are out at once, which Python counts in 0.2 s. README.md says that
  the time depends on the trips and the empty runs, and gives 8 s for more of both.
- **What it did:** it gave those totals after 159 s, and used 9.4 GB, counting its Go process. Adding
  `--longest-wait 6000` doesn't help here: 182 s and 9.4 GB. Without `--depot`, it took 1.5 s and
  20 MB.

A region's ordinary routes do it too. Take 3,000 stops on a square that's 120 minutes wide, with the
depot in the middle. Give each stop five round trips to one of its 80 nearest, for 30,000 trips. List
the depot's runs, and others of up to 8 minutes, for 124,000 runs.

| Options | Time | Memory |
|-|-|-|
| No depot | 52 s | 0.2 GB in its larger process |
| `--depot Yard` | 11 minutes | 12.7 GB |
| The same with `--longest-wait 6000`, which gave the same totals | 170 s | 5.3 GB |

### For the owner to decide
Each of these was seen, but none is counted as a bug.
1. **Should a stop that's just a ditto mark be refused?** A spreadsheet saves one as `""""`, which is
   good CSV, so it's read as a stop named `"`. Every ditto is then the same place, whatever it stood
   for, and a bus connects there with no run. The report shows the `"`, and the exit code is 0.
2. **Should a properly quoted note be refused for its commas?** NOTES.md says so. In a trips file of
   six columns, a note of the two lines `Calls at` and `Mill, Church, School, Park, Station, Pier`
   got "a quote isn't closed until a later row". That's untrue, and doesn't say what to change.
3. **Should a depot run that takes days be pointed out?** Between two stops, 9999 works as "never go
   this way". From the depot, it's planned: a bus left at -160:39, and the total includes the 9,999.

### What was tried, and held
- Timetables of other shapes: a shuttle, coaches over four days, a hub where all routes meet, one-way
  rush hours, school runs, door-to-door trips and a region. They had 3,000 to 15,000 trips, and each
  was planned with no depot, with one, and with a longest wait. All 21 reports passed test/city.py's
  audit.
- Six cities of 13,000 trips and 130 stops with sharp rush hours, and a longest wait of 45. They took
  19 to 43 s, within the minute that was asked for.
- Latin-1, UTF-16, byte-order marks, semicolons, rows of just commas or spaces, spaces beside quotes,
  wide characters, odd ways to write minutes, and options that were shortened or had no value. Each
  was read rightly or refused.
- Running it through a link, without main.foreign, and with its standard streams closed. Pausing it
  for 12 s changed nothing, and killing it left no Go process running. Killing the Go side printed
  no plan, and exited with 101, which README.md doesn't list.
- Both of the reports in example/ are what the program prints.
