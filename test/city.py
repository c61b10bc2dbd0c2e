#!/usr/bin/env python3
"""Plans made-up cities with the built program, and audits what it prints, as a planner could.

An argument sets the number of routes, each of which has about 130 trips.
"""
import os
import random
import re
import subprocess
import sys
import time

RECOVERY = 5


def clock(minutes):
    return f"{minutes // 60:02}:{minutes % 60:02}"


def make_city(route_count, longest_empty_run):
    """Returns {id: (departs, from, arrives, to)} and {(from, to): minutes}."""
    rng = random.Random(route_count)
    places = {f"S{n}": (rng.randrange(35), rng.randrange(35)) for n in range(route_count + 1)}

    def distance(a, b):
        return 2 + sum(abs(p - q) for p, q in zip(places[a], places[b]))

    trips = {}
    for _ in range(route_count):
        ends = rng.sample(sorted(places), 2)
        headway = rng.choice([15, 20, 30, 40])
        for start, end in (ends, ends[::-1]):
            departs = 300 + rng.randrange(headway)
            while departs < 1500:
                is_rush = 420 <= departs < 540 or 960 <= departs < 1110
                arrives = departs + distance(start, end) + (20 if is_rush else 10)
                trips[f"T{len(trips)}"] = (departs, start, arrives, end)
                departs += headway // 2 if is_rush else headway

    runs = {(a, b): distance(a, b) for a in places for b in places if a != b}
    return trips, {leg: minutes for leg, minutes in runs.items() if minutes <= longest_empty_run}


def plan(trips, runs):
    with open("trips.csv", "w") as file:
        file.write("trip,from,departs,to,arrives\n")
        for name, (departs, start, arrives, end) in trips.items():
            file.write(f"{name},{start},{clock(departs)},{end},{clock(arrives)}\n")
    with open("runs.csv", "w") as file:
        file.write("from,to,minutes\n")
        file.writelines(f"{a},{b},{minutes}\n" for (a, b), minutes in runs.items())

    arguments = ["trips.csv", "runs.csv", "--recovery", str(RECOVERY), "--old-days"]
    return subprocess.check_output([os.environ["PROGRAM"], *arguments], text=True)


def cells(departs, start, arrives, end):
    return [clock(departs), start, clock(arrives), end]


def audit_days(section, trips, runs):
    """Returns the number of buses and their empty minutes."""
    days = {}
    for bus, *row in (line.split() for line in section.splitlines()[1:] if line):
        days.setdefault(bus, []).append(row)

    run, empty_minutes = [], 0
    for rows in days.values():
        names = [row[1] for row in rows if row[0] == "trip"]
        run += names
        expected, ready, here = [], 0, trips[names[0]][1]
        for name in names:
            departs, start, arrives, end = trips[name]
            if here != start:
                expected.append(["empty", *cells(ready, here, ready + runs[here, start], start)])
                empty_minutes += runs[here, start]
                ready += runs[here, start]
            assert ready <= departs, f"the bus is late for {name}"
            expected.append(["trip", name, *cells(*trips[name])])
            ready, here = arrives + RECOVERY, end
        assert rows == expected, rows

    assert sorted(run) == sorted(trips), "a trip isn't run exactly once"
    return len(days), empty_minutes


def audit_bound(section, trips, runs):
    """Returns the fewest buses that the printed roles allow."""
    argument, table = section.split("\n\n")
    roles = {}
    for role, name, *row in (line.split() for line in table.splitlines()[1:]):
        assert name not in roles and row == cells(*trips[name])
        roles[name] = role

    # It's enough to try the first bus that's ready at each stop on the last forbidden departures.
    first_ready, last_forbidden = {}, {}
    for name, (departs, start, arrives, end) in trips.items():
        if roles.get(name) in ("key", "later"):
            first_ready[end] = min(arrives + RECOVERY, first_ready.get(end, float("inf")))
        if roles.get(name) not in ("later", "bridge"):
            last_forbidden[start] = max(departs, last_forbidden.get(start, 0))
    for here, ready in first_ready.items():
        for there, departs in last_forbidden.items():
            drive = 0 if here == there else runs.get((here, there))
            assert drive is None or ready + drive > departs, f"{here} to {there} breaks the bound"

    fewest = list(roles.values()).count("key") - list(roles.values()).count("bridge")
    assert argument.endswith(f"at least {fewest:,} buses."), argument
    return fewest


def audit(trips, runs):
    started = time.monotonic()
    report = plan(trips, runs)
    seconds = time.monotonic() - started

    heading = re.compile(r"^(?:THE ... PLAN|WHY .*)\n", re.M)
    summary, new_days, old_days, evidence = heading.split(report)
    totals = re.findall(r"^(?:Old|Rematched|New).* (\d+) +(\d+)$", summary, flags=re.M)
    old, rematched, new = ((int(buses), int(minutes)) for buses, minutes in totals)
    assert audit_days(old_days, trips, runs) == old
    assert audit_days(new_days, trips, runs) == new
    assert audit_bound(evidence, trips, runs) == new[0] == rematched[0] <= old[0]
    assert new[1] <= rematched[1]
    print(f"{len(trips)} trips in {seconds:.1f} s: old {old}, rematched {rematched}, new {new}")
    return evidence


# Only the one ferry trip can carry a bus from the two trips before it to the two after it.
ISLAND = {
    "in1": (360, "North", 380, "Pier"),
    "in2": (360, "North", 380, "Pier"),
    "ferry": (390, "Pier", 410, "Slip"),
    "out1": (420, "Slip", 440, "South"),
    "out2": (420, "Slip", 440, "South"),
}

routes = int(sys.argv[1]) if len(sys.argv) > 1 else 160
audit(*make_city(routes, longest_empty_run=1000))
city, short_runs = make_city(routes, longest_empty_run=8)
assert re.search(r"^bridge +ferry ", audit(city | ISLAND, short_runs), re.M)
