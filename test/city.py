#!/usr/bin/env python3
"""Plans made-up cities with the built program, and audits what it prints, as a planner could.

An argument sets the number of routes, each of which has about 130 trips.
"""
import os
import random
import re
import subprocess
import sys
import time
from collections import namedtuple

# trips is {id: (departs, from, arrives, to)} in the file's order.
# runs is {(from, to): minutes}, also in the file's order.
Timetable = namedtuple(
    "Timetable", "trips runs recovery depot longest_wait rounding", defaults=[None, None, None]
)


def clock(minutes):
    return f"{'-' if minutes < 0 else ''}{abs(minutes) // 60:02}:{abs(minutes) % 60:02}"


def make_city(route_count, longest_empty_run):
    rng = random.Random(route_count)
    places = {f"S{n}": (rng.randrange(35), rng.randrange(35)) for n in range(route_count + 1)}

    def distance(a, b):
        return 2 + sum(abs(p - q) for p, q in zip(places[a], places[b]))

    trips = {}
    for _ in range(route_count):
        ends = rng.sample(sorted(places), 2)
        headway = rng.choice([15, 20, 30, 40])
        for start, end in (ends, ends[::-1]):
            departs = 300 + rng.randrange(headway)
            while departs < 1500:
                is_rush = 420 <= departs < 540 or 960 <= departs < 1110
                arrives = departs + distance(start, end) + (20 if is_rush else 10)
                trips[f"T{len(trips)}"] = (departs, start, arrives, end)
                departs += headway // 2 if is_rush else headway

    runs = {(a, b): distance(a, b) for a in places for b in places if a != b}
    runs = {leg: minutes for leg, minutes in runs.items() if minutes <= longest_empty_run}
    return Timetable(trips, runs, recovery=5)


def with_odd_runs(city):
    """Gives every third stop a turning time, and makes the shortest empty runs take no time."""
    stops = sorted({start for _, start, _, _ in city.trips.values()})
    turns = {(stop, stop): number % 4 for number, stop in enumerate(stops[::3])}
    free = {leg: 0 for leg, minutes in city.runs.items() if minutes <= 4}
    return city._replace(runs=city.runs | turns | free)


def make_village(seed):
    """A few crowded, unsorted trips around midnight. An empty run may be missing or free."""
    rng = random.Random(seed)
    stops, span, listed = "ABCDE"[: rng.randint(1, 5)], rng.randint(1, 120), rng.random()
    trips = {}
    for number in rng.sample(range(100), rng.randint(1, 40)):
        departs = 1400 + rng.randrange(span)
        arrives = departs + rng.randint(1, 6)
        trips[f"T{number}"] = (departs, rng.choice(stops), arrives, rng.choice(stops))
    legs = [(a, b) for a in stops for b in stops if rng.random() < listed]
    return Timetable(trips, {leg: rng.choice([0, 1, 2, 8]) for leg in legs}, rng.randrange(4))


def used_stops(table):
    stops = {trip[column] for trip in table.trips.values() for column in (1, 3)}
    return stops | {table.depot} if table.depot else stops


def with_unused_stops(table, count, seed):
    """Scatters up to `count` more runs among the others. Each has a stop that no trip uses."""
    rng = random.Random(seed)
    used = sorted(used_stops(table))
    unused = [stop.lower() for stop in used] + [f"Old Mill {n}" for n in range(count // 2)]
    stops, rows = used + unused, list(table.runs.items())
    for _ in range(count):
        leg = (rng.choice(unused), rng.choice(stops))
        rows.insert(rng.randint(0, len(rows)), (rng.choice([leg, leg[::-1]]), rng.choice([0, 20])))
    return table._replace(runs=dict(rows))


def plan(table, timeout=None):
    trips, runs, recovery, depot, longest_wait, rounding = table
    with open("trips.csv", "w") as file:
        file.write("trip,from,departs,to,arrives\n")
        for name, (departs, start, arrives, end) in trips.items():
            file.write(f"{name},{start},{clock(departs)},{end},{clock(arrives)}\n")
    with open("runs.csv", "w") as file:
        file.write("from,to,minutes\n")
        file.writelines(f"{a},{b},{minutes}\n" for (a, b), minutes in runs.items())

    arguments = ["trips.csv", "runs.csv", "--recovery", str(recovery), "--old-days"]
    if depot:
        arguments += ["--depot", depot]
    if longest_wait is not None:
        arguments += ["--longest-wait", str(longest_wait)]
    if rounding:
        arguments += ["--round-pull-outs", str(rounding)]
    return subprocess.check_output([os.environ["PROGRAM"], *arguments], text=True, timeout=timeout)


def cells(departs, start, arrives, end):
    return [clock(departs), start, clock(arrives), end]


def empty_minutes(runs, here, there):
    return runs.get((here, there), 0 if here == there else None)


def pull_minutes(runs, here, there):
    return 0 if here == there else runs[here, there]


def ways(table, here, ready, there, departs):
    """Returns the minutes of going directly and of a visit, or None for one that's not in time."""
    runs, depot = table.runs, table.depot
    direct, visit = empty_minutes(runs, here, there), None
    if depot:
        turning = runs.get((depot, depot), 0)
        visit = pull_minutes(runs, here, depot) + turning + pull_minutes(runs, depot, there)
    return [None if way is None or ready + way > departs else way for way in (direct, visit)]


def can_reach(table, here, ready, there, departs):
    return ways(table, here, ready, there, departs) != [None, None]


def pull_out(table, there, departs, ready=float("-inf")):
    minutes = pull_minutes(table.runs, table.depot, there)
    leaves = departs - minutes
    if table.rounding and there != table.depot:
        mark = leaves // table.rounding * table.rounding
        stands = departs - (mark + minutes)
        if mark >= ready and (table.longest_wait is None or stands <= table.longest_wait):
            leaves = mark
    return ("pull-out", leaves, table.depot, leaves + minutes, there)


def pull_in(table, here, ready):
    back = ready + pull_minutes(table.runs, here, table.depot)
    return ("pull-in", ready, here, back, table.depot)


def moves_between(table, here, ready, there, departs):
    """Returns the rows between two trips, each as (work, start, from, end, to)."""
    direct, visit = ways(table, here, ready, there, departs)
    assert (direct, visit) != (None, None), f"the bus can't be at {there} by {clock(departs)}"
    longest_wait = float("inf") if table.longest_wait is None else table.longest_wait
    if visit is not None and (
        direct is None or visit < direct or departs - (ready + direct) > longest_wait
    ):
        inward, depot = pull_in(table, here, ready), table.depot
        back, turning = inward[3], table.runs.get((depot, depot), 0)
        turn = [("empty", back, depot, back + turning, depot)] if turning else []
        return [inward, *turn, pull_out(table, there, departs, ready=back + turning)]
    return [("empty", ready, here, ready + direct, there)] if here != there or direct else []


def counted(number, one, many):
    return f"{number:,} {one if number == 1 else many}"


def first_available(table):
    """Returns the days that the old plan's rule gives."""
    trips, recovery = table.trips, table.recovery
    days, buses = [], []
    for name in sorted(trips, key=lambda name: trips[name][0]):
        departs, start, arrives, end = trips[name]
        for bus, (ready, here) in enumerate(buses):
            if ready <= departs and can_reach(table, here, ready, start, departs):
                days[bus].append(name)
                buses[bus] = (arrives + recovery, end)
                break
        else:
            days.append([name])
            buses.append((arrives + recovery, end))
    return days


def audit_days(section, table):
    """Returns each bus's trips, and the buses' empty minutes."""
    trips, recovery = table.trips, table.recovery
    days = {}
    for bus, *row in (line.split() for line in section.splitlines()[1:] if line):
        days.setdefault(bus, []).append(row)
    assert list(days) == [str(bus + 1) for bus in range(len(days))], "the buses are misnumbered"

    run, total = [], 0
    for rows in days.values():
        names = [row[1] for row in rows if row[0] == "trip"]
        run.append(names)
        moves, ready, here = [], 0, None
        for name in names:
            departs, start, arrives, end = trips[name]
            if here is not None:
                moves += moves_between(table, here, ready, start, departs)
            elif table.depot:
                moves.append(pull_out(table, start, departs))
            moves.append((f"trip {name}", *trips[name]))
            ready, here = arrives + recovery, end
        if table.depot:
            moves.append(pull_in(table, here, ready))
        assert rows == [work.split() + cells(*span) for work, *span in moves], rows
        total += sum(end - start for work, start, _, end, _ in moves if not work.startswith("trip"))

    assert sorted(name for day in run for name in day) == sorted(trips), "a trip isn't run once"
    return run, total


def audit_bound(section, table):
    """Returns the fewest buses that the printed roles allow."""
    trips, recovery = table.trips, table.recovery
    argument, rows = section.split("\n\n")
    roles = {}
    for role, name, *row in (line.split() for line in rows.splitlines()[1:]):
        assert name not in roles and row == cells(*trips[name])
        roles[name] = role

    # It's enough to try the first bus that's ready at each stop on the last forbidden departures.
    first_ready, last_forbidden = {}, {}
    for name, (departs, start, arrives, end) in trips.items():
        if roles.get(name) in ("key", "later"):
            first_ready[end] = min(arrives + recovery, first_ready.get(end, float("inf")))
        if roles.get(name) not in ("later", "bridge"):
            last_forbidden[start] = max(departs, last_forbidden.get(start, 0))
    for here, ready in first_ready.items():
        for there, departs in last_forbidden.items():
            is_broken = can_reach(table, here, ready, there, departs)
            assert not is_broken, f"{here} to {there} breaks the bound"

    keys, bridges = (list(roles.values()).count(role) for role in ("key", "bridge"))
    counts = counted(keys, "key trip", "key trips")
    if bridges:
        counts += f" and {counted(bridges, 'bridge', 'bridges')}"
    fewest = counted(keys - bridges, "bus", "buses")
    assert argument.endswith(f"With {counts}, that takes at least {fewest}."), argument
    allowed = "a later trip or a bridge" if bridges else "a later trip"
    assert argument.startswith(f"Check that only {allowed} can follow a key trip or a later trip.")
    return keys - bridges


def audit_summary(summary, table, old, new):
    """Checks the sentences around the totals."""
    trips, runs, recovery, depot, longest_wait, rounding = table
    saved, extra = old[0] - new[0], new[1] - old[1]
    fleet = f"saves {counted(saved, 'bus', 'buses')}" if saved else "needs as many buses"
    driving = f"{counted(abs(extra), 'minute', 'minutes')} {'more' if extra > 0 else 'less'}"
    assert f"plan {fleet}, and drives empty for {driving if extra else 'just as long'}." in summary
    pause = counted(recovery, "minute", "minutes")
    heading = f"{counted(len(trips), 'trip', 'trips')}, with {pause} of recovery after each\n"
    if depot:
        heading += f"Depot: {depot}\n"
    if longest_wait is not None:
        heading += f"Longest wait: {counted(longest_wait, 'minute', 'minutes')}\n"
    if rounding:
        heading += f"Pull-out rounding: {counted(rounding, 'minute', 'minutes')}\n"
    assert summary.startswith(f"{heading}\nPlan ")

    starts, ends = ({trip[column] for trip in trips.values()} for column in (1, 3))
    unlisted = {(a, b) for a in ends for b in starts if a != b and (a, b) not in runs}
    warning = re.search(r"run is listed for (.*) of stops, such as (.*) to (.*)\.", summary)
    assert bool(warning) == bool(unlisted)
    if warning:
        assert warning[1] == counted(len(unlisted), "pair", "pairs")
        assert (warning[2], warning[3]) in unlisted
        rule = "a bus has to go by way of the depot" if depot else "no bus can drive empty there"
        assert f"{warning[0]}\nThe plans and the bound assume that {rule}.\n" in summary


def audit_numbers(days, table):
    """Checks that the buses are numbered as they start work, and then by the file's order."""
    rows = {name: row for row, name in enumerate(table.trips)}
    starts = []
    for first, *_ in days:
        departs, start, _, _ = table.trips[first]
        starts.append((pull_out(table, start, departs)[1] if table.depot else departs, rows[first]))
    assert starts == sorted(starts), "the buses are out of order"


def audit_ignored(report, table):
    """Checks that each run that can't apply is owned up to. Returns the rest of the report."""
    used = used_stops(table)
    ignored = [leg for leg in table.runs if not used.issuperset(leg)]
    unused = dict.fromkeys(stop for leg in ignored for stop in leg if stop not in used)
    if ignored:
        paragraph = f"The plans ignore {counted(len(ignored), 'empty run', 'empty runs')}. "
        paragraph += "Check the spelling of each stop below, which no trip uses.\n"
        paragraph += "".join(f"  {stop}\n" for stop in unused)
        assert f".\n\n{paragraph}\nTHE NEW PLAN\n" in report, "the ignored runs aren't reported"
        report = report.replace(f"{paragraph}\n", "", 1)
    assert "The plans ignore" not in report, "a run that applies is called ignored"
    return report


def audit(report, table):
    """Returns the three plans' totals."""
    heading = re.compile(r"^(?:THE ... PLAN|WHY .*)\n", re.M)
    summary, new_section, old_section, evidence = heading.split(report)
    totals = re.findall(r"^(?:Old|Rematched|New).* (\d+) +(\d+)$", summary, flags=re.M)
    old, rematched, new = ((int(buses), int(minutes)) for buses, minutes in totals)

    old_days, old_minutes = audit_days(old_section, table)
    new_days, new_minutes = audit_days(new_section, table)
    assert old_days == first_available(table)
    assert (len(old_days), old_minutes) == old and (len(new_days), new_minutes) == new
    assert audit_bound(evidence, table) == new[0] == rematched[0] <= old[0]
    assert new[1] <= rematched[1]
    audit_numbers(new_days, table)
    audit_summary(summary, table, old, new)
    audit_ignored(report, table)
    return f"old {old}, rematched {rematched}, new {new}"


def audit_city(city):
    started = time.monotonic()
    report = plan(city)
    seconds = time.monotonic() - started
    print(f"{len(city.trips)} trips in {seconds:.1f} s: {audit(report, city)}")
    return report


def audit_village(village, seed):
    report = plan(village)
    try:
        audit(report, village)

        # Runs for other stops change nothing but the paragraph about them.
        wider = with_unused_stops(village, 1 + seed % 8 if seed % 100 else 5000, seed)
        assert audit_ignored(plan(wider), wider) == audit_ignored(report, village)
    except AssertionError as error:
        raise AssertionError(f"village {seed}: {village}\n{report}") from error
    return report


def expect_odd_rows(report):
    """Makes sure that an audit met a turn, a run that takes no time and a bridge."""
    assert re.search(r" empty +\S+ +(\S+) +\S+ +\1$", report, re.M), "no bus turns round"
    assert re.search(r" empty +(\S+) +\S+ +\1 ", report), "no empty run takes 0 minutes"
    assert re.search(r"^bridge ", report, re.M), "no trip is a bridge"


# Only the one ferry trip can carry a bus from the two trips before it to the two after it.
ISLAND = {
    "in1": (360, "North", 380, "Pier"),
    "in2": (360, "North", 380, "Pier"),
    "ferry": (390, "Pier", 410, "Slip"),
    "out1": (420, "Slip", 440, "South"),
    "out2": (420, "Slip", 440, "South"),
}

if __name__ == "__main__":
    expect_odd_rows("".join(audit_village(make_village(seed), seed) for seed in range(300)))

    routes = int(sys.argv[1]) if len(sys.argv) > 1 else 160
    audit_city(make_city(routes, longest_empty_run=1000))
    city = make_city(routes, longest_empty_run=8)
    city = city._replace(trips=city.trips | ISLAND)
    assert re.search(r"^bridge +ferry ", audit_city(city), re.M)
    expect_odd_rows(audit_city(with_odd_runs(city)))
