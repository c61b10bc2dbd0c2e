#!/usr/bin/env python3
"""Gives city.py's timetables a depot, and audits what the built program prints for them."""
import random
import re

from city import Timetable, audit_city, audit_days, audit_village
from city import make_city, make_village, plan, used_stops


def with_depot(village, seed):
    """Adds a depot, which trips may use. The day may be moved to start at 00:00 or end by 99:59."""
    rng = random.Random(f"depot {seed}")
    stops = sorted(used_stops(village))
    depot, shift = rng.choice(["Yard", rng.choice(stops)]), rng.choice([-1400, 0, 4470])
    trips = {name: (d + shift, a, r + shift, b) for name, (d, a, r, b) in village.trips.items()}
    legs = [(depot, stop) for stop in stops] + [(stop, depot) for stop in stops]
    runs = {leg: rng.choice([0, 1, 3, 9]) for leg in legs if leg != (depot, depot)}
    if rng.random() < 0.5:
        runs[depot, depot] = rng.randrange(4)
    longest_wait = rng.choice([None, 0, 1, 5, 20])
    return Timetable(trips, village.runs | runs, village.recovery, depot, longest_wait)


def with_yard(city, trip_count, longest_wait):
    """Keeps some of the trips, and adds a depot that's a few minutes from one of the stops."""
    trips = dict(random.Random(trip_count).sample(list(city.trips.items()), trip_count))
    runs = {("Yard", "Yard"): 2}
    for stop in sorted(used_stops(city)):
        runs["Yard", stop] = runs[stop, "Yard"] = 4 + city.runs.get(("S0", stop), 0)
    return Timetable(trips, city.runs | runs, city.recovery, "Yard", longest_wait)


def expect_depot_rows(report):
    """Makes sure that an audit met both kinds of visit, and times off both ends of the clock."""
    assert re.search(r" pull-in .*\n.* pull-out ", report), "no bus visits without turning"
    assert re.search(r" pull-in .*\n.* empty .*\n.* pull-out ", report), "no visit has a turn"
    assert re.search(r" pull-out +-00:", report), "no bus leaves before the service day"
    assert re.search(r" pull-in .* 100:", report), "no bus is back after 99:59"


def audit_far_depot(bus_count):
    """The longest pull-outs and pull-ins, for so many buses that a careless product overflows."""
    trips = {f"T{number}": (360, "A", 390, "B") for number in range(bus_count)}
    table = Timetable(trips, {("Yard", "A"): 2**32 - 1, ("B", "Yard"): 2**32 - 1}, 5, "Yard")
    report = plan(table)
    section = report.split("THE NEW PLAN\n")[1].split("THE OLD PLAN\n")[0]
    total = audit_days(section, table)[1]
    assert re.search(rf"^New.* {bus_count} +{total}$", report, re.M)


if __name__ == "__main__":
    expect_depot_rows("".join(audit_village(with_depot(make_village(n), n), n) for n in range(300)))
    audit_far_depot(35_000)
    audit_city(with_yard(make_city(129, longest_empty_run=1000), 13_000, longest_wait=45))
