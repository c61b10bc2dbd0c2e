#!/usr/bin/env python3
"""Plans made-up cities with the built program, and audits what it prints, as a planner could.

An argument sets the number of routes, each of which has about 130 trips.
"""
import re
import sys

from support.audit import audit_city, audit_village
from support.timetables import Trip, make_city, make_village, with_odd_runs


def expect_odd_rows(text):
    """Makes sure that an audit met a turn, a run that takes no time and a bridge."""
    assert re.search(r" empty +\S+ +(\S+) +\S+ +\1$", text, re.M), "no bus turns round"
    assert re.search(r" empty +(\S+) +\S+ +\1 ", text), "no empty run takes 0 minutes"
    assert re.search(r"^bridge ", text, re.M), "no trip is a bridge"


# Only the one ferry trip can carry a bus from the two trips before it to the two after it.
ISLAND = {
    "in1": Trip(360, "North", 380, "Pier"),
    "in2": Trip(360, "North", 380, "Pier"),
    "ferry": Trip(390, "Pier", 410, "Slip"),
    "out1": Trip(420, "Slip", 440, "South"),
    "out2": Trip(420, "Slip", 440, "South"),
}

expect_odd_rows("".join(audit_village(make_village(seed), seed).text for seed in range(300)))

routes = int(sys.argv[1]) if len(sys.argv) > 1 else 160
audit_city(make_city(routes, longest_empty_run=1000))
city = make_city(routes, longest_empty_run=8)
city = city._replace(trips=city.trips | ISLAND)
assert re.search(r"^bridge +ferry ", audit_city(city).bound, re.M)
expect_odd_rows(audit_city(with_odd_runs(city)).text)
