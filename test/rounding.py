#!/usr/bin/env python3
"""Rounds the pull-outs of made-up timetables, and audits what the built program prints.

An argument sets the number of trips in the city, such as 13000.
"""
import random
import sys

from support.audit import audit_city, audit_village
from support.program import plan
from support.timetables import make_city, make_village, with_depot, with_yard


def days_without_pull_outs(section):
    buses = (map(str.split, day.splitlines()) for day in section.strip().split("\n\n"))
    return [[row for _, *row in rows if row[0] != "pull-out"] for rows in buses]


def unmoved(report):
    """Returns all that rounding has to leave alone. Only the new plan's buses may be renumbered."""
    totals = report.summary.partition("\n\n")[2]
    new, old = days_without_pull_outs(report.new_days), days_without_pull_outs(report.old_days)
    return totals, sorted(new), old, report.bound


for seed in range(300):
    village = with_depot(make_village(seed), seed)
    rounding = random.Random(f"rounding {seed}").choice([1, 2, 5, 7, 15, 60])
    report = audit_village(village._replace(rounding=rounding), seed)
    assert unmoved(report) == unmoved(plan(village)), f"rounding changed village {seed}"

trip_count = int(sys.argv[1]) if len(sys.argv) > 1 else 3000
city = with_yard(make_city(129, longest_empty_run=1000), trip_count, longest_wait=45)
assert unmoved(audit_city(city._replace(rounding=60))) == unmoved(plan(city))
