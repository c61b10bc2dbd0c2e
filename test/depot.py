#!/usr/bin/env python3
"""Gives made-up timetables a depot, and audits what the built program prints for them."""
import re

from support.audit import audit_city, audit_days, audit_village
from support.program import plan
from support.timetables import Timetable, Trip, make_city, make_village, with_depot, with_yard


def expect_depot_rows(text):
    """Makes sure that an audit met both kinds of visit, and times off both ends of the clock."""
    assert re.search(r" pull-in .*\n.* pull-out ", text), "no bus visits without turning"
    assert re.search(r" pull-in .*\n.* empty .*\n.* pull-out ", text), "no visit has a turn"
    assert re.search(r" pull-out +-00:", text), "no bus leaves before the service day"
    assert re.search(r" pull-in .* 100:", text), "no bus is back after 99:59"


def audit_far_depot(bus_count):
    """The longest pull-outs and pull-ins, for so many buses that a careless product overflows."""
    trips = {f"T{number}": Trip(360, "A", 390, "B") for number in range(bus_count)}
    table = Timetable(trips, {("Yard", "A"): 2**32 - 1, ("B", "Yard"): 2**32 - 1}, 5, "Yard")
    report = plan(table)
    total = audit_days(report.new_days, table)[1]
    assert re.search(rf"^New.* {bus_count} +{total}$", report.summary, re.M)


reports = [audit_village(with_depot(make_village(seed), seed), seed) for seed in range(300)]
expect_depot_rows("".join(report.text for report in reports))
audit_far_depot(35_000)
audit_city(with_yard(make_city(129, longest_empty_run=1000), 13_000, longest_wait=45))
