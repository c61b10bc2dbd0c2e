#!/usr/bin/env python3
"""Plans door-to-door trips from a depot, which has to take under a minute."""
import re

from support.audit import audit_days
from support.program import plan
from support.rules import first_available
from support.timetables import Timetable, Trip


def door_to_door(trip_count):
    """No two trips share a stop, and the only runs are the depot's."""
    trips, runs = {}, {}
    for i in range(trip_count):
        departs = 360 + 7 * i % 900
        trips[f"T{i}"] = Trip(departs, f"A{i}", departs + 60, f"B{i}")
        runs["Yard", f"A{i}"], runs[f"B{i}", "Yard"] = 5 + i % 23, 5 + i % 19
    return Timetable(trips, runs, 5, "Yard")


# The rest of the audit tries every pair of stops, which is too slow here.
table = door_to_door(7000)
expected_old_days = first_available(table)
for longest_wait in (None, 45):
    table = table._replace(longest_wait=longest_wait)
    report = plan(table, timeout=60)
    assert re.search(r"^New.* 750 +209896$", report.summary, re.M), report.summary
    days, minutes = audit_days(report.new_days, table)
    assert (len(days), minutes) == (750, 209_896)
    assert audit_days(report.old_days, table)[0] == expected_old_days
