"""Runs the built program, and cuts its report into sections."""
import os
import re
import subprocess
from collections import namedtuple

# text is the whole report. The sections have no headings, and the plans' have no header row.
Report = namedtuple("Report", "text summary new_days old_days bound")


def clock(minutes):
    return f"{'-' if minutes < 0 else ''}{abs(minutes) // 60:02}:{abs(minutes) % 60:02}"


def plan(table, timeout=None):
    trips, runs, recovery, depot, longest_wait, rounding = table
    with open("trips.csv", "w") as file:
        file.write("trip,from,departs,to,arrives\n")
        for name, trip in trips.items():
            departs, arrives = clock(trip.departs), clock(trip.arrives)
            file.write(f"{name},{trip.start},{departs},{trip.end},{arrives}\n")
    with open("runs.csv", "w") as file:
        file.write("from,to,minutes\n")
        file.writelines(f"{a},{b},{minutes}\n" for (a, b), minutes in runs.items())

    arguments = ["trips.csv", "runs.csv", "--recovery", str(recovery), "--old-days"]
    if depot:
        arguments += ["--depot", depot]
    if longest_wait is not None:
        arguments += ["--longest-wait", str(longest_wait)]
    if rounding:
        arguments += ["--round-pull-outs", str(rounding)]
    text = subprocess.check_output([os.environ["PROGRAM"], *arguments], text=True, timeout=timeout)
    return Report(text, *re.split(r"^(?:THE ... PLAN\n.*|WHY .*)\n", text, flags=re.M))
