"""Runs the built program."""
import os
import subprocess


def clock(minutes):
    return f"{'-' if minutes < 0 else ''}{abs(minutes) // 60:02}:{abs(minutes) % 60:02}"


def plan(table, timeout=None):
    trips, runs, recovery, depot, longest_wait, rounding = table
    with open("trips.csv", "w") as file:
        file.write("trip,from,departs,to,arrives\n")
        for name, (departs, start, arrives, end) in trips.items():
            file.write(f"{name},{start},{clock(departs)},{end},{clock(arrives)}\n")
    with open("runs.csv", "w") as file:
        file.write("from,to,minutes\n")
        file.writelines(f"{a},{b},{minutes}\n" for (a, b), minutes in runs.items())

    arguments = ["trips.csv", "runs.csv", "--recovery", str(recovery), "--old-days"]
    if depot:
        arguments += ["--depot", depot]
    if longest_wait is not None:
        arguments += ["--longest-wait", str(longest_wait)]
    if rounding:
        arguments += ["--round-pull-outs", str(rounding)]
    return subprocess.check_output([os.environ["PROGRAM"], *arguments], text=True, timeout=timeout)
