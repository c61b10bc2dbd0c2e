"""A slow, plain model of the rules in NOTES.md, which shares no code with the program."""
from collections import namedtuple

from .program import clock

# A row of a bus's day. After its work, it has the fields of a Trip.
Move = namedtuple("Move", "work departs start arrives end")


def empty_minutes(runs, here, there):
    return runs.get((here, there), 0 if here == there else None)


def pull_minutes(runs, here, there):
    return 0 if here == there else runs[here, there]


def ways(table, here, ready, there, departs):
    """Returns the minutes of going directly and of a visit, or None for one that's not in time."""
    runs, depot = table.runs, table.depot
    direct, visit = empty_minutes(runs, here, there), None
    if depot:
        turning = runs.get((depot, depot), 0)
        visit = pull_minutes(runs, here, depot) + turning + pull_minutes(runs, depot, there)
    return [None if way is None or ready + way > departs else way for way in (direct, visit)]


def can_reach(table, here, ready, there, departs):
    return ways(table, here, ready, there, departs) != [None, None]


def pull_out(table, there, departs, ready=float("-inf")):
    minutes = pull_minutes(table.runs, table.depot, there)
    leaves = departs - minutes
    if table.rounding and there != table.depot:
        mark = leaves // table.rounding * table.rounding
        stands = departs - (mark + minutes)
        if mark >= ready and (table.longest_wait is None or stands <= table.longest_wait):
            leaves = mark
    return Move("pull-out", leaves, table.depot, leaves + minutes, there)


def pull_in(table, here, ready):
    back = ready + pull_minutes(table.runs, here, table.depot)
    return Move("pull-in", ready, here, back, table.depot)


def moves_between(table, here, ready, there, departs):
    """Returns the Moves between two trips."""
    direct, visit = ways(table, here, ready, there, departs)
    assert (direct, visit) != (None, None), f"the bus can't be at {there} by {clock(departs)}"
    longest_wait = float("inf") if table.longest_wait is None else table.longest_wait
    if visit is not None and (
        direct is None or visit < direct or departs - (ready + direct) > longest_wait
    ):
        inward, depot = pull_in(table, here, ready), table.depot
        back, turning = inward.arrives, table.runs.get((depot, depot), 0)
        turn = [Move("empty", back, depot, back + turning, depot)] if turning else []
        return [inward, *turn, pull_out(table, there, departs, ready=back + turning)]
    return [Move("empty", ready, here, ready + direct, there)] if here != there or direct else []


def first_available(table):
    """Returns the days that the old plan's rule gives."""
    trips, recovery = table.trips, table.recovery
    days, buses = [], []
    for name in sorted(trips, key=lambda name: trips[name].departs):
        trip = trips[name]
        for bus, (ready, here) in enumerate(buses):
            if ready <= trip.departs and can_reach(table, here, ready, trip.start, trip.departs):
                days[bus].append(name)
                buses[bus] = (trip.arrives + recovery, trip.end)
                break
        else:
            days.append([name])
            buses.append((trip.arrives + recovery, trip.end))
    return days
