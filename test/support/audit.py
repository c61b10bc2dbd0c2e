"""Audits what the built program prints, as a planner could."""
import re
import time

from .program import clock, plan
from .rules import Move, can_reach, first_available, moves_between, pull_in, pull_out
from .timetables import used_stops, with_unused_stops


def cells(span):
    """How a Trip or a Move is shown under Start, From, End and To."""
    return [clock(span.departs), span.start, clock(span.arrives), span.end]


def counted(number, one, many):
    return f"{number:,} {one if number == 1 else many}"


def audit_days(section, table):
    """Returns each bus's trips, and the buses' empty minutes."""
    trips, recovery = table.trips, table.recovery
    days = {}
    for bus, *row in (line.split() for line in section.splitlines() if line):
        days.setdefault(bus, []).append(row)
    assert list(days) == [str(bus + 1) for bus in range(len(days))], "the buses are misnumbered"

    run, total = [], 0
    for rows in days.values():
        names = [row[1] for row in rows if row[0] == "trip"]
        run.append(names)
        moves, ready, here = [], 0, None
        for name in names:
            trip = trips[name]
            if here is not None:
                moves += moves_between(table, here, ready, trip.start, trip.departs)
            elif table.depot:
                moves.append(pull_out(table, trip.start, trip.departs))
            moves.append(Move(f"trip {name}", *trip))
            ready, here = trip.arrives + recovery, trip.end
        if table.depot:
            moves.append(pull_in(table, here, ready))
        assert rows == [move.work.split() + cells(move) for move in moves], rows
        empty = [move for move in moves if not move.work.startswith("trip")]
        total += sum(move.arrives - move.departs for move in empty)

    assert sorted(name for day in run for name in day) == sorted(trips), "a trip isn't run once"
    return run, total


def audit_bound(section, table):
    """Returns the fewest buses that the printed roles allow."""
    trips, recovery = table.trips, table.recovery
    argument, rows = section.split("\n\n")
    roles = {}
    for role, name, *row in (line.split() for line in rows.splitlines()[1:]):
        assert name not in roles and row == cells(trips[name])
        roles[name] = role

    # It's enough to try the first bus that's ready at each stop on the last forbidden departures.
    first_ready, last_forbidden = {}, {}
    for name, trip in trips.items():
        if roles.get(name) in ("key", "later"):
            ready = trip.arrives + recovery
            first_ready[trip.end] = min(ready, first_ready.get(trip.end, ready))
        if roles.get(name) not in ("later", "bridge"):
            last_forbidden[trip.start] = max(trip.departs, last_forbidden.get(trip.start, 0))
    for here, ready in first_ready.items():
        for there, departs in last_forbidden.items():
            is_broken = can_reach(table, here, ready, there, departs)
            assert not is_broken, f"{here} to {there} breaks the bound"

    keys, bridges = (list(roles.values()).count(role) for role in ("key", "bridge"))
    counts = counted(keys, "key trip", "key trips")
    if bridges:
        counts += f" and {counted(bridges, 'bridge', 'bridges')}"
    fewest = counted(keys - bridges, "bus", "buses")
    assert argument.endswith(f"With {counts}, that takes at least {fewest}."), argument
    allowed = "a later trip or a bridge" if bridges else "a later trip"
    assert argument.startswith(f"Check that only {allowed} can follow a key trip or a later trip.")
    return keys - bridges


def audit_summary(summary, table, old, new):
    """Checks the sentences around the totals."""
    trips, runs, recovery, depot, longest_wait, rounding = table
    saved, extra = old[0] - new[0], new[1] - old[1]
    fleet = f"saves {counted(saved, 'bus', 'buses')}" if saved else "needs as many buses"
    driving = f"{counted(abs(extra), 'minute', 'minutes')} {'more' if extra > 0 else 'less'}"
    assert f"plan {fleet}, and drives empty for {driving if extra else 'just as long'}." in summary
    pause = counted(recovery, "minute", "minutes")
    heading = f"{counted(len(trips), 'trip', 'trips')}, with {pause} of recovery after each\n"
    if depot:
        heading += f"Depot: {depot}\n"
    if longest_wait is not None:
        heading += f"Longest wait: {counted(longest_wait, 'minute', 'minutes')}\n"
    if rounding:
        heading += f"Pull-out rounding: {counted(rounding, 'minute', 'minutes')}\n"
    assert summary.startswith(f"{heading}\nPlan ")

    starts = {trip.start for trip in trips.values()}
    ends = {trip.end for trip in trips.values()}
    unlisted = {(a, b) for a in ends for b in starts if a != b and (a, b) not in runs}
    warning = re.search(r"run is listed for (.*) of stops, such as (.*) to (.*)\.", summary)
    assert bool(warning) == bool(unlisted)
    if warning:
        assert warning[1] == counted(len(unlisted), "pair", "pairs")
        assert (warning[2], warning[3]) in unlisted
        rule = "a bus has to go by way of the depot" if depot else "no bus can drive empty there"
        assert f"{warning[0]}\nThe plans and the bound assume that {rule}.\n" in summary


def audit_numbers(days, table):
    """Checks that the buses are numbered as they start work, and then by the file's order."""
    rows = {name: row for row, name in enumerate(table.trips)}
    starts = []
    for first, *_ in days:
        trip = table.trips[first]
        begins = pull_out(table, trip.start, trip.departs) if table.depot else trip
        starts.append((begins.departs, rows[first]))
    assert starts == sorted(starts), "the buses are out of order"


def audit_ignored(report, table):
    """Checks that each run that can't apply is owned up to. Returns the rest of the text."""
    text, used = report.text, used_stops(table)
    ignored = [leg for leg in table.runs if not used.issuperset(leg)]
    unused = dict.fromkeys(stop for leg in ignored for stop in leg if stop not in used)
    if ignored:
        paragraph = f"The plans ignore {counted(len(ignored), 'empty run', 'empty runs')}. "
        paragraph += "Check the spelling of each stop below, which no trip uses.\n"
        paragraph += "".join(f"  {stop}\n" for stop in unused)
        assert f".\n\n{paragraph}\nTHE NEW PLAN\n" in text, "the ignored runs aren't reported"
        text = text.replace(f"{paragraph}\n", "", 1)
    assert "The plans ignore" not in text, "a run that applies is called ignored"
    return text


def audit(report, table):
    """Returns the three plans' totals."""
    totals = re.findall(r"^(?:Old|Rematched|New).* (\d+) +(\d+)$", report.summary, flags=re.M)
    old, rematched, new = ((int(buses), int(minutes)) for buses, minutes in totals)

    old_days, old_minutes = audit_days(report.old_days, table)
    new_days, new_minutes = audit_days(report.new_days, table)
    assert old_days == first_available(table)
    assert (len(old_days), old_minutes) == old and (len(new_days), new_minutes) == new
    assert audit_bound(report.bound, table) == new[0] == rematched[0] <= old[0]
    assert new[1] <= rematched[1]
    audit_numbers(new_days, table)
    audit_summary(report.summary, table, old, new)
    audit_ignored(report, table)
    return f"old {old}, rematched {rematched}, new {new}"


def audit_city(city):
    started = time.monotonic()
    report = plan(city)
    seconds = time.monotonic() - started
    print(f"{len(city.trips)} trips in {seconds:.1f} s: {audit(report, city)}")
    return report


def audit_village(village, seed):
    report = plan(village)
    try:
        audit(report, village)

        # Runs for other stops change nothing but the paragraph about them.
        wider = with_unused_stops(village, 1 + seed % 8 if seed % 100 else 5000, seed)
        assert audit_ignored(plan(wider), wider) == audit_ignored(report, village)
    except AssertionError as error:
        raise AssertionError(f"village {seed}: {village}\n{report.text}") from error
    return report
