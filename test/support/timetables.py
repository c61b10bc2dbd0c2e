"""Made-up timetables. The same arguments always give the same one."""
import random
from collections import namedtuple

Trip = namedtuple("Trip", "departs start arrives end")

# trips is {name: Trip} in the file's order.
# runs is {(from, to): minutes}, also in the file's order.
Timetable = namedtuple(
    "Timetable", "trips runs recovery depot longest_wait rounding", defaults=[None, None, None]
)


def make_city(route_count, longest_empty_run):
    rng = random.Random(route_count)
    places = {f"S{n}": (rng.randrange(35), rng.randrange(35)) for n in range(route_count + 1)}

    def distance(a, b):
        return 2 + sum(abs(p - q) for p, q in zip(places[a], places[b]))

    trips = {}
    for _ in range(route_count):
        ends = rng.sample(sorted(places), 2)
        headway = rng.choice([15, 20, 30, 40])
        for start, end in (ends, ends[::-1]):
            departs = 300 + rng.randrange(headway)
            while departs < 1500:
                is_rush = 420 <= departs < 540 or 960 <= departs < 1110
                arrives = departs + distance(start, end) + (20 if is_rush else 10)
                trips[f"T{len(trips)}"] = Trip(departs, start, arrives, end)
                departs += headway // 2 if is_rush else headway

    runs = {(a, b): distance(a, b) for a in places for b in places if a != b}
    runs = {leg: minutes for leg, minutes in runs.items() if minutes <= longest_empty_run}
    return Timetable(trips, runs, recovery=5)


def with_odd_runs(city):
    """Gives every third stop a turning time, and makes the shortest empty runs take no time."""
    stops = sorted({trip.start for trip in city.trips.values()})
    turns = {(stop, stop): number % 4 for number, stop in enumerate(stops[::3])}
    free = {leg: 0 for leg, minutes in city.runs.items() if minutes <= 4}
    return city._replace(runs=city.runs | turns | free)


def make_village(seed):
    """A few crowded, unsorted trips around midnight. An empty run may be missing or free."""
    rng = random.Random(seed)
    stops, span, listed = "ABCDE"[: rng.randint(1, 5)], rng.randint(1, 120), rng.random()
    trips = {}
    for number in rng.sample(range(100), rng.randint(1, 40)):
        departs = 1400 + rng.randrange(span)
        arrives = departs + rng.randint(1, 6)
        trips[f"T{number}"] = Trip(departs, rng.choice(stops), arrives, rng.choice(stops))
    legs = [(a, b) for a in stops for b in stops if rng.random() < listed]
    return Timetable(trips, {leg: rng.choice([0, 1, 2, 8]) for leg in legs}, rng.randrange(4))


def used_stops(table):
    stops = {stop for trip in table.trips.values() for stop in (trip.start, trip.end)}
    return stops | {table.depot} if table.depot else stops


def with_unused_stops(table, count, seed):
    """Scatters up to `count` more runs among the others. Each has a stop that no trip uses."""
    rng = random.Random(seed)
    used = sorted(used_stops(table))
    unused = [stop.lower() for stop in used] + [f"Old Mill {n}" for n in range(count // 2)]
    stops, rows = used + unused, list(table.runs.items())
    for _ in range(count):
        leg = (rng.choice(unused), rng.choice(stops))
        rows.insert(rng.randint(0, len(rows)), (rng.choice([leg, leg[::-1]]), rng.choice([0, 20])))
    return table._replace(runs=dict(rows))


def with_depot(village, seed):
    """Adds a depot, which trips may use. The day may be moved to start at 00:00 or end by 99:59."""
    rng = random.Random(f"depot {seed}")
    stops = sorted(used_stops(village))
    depot, shift = rng.choice(["Yard", rng.choice(stops)]), rng.choice([-1400, 0, 4470])
    trips = {
        name: trip._replace(departs=trip.departs + shift, arrives=trip.arrives + shift)
        for name, trip in village.trips.items()
    }
    legs = [(depot, stop) for stop in stops] + [(stop, depot) for stop in stops]
    runs = {leg: rng.choice([0, 1, 3, 9]) for leg in legs if leg != (depot, depot)}
    if rng.random() < 0.5:
        runs[depot, depot] = rng.randrange(4)
    longest_wait = rng.choice([None, 0, 1, 5, 20])
    return Timetable(trips, village.runs | runs, village.recovery, depot, longest_wait)


def with_yard(city, trip_count, longest_wait):
    """Keeps some of the trips, and adds a depot that's a few minutes from one of the stops."""
    trips = dict(random.Random(trip_count).sample(list(city.trips.items()), trip_count))
    runs = {("Yard", "Yard"): 2}
    for stop in sorted(used_stops(city)):
        runs["Yard", stop] = runs[stop, "Yard"] = 4 + city.runs.get(("S0", stop), 0)
    return Timetable(trips, city.runs | runs, city.recovery, "Yard", longest_wait)
