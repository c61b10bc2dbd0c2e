import ./model
import ./samples

// The fewest minutes in which these hops, and those beyond them, reach each trip.
fn Transfers.cheapest(self, hops: [Hop]) -> List<Int?> {
  var best = List<Int?>.filled(@onward.size, none)
  var reached: List<(Size, Int)> = hops.map(hop => (hop.place, Int(hop.minutes)))
  while reached.pop() is some((place, minutes)) {
    if best[place] is some(known) and known <= minutes { continue }
    best[place] = minutes
    for hop in @onward[place] { reached.push((hop.place, minutes + hop.minutes)) }
  }

  best[..@after_trip.size]
}

test "the cheapest hops between two trips take the minutes that the rules give" (seed: u64) {
  table = samples.each_kind(seed, 40)
  transfers = Transfers.of(table, Connections.find(table))
  for first, trip in table.trips {
    expect transfers.cheapest(transfers.after_trip[first])
      == table.trips.map(second => model.drive_between(table, trip, second))
  }
}

test "a bus has one hop to stay, one to visit and one for each listed run, at most" (seed: u64) {
  table = samples.each_kind(seed, 40)
  for first, hops in Transfers.of(table, Connections.find(table)).after_trip {
    run_count = table.empty_runs.count((leg, _) => leg.0 == table.trips[first].to)
    expect hops.size <= 2 + run_count
  }
}

test "no longest wait is the same work as one that's never reached" (seed: u64) {
  table = samples.drawn(seed, 40)
  unlimited = samples.with_depot(table, seed)
  limited = samples.with_depot(table, seed, longest_wait: 6000)
  expect Transfers.of(unlimited, Connections.find(unlimited))
    == Transfers.of(limited, Connections.find(limited))
}

test "a stretch of any size leads to its own departures, and no others" {
  trips = List<Size>.filled_by(600, trip => trip)
  var transfers = Transfers { after_trip: List.filled(600, []), onward: List.filled(600, []) }
  var stretches = Stretches()
  for size in 1..550 {
    start = size % 7
    place = transfers.place_for(trips[start..start + size], edit stretches)
    expect transfers.cheapest([Hop { place, minutes: 0 }]).map(minutes => minutes == 0)
      == trips.map(trip => start <= trip < start + size)
  }
}
