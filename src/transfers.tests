import ./model
import ./samples

// The fewest minutes in which these hops, and those beyond them, reach each trip.
fn Transfers.cheapest(self, hops: [Hop]) -> List<Int?> {
  var best = List<Int?>.filled(@onward.size, none)
  var reached: List<(Size, Int)> = hops.map(hop => (hop.place, Int(hop.minutes)))
  while reached.pop() is some((place, minutes)) {
    if best[place] is some(known) and known <= minutes { continue }
    best[place] = minutes
    for hop in @onward[place] { reached.push((hop.place, minutes + hop.minutes)) }
  }

  best[..@after_trip.size]
}

test "the cheapest hops between two trips take the minutes that the rules give" (seed: u64) {
  table = samples.each_kind(seed, 40)
  transfers = Transfers.of(table, Connections.find(table))
  for first, trip in table.trips {
    expect transfers.cheapest(transfers.after_trip[first])
      == table.trips.map(second => model.drive_between(table, trip, second))
  }
}

test "a stretch of any size leads to its own departures, and no others" {
  trips = List<Size>.filled_by(600, trip => trip)
  var transfers = Transfers { after_trip: List.filled(600, []), onward: List.filled(600, []) }
  var stretches = Stretches()
  for size in 1..550 {
    start = size % 7
    place = transfers.place_for(trips[start..start + size], edit stretches)
    expect transfers.cheapest([Hop { place, minutes: 0 }]).map(minutes => minutes == 0)
      == trips.map(trip => start <= trip < start + size)
  }
}
