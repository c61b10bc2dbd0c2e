import ./samples

test "the connections are exactly those that the spec's rule allows" (seed: u64) {
  table = samples.each_kind(seed, 20)
  connections = Connections.find(table)
  for first, trip in table.trips {
    var follows = List.filled(table.trips.size, false)
    for earliest in connections.earliest[first] {
      for second in connections.queue_from(earliest) { follows[second] = true }
    }

    for second in connections.pull_outs[connections.missed_pull_outs[first]..] {
      follows[second] = true
    }

    expect follows == table.trips.map(second => table.allows(trip, second))
  }
}

test "a trip keeps a follower only at its own stop and those that have a run from it" (seed: u64) {
  table = samples.each_kind(seed, 20)
  for first, followers in Connections.find(table).earliest {
    run_count = table.empty_runs.count((leg, _) => leg.0 == table.trips[first].to)
    expect followers.size <= 1 + run_count
  }
}
