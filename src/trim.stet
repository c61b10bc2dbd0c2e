// Chooses the connections that drive empty for the fewest minutes, for a fleet of a given size.
//
// This is a minimum-cost flow, in which each unit is a connection. It goes from the source to a
// trip's arrival, drives to a departure that it can catch, waits there for as many departures as it
// likes, and runs one on its way to the sink. Fixing the total flow fixes the fleet.
import graph
import ./connections { Connections }
import ./plan { Plan }
import ./timetable { Timetable }

// Each move is an edge of the network.
type Move =
  | finish(trip: Size)
  | drive(first: Size, second: Size)
  | wait(missed: Size, next: Size)
  | run(trip: Size)

const source = 0
const sink = 1

fn arrival(trip: Size) -> Int { 2 + 2 * trip }
fn departure(trip: Size) -> Int { 3 + 2 * trip }

fn Move.edge(self) -> (Int, Int) {
  match self {
    :finish(trip) => (source, arrival(trip))
    :drive(first, second) => (arrival(first), departure(second))
    :wait(missed, next) => (departure(missed), departure(next))
    :run(trip) => (departure(trip), sink)
  }
}

fn Move.capacity(self, fleet: Size) -> u32 {
  if self is :wait(_, _) { u32(fleet) } else { 1 }
}

fn Move.cost(self, table: Timetable) -> u32 {
  if self is :drive(first, second) { u32(table.empty_minutes_between(first, second)) } else { 0 }
}

// Some workable plan has to have exactly `fleet` buses.
pub fn least_empty_driving(table: Timetable, connections: Connections, fleet: Size) -> Plan {
  moves = all_moves(connections)
  network = graph.Network.from_edges(2 + 2 * table.trips.size, moves.map(move => move.edge()))
    else panic("the network has at most 2^30 edges")

  flow = network.min_cost_flow(
    source,
    sink,
    capacities: moves.map(move => move.capacity(fleet)),
    costs: moves.map(move => move.cost(table)),
    max_total: table.trips.size - fleet,
  )

  Plan.chained(table, links_in(table, moves, flow.edge_flows))
}

fn all_moves(connections: Connections) -> List<Move> {
  var moves = List<Move>()
  for trip, followers in connections.earliest {
    moves.push(:finish(trip))
    for follower in followers { moves.push(:drive(trip, follower)) }
    if connections.next_departure[trip] is some(next) { moves.push(:wait(trip, next)) }
    moves.push(:run(trip))
  }

  moves
}

// Returns what each trip's bus runs next. The flow doesn't say which of the buses at a stop takes a
// departure, so they queue for it.
fn links_in(table: Timetable, moves: [Move], flows: [u32]) -> List<Size?> {
  var in_time_for = List.filled(table.trips.size, List<Size>())
  var takes_waiting_bus = List.filled(table.trips.size, false)
  for index, move in moves {
    if flows[index] == 0 { continue }
    match move {
      :drive(first, second) => in_time_for[second].push(first)
      :run(trip) => takes_waiting_bus[trip] = true
      :finish(_) | :wait(_, _) => {}
    }
  }

  var next = List<Size?>.filled(table.trips.size, none)
  var queues = List.filled(table.stops.size, Deque<Size>())
  for trip in table.departure_order() {
    edit queue = queues[table.trips[trip].from]
    for first in in_time_for[trip] { queue.push_back(first) }
    if takes_waiting_bus[trip] {
      first = queue.pop_front() else panic("no more flow leaves a stop than has reached it")
      next[first] = trip
    }
  }

  next
}
