// Chooses the connections that drive empty for the fewest minutes, for a fleet of a given size.
//
// This is a minimum-cost flow, in which each unit is a connection. It goes from the source to a
// trip's arrival, hops from there to a departure, and runs it on its way to the sink. Fixing the
// total flow fixes the fleet.
import graph
import ./plan { Plan }
import ./timetable { Minutes, Timetable }
import ./transfers { Hop, Transfers }

// Each move is an edge of the network.
type Move =
  | finish(trip: Size)
  | leave(trip: Size, hop: Hop)
  | go_on(place: Size, hop: Hop)
  | run(trip: Size)

const source = 0
const sink = 1

fn arrival_node(trip: Size) -> Int { 2 + 2 * trip }
fn place_node(place: Size) -> Int { 3 + 2 * place }

fn Move.edge(self) -> (Int, Int) {
  match self {
    :finish(trip) => (source, arrival_node(trip))
    :leave(trip, hop) => (arrival_node(trip), place_node(hop.place))
    :go_on(place, hop) => (place_node(place), place_node(hop.place))
    :run(trip) => (place_node(trip), sink)
  }
}

fn Move.capacity(self, fleet: Size) -> u32 {
  if self is :go_on(_, _) { u32(fleet) } else { 1 }
}

// A connection saves the pull-in and the pull-out that would have ended one day and begun another.
// Costs can't be negative, so each saving is taken off `longest_pull`, which every plan pays alike.
fn Move.cost(self, table: Timetable, longest_pull: Minutes) -> u32 {
  match self {
    :finish(trip) => u32(longest_pull - table.pull_in_minutes(trip))
    :leave(_, hop) | :go_on(_, hop) => u32(hop.minutes)
    :run(trip) => u32(longest_pull - table.pull_out_minutes(trip))
  }
}

// Some workable plan has to have exactly `fleet` buses.
pub fn least_empty_driving(table: Timetable, transfers: Transfers, fleet: Size) -> Plan {
  moves = all_moves(transfers)
  network = graph.Network.from_edges(2 + 2 * transfers.onward.size, moves.map(move => move.edge()))
    else panic("the network has at most 2^30 edges")

  var longest_pull: Minutes = 0
  for trip in 0..table.trips.size {
    longest_pull = max(longest_pull, max(table.pull_in_minutes(trip), table.pull_out_minutes(trip)))
  }

  flow = network.min_cost_flow(
    source,
    sink,
    capacities: moves.map(move => move.capacity(fleet)),
    costs: moves.map(move => move.cost(table, longest_pull)),
    max_total: table.trips.size - fleet,
  )

  Plan.chained(table, links_in(table, transfers, moves, flow.edge_flows))
}

fn all_moves(transfers: Transfers) -> List<Move> {
  var moves = List<Move>()
  for trip, hops in transfers.after_trip {
    moves.push(:finish(trip))
    for hop in hops { moves.push(:leave(trip, hop)) }
    for hop in transfers.onward[trip] { moves.push(:go_on(trip, hop)) }
    moves.push(:run(trip))
  }

  for place in transfers.after_trip.size..transfers.onward.size {
    for hop in transfers.onward[place] { moves.push(:go_on(place, hop)) }
  }

  moves
}

// What the flow does at a place.
type Traffic {
  arriving: List<Size> = [],  // The trips whose buses come straight here.
  runs_trip: Bool = false,    // Whether a bus has yet to leave on the place's trip.
  going_on: List<Size> = [],  // The next place of each bus that has yet to go on.
}

// Returns what each trip's bus runs next. The flow doesn't say which of the buses at a stop takes a
// departure, so the one that got there first does.
fn links_in(table: Timetable, transfers: Transfers, moves: [Move], flows: [u32]) -> List<Size?> {
  var traffic = List.filled(transfers.onward.size, Traffic {})
  for index, move in moves {
    if flows[index] == 0 { continue }
    match move {
      :leave(trip, hop) => traffic[hop.place].arriving.push(trip)
      :go_on(place, hop) => traffic[place].going_on.grow_by(flows[index], hop.place)
      :run(trip) => traffic[trip].runs_trip = true
      :finish(_) => {}
    }
  }

  var next = List<Size?>.filled(table.trips.size, none)
  var starts = table.departure_order()
  for place in table.trips.size..traffic.size { starts.push(place) }
  for start in starts {
    for first in replace(edit traffic[start].arriving, []) {
      var place = start
      while not replace(edit traffic[place].runs_trip, false) {
        place = traffic[place].going_on.pop() else panic("all flow that reaches a place leaves it")
      }

      next[first] = place
    }
  }

  next
}
