// Finds trip tables as flows through a network, with a node for the boardings at each visit, a
// node for the alightings, and an edge for each possible ride. Nothing here is proved, so callers
// check what it returns.
import graph
import ./prices { Price }
import ./runs { Count, Visit, max_count }
import ./trips { Trip, can_ride }

// `trips` are in order, and none is empty. `cut_prices` mark the bottleneck that keeps more riders
// from being paired: each is 1 or -1, no ride's fare is above 0, and the counts are worth as much
// as the number left unpaired.
pub data Pairing { trips: List<Trip>, cut_prices: List<Price> }

// Pairs as many boardings with alightings as can be, and of the ways to do that, returns one whose
// riders cost the least in total.
pub fn pair_up(visits: [Visit], cost: fn(Size, Size) -> u32) -> Pairing {
  size = visits.size
  source = 2 * size
  sink = source + 1

  // The rides come first, so that their edges have the same numbers as they do.
  rides = possible_rides(visits).filter(((from, to)) => visits[from].on > 0 and visits[to].off > 0)
  var pipes = Pipes {}
  for (from, to) in rides {
    pipes.add_edge(from, size + to, u32.max_value(), cost(from, to))
  }

  for at, visit in visits {
    pipes.add_edge(source, at, u32(visit.on), 0)
    pipes.add_edge(size + at, sink, u32(visit.off), 0)
  }

  flow = pipes.cheapest_flow(source, sink)

  // Rides to a visit where nobody got off have no edge, so the cut says nothing about those.
  cut_prices = List.filled_by(size, at => Price {
    on: if flow.is_source_side[at] { 1 } else { -1 },
    off: if flow.is_source_side[size + at] or visits[at].off == 0 { -1 } else { 1 },
  })

  Pairing { trips: trips_along(rides, flow), cut_prices }
}

// Returns the cheapest table whose counts are within `budget` changes of these, where each change
// costs 1. The budget must be enough to balance the run.
//
// Two more nodes stand for the changes. `spare` supplies the riders who raise a boarding or lower
// an alighting, and `excess` takes those who lower a boarding or raise an alighting. For the counts
// to balance, the two totals have to differ by the run's surplus of boardings. That settles each
// node's part of the budget, so one flow gives the exact answer in whole riders.
pub fn cheapest_within(counted: [Visit], budget: Int, cost: fn(Size, Size) -> i32) -> List<Trip> {
  size = counted.size
  (spare, excess, source, sink) = (2 * size, 2 * size + 1, 2 * size + 2, 2 * size + 3)
  rides = possible_rides(counted)

  // The flow's costs can't be negative. All of it crosses just one edge with a toll, so the toll
  // favors no table.
  toll = -min(rides.map(((from, to)) => cost(from, to)).min() else 0, 0)

  // The rides come first, so that their edges have the same numbers as they do.
  var pipes = Pipes {}
  for (from, to) in rides { pipes.add(from, size + to, max_count, toll + cost(from, to)) }
  for at, visit in counted {
    pipes.add(source, at, visit.on, 0)
    pipes.add(spare, at, max_count - visit.on, 1)
    pipes.add(at, excess, visit.on, toll + 1)
    pipes.add(size + at, sink, visit.off, 0)
    pipes.add(size + at, excess, max_count - visit.off, 1)
    pipes.add(spare, size + at, visit.off, toll + 1)
  }

  surplus = counted.sum(visit => visit.on - visit.off)
  pipes.add(source, spare, (budget - surplus) / 2, 0)
  pipes.add(excess, sink, (budget + surplus) / 2, 0)
  pipes.add(spare, excess, budget / 2, toll)  // This carries the budget that isn't used.

  trips_along(rides, pipes.cheapest_flow(source, sink))
}

// The edges of a network, with what each can carry and what it charges for a rider.
type Pipes { edges: List<(Int, Int)> = [], capacities: List<u32> = [], costs: List<u32> = [] }

fn Pipes.add_edge(edit self, from: Int, to: Int, capacity: u32, cost: u32) {
  @edges.push((from, to))
  @capacities.push(capacity)
  @costs.push(cost)
}

// Adds as many edges as the capacity needs, which may be none. A budget may not fit in 32 bits, so
// a capacity above any count's is spread over several.
fn Pipes.add(edit self, from: Int, to: Int, capacity: Int, cost: i32) {
  for carried in 0..capacity by max_count {
    @add_edge(from, to, u32(min(capacity - carried, max_count)), u32(cost))
  }
}

// Returns the cheapest of the largest flows. The sink must be the last node.
fn Pipes.cheapest_flow(take self, source: Size, sink: Size) -> graph.Flow {
  // Taking these apart frees the edges before the flow needs its own memory.
  Pipes { edges, capacities, costs } = take self
  network = graph.Network.from_edges(sink + 1, edges) else panic("a run has under 2^30 rides")
  network.min_cost_flow(source, sink, capacities, costs, Int.max_value())
}

// The flow's first edges must be the rides.
fn trips_along(rides: [(Size, Size)], flow: graph.Flow) -> List<Trip> {
  var found = List<Trip>()
  for edge, (from, to) in rides {
    riders = Count.of(flow.edge_flows[edge]) else panic("a trip's riders all boarded")
    if riders > 0 { found.push(Trip { from, to, riders }) }
  }

  found
}

// Returns prices at which no ride's fare is above its cost, and each trip in `cheapest` pays
// exactly its cost. They're distances in the network of all the ways to move a rider.
pub fn cost_prices(visits: [Visit], cheapest: [Trip], cost: fn(Size, Size) -> i32) -> List<Price> {
  size = visits.size
  distances = Moves.between_rides(visits, cheapest, cost).distances(2 * size)
  List.filled_by(size, at => Price { on: -distances[at], off: distances[size + at] })
}

// Returns the prices that ties.stet asks for. Here a move may also put back a rider who was dropped
// from a count, or drop one who was kept, by way of one more node.
pub fn tie_prices(counted: [Visit], repaired: [Visit], kept: [Trip]) -> List<Price> {
  size = counted.size
  outside = 2 * size
  var moves = Moves.between_rides(counted, kept, (_, _) => 0)
  for at, visit in repaired {
    weight = i32(size - at)
    if visit.on < counted[at].on { moves.add(outside, at, -weight) }
    if visit.on > 0 { moves.add(at, outside, weight) }
    if visit.off < counted[at].off { moves.add(size + at, outside, -weight) }
    if visit.off > 0 { moves.add(outside, size + at, weight) }
  }

  distances = moves.distances(outside + 1)
  List.filled_by(size, at => Price {
    on: distances[outside] - distances[at],
    off: distances[size + at] - distances[outside],
  })
}

// Prices for the counts, and for each change to them. They're all in halves of a cost, since a step
// from one balanced run to another makes two changes.
pub data BudgetPrices { counts: List<Price>, change: Int }

// Returns the prices that aims.stet asks for. Here a move may also raise or lower a count, by way
// of the two nodes that `cheapest_within` adds. `unused` is what's left of the budget.
pub fn budget_prices(
  counted: [Visit],
  changed: [Visit],
  cheapest: [Trip],
  unused: Int,
  change_cost: i32,
  cost: fn(Size, Size) -> i32,
) -> BudgetPrices {
  size = counted.size
  (spare, excess) = (2 * size, 2 * size + 1)
  var moves = Moves.between_rides(counted, cheapest, cost)
  for at, visit in changed {
    if visit.on < max_count { moves.add(spare, at, change_cost) }
    if visit.on > counted[at].on { moves.add(at, spare, -change_cost) }
    if visit.on > 0 { moves.add(at, excess, change_cost) }
    if visit.on < counted[at].on { moves.add(excess, at, -change_cost) }

    if visit.off < max_count { moves.add(size + at, excess, change_cost) }
    if visit.off > counted[at].off { moves.add(excess, size + at, -change_cost) }
    if visit.off > 0 { moves.add(spare, size + at, change_cost) }
    if visit.off < counted[at].off { moves.add(size + at, spare, -change_cost) }
  }

  moves.add(spare, excess, 0)
  if unused >= 2 { moves.add(excess, spare, 0) }

  distances = moves.distances(excess + 1)
  outside = distances[spare] + distances[excess]
  BudgetPrices {
    counts: List.filled_by(size, at => Price {
      on: outside - 2 * distances[at],
      off: 2 * distances[size + at] - outside,
    }),
    change: 2 * change_cost + distances[spare] - distances[excess],
  }
}

// The ways to change a table by one rider, as edges, with what each would cost.
type Moves { edges: List<(Int, Int)> = [], costs: List<i32> = [] }

// A rider can be put on any ride, or taken off one of the table's trips.
fn Moves.between_rides(visits: [Visit], table: [Trip], cost: fn(Size, Size) -> i32) -> Moves {
  var moves = Moves {}
  for (from, to) in possible_rides(visits) { moves.add(from, visits.size + to, cost(from, to)) }
  for trip in table {
    moves.add(visits.size + trip.to, trip.from, -cost(trip.from, trip.to))
  }

  moves
}

fn Moves.add(edit self, from: Int, to: Int, cost: i32) {
  @edges.push((from, to))
  @costs.push(cost)
}

// Returns the cost of the cheapest path to each node, starting anywhere.
fn Moves.distances(self, nodes: Size) -> List<Int> {
  network = graph.Network.from_edges(nodes, @edges) else panic("a run has under 2^30 rides")
  paths = network.bellman_ford(List.filled_by(nodes, node => node), @costs) catch _ {
    panic("no exchange of riders makes the cheapest table cheaper")
  }

  List.filled_by(nodes, node => paths.cost(node) else panic("each node is a start"))
}

fn possible_rides(visits: [Visit]) -> List<(Size, Size)> {
  var rides = List<(Size, Size)>()
  for from in 0..visits.size {
    for to in from + 1..visits.size {
      if can_ride(visits, from, to) { rides.push((from, to)) }
    }
  }

  rides
}
