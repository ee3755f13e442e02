// Finds trip tables as flows through a network, with a node for the boardings at each visit, a
// node for the alightings, and an edge for each possible ride. Nothing here is proved, so callers
// check what it returns.
import graph
import ./prices { Price }
import ./runs { Count, Visit }
import ./trips { Trip, can_ride }

// Returns a table that pairs as many boardings with alightings as can be, and of those tables, one
// whose riders cost the least in total. Its trips are in order, and none is empty.
pub fn cheapest_table(visits: [Visit], cost: fn(Size, Size) -> u32) -> List<Trip> {
  size = visits.size
  source = 2 * size
  sink = source + 1

  // The rides come first, so that their edges have the same numbers as they do.
  rides = possible_rides(visits).filter(((from, to)) => visits[from].on > 0 and visits[to].off > 0)
  var edges = List<(Int, Int)>(), capacities = List<u32>(), costs = List<u32>()
  for (from, to) in rides {
    edges.push((from, size + to))
    capacities.push(u32.max_value())
    costs.push(cost(from, to))
  }

  for at, visit in visits {
    edges.extend([(source, at), (size + at, sink)])
    capacities.extend([u32(visit.on), u32(visit.off)])
    costs.extend([0, 0])
  }

  network = graph.Network.from_edges(sink + 1, edges) else panic("a run has under 2^30 rides")
  flow = network.min_cost_flow(source, sink, capacities, costs, Int.max_value())

  var found = List<Trip>()
  for edge, (from, to) in rides {
    riders = Count.of(flow.edge_flows[edge]) else panic("a trip's riders all boarded")
    if riders > 0 { found.push(Trip { from, to, riders }) }
  }

  found
}

// Returns prices at which no ride's fare is above its cost, and each trip in `cheapest` pays
// exactly its cost. They're distances in the network of all the ways to move a rider.
pub fn cost_prices(visits: [Visit], cheapest: [Trip], cost: fn(Size, Size) -> i32) -> List<Price> {
  size = visits.size
  var edges = List<(Int, Int)>(), costs = List<i32>()
  for (from, to) in possible_rides(visits) {
    edges.push((from, size + to))
    costs.push(cost(from, to))
  }

  for trip in cheapest {
    edges.push((size + trip.to, trip.from))
    costs.push(-cost(trip.from, trip.to))
  }

  network = graph.Network.from_edges(2 * size, edges) else panic("a run has under 2^30 rides")
  paths = network.bellman_ford(List.filled_by(2 * size, node => node), costs) catch _ {
    panic("no exchange of riders makes the cheapest table cheaper")
  }

  distances = List.filled_by(2 * size, node => paths.cost(node) else panic("each node is a start"))
  List.filled_by(size, at => Price { on: -distances[at], off: distances[size + at] })
}

fn possible_rides(visits: [Visit]) -> List<(Size, Size)> {
  var rides = List<(Size, Size)>()
  for from in 0..visits.size {
    for to in from + 1..visits.size {
      if can_ride(visits, from, to) { rides.push((from, to)) }
    }
  }

  rides
}
