// Gives the package very many zones or exits. It's Stet's limit on a test's steps that catches slow
// code here, so don't lift that with `set_time_limit`.

import random
import turnwise { EdgeId, NodeId, Router }
import ../../core/helpers { network_of }

// A road leads from node 1 to node `size`, which is the finish. Each node past that is a way from
// node 0 to the road, and one that leaves more of the nested zones is cheaper.
test "a trip inside 300 nested zones may choose how many of them to leave" {
  size = 300
  var network = network_of(2 * size + 1, [])
  for at in 1..size { network.add_edge(NodeId(at), NodeId(at + 1), size) }
  for at in 1..=size {
    network.add_edge(NodeId(0), NodeId(size + at), size - at)
    network.add_edge(NodeId(size + at), NodeId(1), 0)
    network.add_zone(List.filled_by(size + at, node => NodeId(node)))
  }

  expect Router.new(network).cheapest(NodeId(0), NodeId(size))?.cost == size * (size - 1)
}

test "a node may be in 200,000 zones" {
  var network = network_of(3, [])
  network.add_edge(NodeId(0), NodeId(1), 1)
  network.add_edge(NodeId(1), NodeId(2), 1)
  for _ in 0..200_000 { network.add_zone([NodeId(1), NodeId(2)]) }
  expect Router.new(network).cheapest(NodeId(0), NodeId(2))?.cost == 2
}

test "a trip under way may have taken each of a node's 200,000 exits" {
  size = 200_000
  var network = network_of(2, [])
  for _ in 0..size { network.add_edge(NodeId(0), NodeId(0), 1) }
  network.add_edge(NodeId(0), NodeId(1), 1)
  driven = List.filled_by(size, edge => EdgeId(edge))
  expect Router.new(network).reroute(NodeId(0), driven, NodeId(1))?.cost == size + 1
}

test "a trip under way may have entered 700 nested zones, one at a time" {
  size = 700
  var network = network_of(size + 2, [])
  for at in 0..=size { network.add_edge(NodeId(at), NodeId(at + 1), 1) }
  for at in 1..=size {
    network.add_zone(List.filled_by(size + 2 - at, past => NodeId(at + past)))
  }

  driven = List.filled_by(size, edge => EdgeId(edge))
  expect Router.new(network).reroute(NodeId(0), driven, NodeId(size + 1))?.cost == size + 1
}

data Link { from: Int, to: Int, cost: Int }

// Nested zones, where ring n has each node that's deeper than n.
data Rings { count: Int, depths: List<Int>, links: List<Link> = [] }

// Node n is at depth n, as far as node `count`, which begins a road inside all of the rings. A gate
// that's farther out is cheaper, so no way to reach that road outdoes another.
fn Rings.drawn(seed: u64, count: Int, road_size: Int) -> Rings {
  var rng = random.new(seed)
  size = count + 1 + road_size
  var rings = Rings { count, depths: List.filled_by(size, node => min(node, count)) }
  for gate in 0..count {
    rings.links.push(Link { from: count, to: gate, cost: 20 * gate + rng.below(10) })
    rings.links.push(Link { from: gate, to: count + 1, cost: rng.below(10) })
    rings.links.push(Link { from: gate, to: rng.below(count), cost: 20 * count })
    rings.links.push(Link { from: count + 1 + rng.below(road_size), to: gate, cost: rng.below(10) })
  }

  for from in count + 1..size - 1 {
    rings.links.push(Link { from, to: from + 1, cost: 20 * count + rng.below(10) })
  }

  rings
}

type Order = outermost_first | innermost_first | shuffled

// Each ring is added as a zone `copies` times.
fn Rings.router(self, order: Order, copies: Int) -> Router {
  var network = network_of(@depths.size, []), rng = random.new(1)
  for link in @links {
    network.add_edge(NodeId(link.from), NodeId(link.to), link.cost)
  }

  var zones = List.filled_by(@count * copies, at => at / copies)
  match order {
    :outermost_first => {}
    :innermost_first => zones.reverse()
    :shuffled => rng.shuffle(edit zones)
  }

  nodes = List.filled_by(@depths.size, node => NodeId(node))
  for ring in zones {
    network.add_zone(nodes.filter(node => @depths[Int(node)] > ring))
  }

  Router.new(network)
}

// The model. Among nested zones, a route is legal if it never goes outward after going inward.
fn Rings.least_cost(self, start: Int, finish: Int) -> Int? {
  var best = Map<(Int, Bool), Int>(), waiting = Deque<(Int, Bool, Int)>()
  waiting.push_back((start, false, 0))
  while waiting.pop_front() is some((node, went_inward, cost)) {
    if best.get((node, went_inward)) is some(known) and known <= cost { continue }
    best[(node, went_inward)] = cost
    for link in @links.filter(link => link.from == node) {
      change = @depths[link.to] - @depths[node]
      if change < 0 and went_inward { continue }
      waiting.push_back((link.to, went_inward or change > 0, cost + link.cost))
    }
  }

  [false, true].filter_map(went_inward => best.get((finish, went_inward))).min()
}

test "trips into, out of and within many nested zones are quick, and agree with a model" {
  order = each(Order.all)
  (count, copies, road_size) = each((700, 1, 200), (10, 2000, 10), (2, 50_000, 2))
  rings = Rings.drawn(u64(Int(order)), count, road_size)
  router = rings.router(order, copies)
  last = rings.depths.size - 1
  for (start, finish) in [(count, last), (0, last), (count + 1, 0), (last, count)] {
    route = router.cheapest(NodeId(start), NodeId(finish))
    expect route.map(found => Int(found.cost)) == rings.least_cost(start, finish)
  }
}
