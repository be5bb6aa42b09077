import ./core/helpers { edge_ids, network_of, node_ids }

fn cheapest(network: Network, start: Int, finish: Int) -> Route? {
  Router.new(network).cheapest(NodeId(start), NodeId(finish))
}

// Edges 0 and 1 lead from node 0 through node 1 to node 2. Edges 2 to 4 circle a block from node 1.
fn block() -> Network {
  network_of(5, [(0, 1, 1), (1, 2, 1), (1, 3, 1), (3, 4, 1), (4, 1, 1)])
}

test "with no rules, the cheapest edges win, and edges are one-way" {
  network = network_of(3, [(0, 2, 9), (0, 1, 5), (0, 1, 4), (1, 2, 4)])
  expect cheapest(network, 0, 2)?.edges == edge_ids([2, 3])
  expect cheapest(network, 2, 0) is none
}

test "the route from a node to itself is empty" {
  expect cheapest(block(), 1, 1)?.nodes == node_ids([1])
}

test "an unknown start or finish is refused, and isn't mistaken for having no route" {
  expect cheapest(block(), 5, 0) fails :unknown_node(node) and Int(node) == 5
  expect cheapest(block(), 0, 5) fails :unknown_node(node) and Int(node) == 5
  expect cheapest(block(), 7, 6) fails :unknown_node(node) and Int(node) == 7
  expect cheapest(Network.new(), 0, 0) fails :unknown_node(node) and Int(node) == 0
}

test "a banned turn is avoided by passing its junction twice" {
  var network = block()
  network.ban(edge_ids([0, 1]))
  expect cheapest(network, 0, 2)?.nodes == node_ids([0, 1, 3, 4, 1, 2])
  expect cheapest(network, 1, 2)?.nodes == node_ids([1, 2])
}

test "a long ban can make a route take the same edges twice" {
  var network = block()
  network.ban(edge_ids([0, 1]))
  network.ban(edge_ids([0, 2, 3, 4, 1]))
  expect cheapest(network, 0, 2)?.edges == edge_ids([0, 2, 3, 4, 2, 3, 4, 1])
}

test "a ban that lies inside a longer rule still applies" {
  var network = block()
  network.ban(edge_ids([0, 1]))
  network.penalize(edge_ids([0, 2, 3, 4, 1]), 1)
  network.ban(edge_ids([3, 4]))
  expect cheapest(network, 0, 2) is none
}

test "a penalty is paid until the detour is cheaper" {
  var network = block()
  rule = network.penalize(edge_ids([0, 1]), 2)
  expect cheapest(network, 0, 2) is some(paid)
    and paid.cost == 4
    and paid.penalties == [Penalty { rule, step: 0, cost: 2 }]

  network.penalize(edge_ids([0, 1]), 2)
  expect cheapest(network, 0, 2) is some(detour)
    and detour.cost == 5
    and detour.penalties.is_empty()
}

test "of equally cheap routes, the one with the fewest edges wins" {
  network = network_of(5, [(0, 1, 0), (1, 2, 0), (2, 4, 2), (0, 3, 1), (3, 4, 1)])
  expect cheapest(network, 0, 4)?.edges == edge_ids([3, 4])
}

test "an overflow is reported only if every legal route overflows" {
  most = Int.max_value()
  var network = network_of(4, [(0, 1, most), (1, 2, most), (2, 3, most)])
  for _ in 0..3 { network.penalize(edge_ids([1, 2]), most) }
  expect cheapest(network, 0, 1)?.cost == most
  expect cheapest(network, 0, 2) fails CostOverflow {}
  expect cheapest(network, 0, 3) fails CostOverflow {}

  network.add_edge(NodeId(0), NodeId(3), most)
  expect cheapest(network, 0, 3)?.cost == most
}

test "a router keeps the network as it was given" {
  var network = block()
  router = Router.new(network)
  network.ban(edge_ids([0]))
  expect router.assess(NodeId(0), edge_ids([0, 1])).cost == 2
  expect Router.new(network).assess(NodeId(0), edge_ids([0, 1])) fails :banned(_, 0)
}

test "a zone is no shortcut, but routes may start or finish deep inside it" {
  var network = network_of(4, [(0, 1, 1), (1, 2, 1), (2, 3, 1), (0, 3, 9)])
  network.add_zone(node_ids([1, 2]))
  expect cheapest(network, 0, 3)?.cost == 9
  expect cheapest(network, 0, 2)?.cost == 2
  expect cheapest(network, 1, 3)?.cost == 2
}

test "an empty zone closes nothing, and one that names a node twice still closes it" {
  var network = network_of(3, [(0, 1, 1), (1, 2, 2)])
  network.add_zone([])
  route = cheapest(network, 0, 2)
  expect route?.edges == edge_ids([0, 1]) and route?.cost == 3

  network.add_zone(node_ids([1, 1]))
  expect cheapest(network, 0, 2) is none
  expect Router.new(network).assess(NodeId(0), edge_ids([0, 1])) fails :through_zone(zone, 1)
    and Int(zone) == 1
}

test "a route may leave its own zone and come back, but only once" {
  var network = network_of(5, [(0, 1, 1), (1, 2, 1), (2, 3, 1), (3, 4, 1)])
  network.add_zone(node_ids([0, 2, 4]))
  expect cheapest(network, 0, 2)?.cost == 2
  expect cheapest(network, 0, 4) is none

  // This way to node 2 costs more, but it saves the trip outside for later.
  network.add_edge(NodeId(0), NodeId(2), 9)
  expect cheapest(network, 0, 4)?.nodes == node_ids([0, 2, 3, 4])
}

test "finishing in a zone doesn't open a smaller zone inside it" {
  var network = network_of(4, [(0, 1, 1), (1, 2, 1), (2, 3, 1), (1, 3, 9)])
  network.add_zone(node_ids([1, 2, 3]))
  network.add_zone(node_ids([2]))
  expect cheapest(network, 0, 3)?.nodes == node_ids([0, 1, 3])
  expect cheapest(network, 0, 2)?.nodes == node_ids([0, 1, 2])
}

test "a zone can't be used to get around a ban" {
  var network = block()
  network.ban(edge_ids([0, 1]))
  network.add_zone(node_ids([2, 3]))
  expect cheapest(network, 0, 2) is none
}

test "rules may be 20,000 edges long, and may overlap for all but one of them" {
  size = 20_000
  var network = network_of(size + 2, List.filled_by(size + 1, at => (at, at + 1, 1)))
  road = List.filled_by(size + 1, at => EdgeId(at))
  last_resort = network.add_edge(NodeId(size), NodeId(size + 1), 7)
  rule = network.penalize(road[..size], 100)
  network.ban(road[1..])

  route = cheapest(network, 0, size + 1)
  expect route?.edges == road[..size] + [last_resort]
  expect route?.penalties == [Penalty { rule, step: 0, cost: 100 }]
  expect cheapest(network, 2, size + 1)?.cost == size - 1
}

test "a route may leave and enter again a hundred nested zones" {
  var network = network_of(101, List.filled_by(101, at => (at, (at + 1) % 101, 1)))
  for size in 2..=101 { network.add_zone(List.filled_by(size, at => NodeId(at))) }
  expect cheapest(network, 1, 0)?.cost == 100
}
