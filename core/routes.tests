import ./helpers { edge_ids, network_of, node_ids }

fn drive(network: Network, start: Int, edges: [Int]) -> Route {
  assess(network, NodeId(start), edge_ids(edges))
}

// Edge n starts at node n.
fn triangle() -> Network { network_of(3, [(0, 1, 1), (1, 2, 2), (2, 0, 4)]) }

test "a route lists its nodes, and pays for an edge each time that it's used" {
  route = drive(triangle(), 0, [0, 1, 2, 0])
  expect route.edges == edge_ids([0, 1, 2, 0])
  expect route.nodes == node_ids([0, 1, 2, 0, 1])
  expect route.cost == 8
}

test "a route with no edges stays at its start for free" {
  route = drive(triangle(), 2, [])
  expect route.nodes == node_ids([2]) and route.cost == 0
}

test "edges that don't exist or don't join aren't a route" {
  expect drive(triangle(), 3, []) fails :unknown_start
  expect drive(triangle(), 0, [0, 3]) fails :unknown_edge(1)
  expect drive(triangle(), 1, [0]) fails :gap(0)
  expect drive(triangle(), 0, [0, 2]) fails :gap(1)
}

test "a cost may reach the largest Int, and is refused above it" {
  network = network_of(1, [(0, 0, Int.max_value() - 1), (0, 0, 1)])
  expect drive(network, 0, [0, 1]).cost == Int.max_value()
  expect drive(network, 0, [0, 1, 1]) fails CostOverflow {}
}
