// Gives the package very many zones. A test fails if it does too much work.

import turnwise { Network, NodeId, Router }

fn network_with(node_count: Int) -> Network {
  var network = Network.new()
  for _ in 0..node_count { _ = network.add_node() }
  network
}

// A road leads from node 1 to node `size`, which is the finish. Each node past that is a way from
// node 0 to the road, and one that leaves more of the nested zones is cheaper.
test "a trip inside 300 nested zones may choose how many of them to leave" {
  size = 300
  var network = network_with(2 * size + 1)
  for at in 1..size { network.add_edge(NodeId(at), NodeId(at + 1), size) }
  for at in 1..=size {
    network.add_edge(NodeId(0), NodeId(size + at), size - at)
    network.add_edge(NodeId(size + at), NodeId(1), 0)
    network.add_zone(List.filled_by(size + at, node => NodeId(node)))
  }

  expect Router.new(network).cheapest(NodeId(0), NodeId(size))?.cost == size * (size - 1)
}

test "a node may be in 200,000 zones" {
  var network = network_with(3)
  network.add_edge(NodeId(0), NodeId(1), 1)
  network.add_edge(NodeId(1), NodeId(2), 1)
  for _ in 0..200_000 { network.add_zone([NodeId(1), NodeId(2)]) }
  expect Router.new(network).cheapest(NodeId(0), NodeId(2))?.cost == 2
}
