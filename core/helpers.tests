// Lets tests write nodes and edges as plain numbers.

import ./networks { EdgeId, Network, NodeId }

// Each edge is (from, to, cost).
pub fn network_of(node_count: Int, edges: [(Int, Int, Int)]) -> Network {
  var network = Network.new()
  for _ in 0..node_count { _ = network.add_node() }
  for (from, to, cost) in edges { network.add_edge(NodeId(from), NodeId(to), cost) }
  network
}

pub fn edge_ids(numbers: [Int]) -> List<EdgeId> { numbers.map(number => EdgeId(number)) }

pub fn node_ids(numbers: [Int]) -> List<NodeId> { numbers.map(number => NodeId(number)) }
