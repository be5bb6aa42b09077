import ./helpers { edge_ids, network_of }

fn ways_in_by_node(network: Network) -> List<Int> {
  graph = StateGraph.new(network)
  ways_in = WaysIn.new(network, graph)
  var counts = List<Int>()
  for node: NodeId, _ in network.nodes {
    counts.push(ways_in.to(proof_only(network), proof_only(graph), node).size)
  }

  counts
}

test "a node has a way in for each history that matters there, unless it's banned" {
  var network = network_of(3, [(0, 1, 1), (0, 1, 1), (0, 1, 1), (1, 2, 1)])
  expect ways_in_by_node(network) == [0, 1, 1]
  network.penalize(edge_ids([0, 3]), 1)
  network.penalize(edge_ids([1, 3]), 1)
  expect ways_in_by_node(network) == [0, 3, 1]
  network.ban(edge_ids([2]))
  expect ways_in_by_node(network) == [0, 2, 1]
}
