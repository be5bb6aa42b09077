import ./helpers { edge_ids, network_of }

fn approach_counts(network: Network) -> List<Int> {
  graph = StateGraph.new(network)
  approaches = Approaches.new(network, graph)
  var counts = List<Int>()
  for node: NodeId, _ in network.nodes {
    counts.push(approaches.to(proof_only(network), proof_only(graph), node).size)
  }

  counts
}

test "a node has an approach for each history that matters there, unless it's banned" {
  var network = network_of(3, [(0, 1, 1), (0, 1, 1), (0, 1, 1), (1, 2, 1)])
  expect approach_counts(network) == [0, 1, 1]
  network.penalize(edge_ids([0, 3]), 1)
  network.penalize(edge_ids([1, 3]), 1)
  expect approach_counts(network) == [0, 3, 1]
  network.ban(edge_ids([2]))
  expect approach_counts(network) == [0, 2, 1]
}
