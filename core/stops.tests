import ./helpers { edge_ids, network_of, node_ids }

// The route goes back and forth, through nodes 0, 1, 0, 1, 0, 1, 0.
fn positions_of(stops: [Int], zone: [Int]) -> List<Int> {
  var network = network_of(2, [(0, 1, 1), (1, 0, 1)])
  network.add_zone(node_ids(zone))
  edges = edge_ids([0, 1, 0, 1, 0, 1])
  earliest_positions(network, NodeId(0), node_ids(stops), proof_only(NodeId(0)), edges)
}

test "with no zone in the way, each stop is served at its first chance" {
  expect positions_of([], []) == []
  expect positions_of([0, 1, 1, 0], []) == [0, 1, 1, 2]
}

test "stops are put off just as far as later stays in a zone need them" {
  expect positions_of([1, 1, 1], [1]) == [1, 3, 5]
  expect positions_of([1, 1, 1, 1], [1]) == [1, 1, 3, 5]
  expect positions_of([1, 1, 0, 1, 0], [1]) == [1, 3, 4, 5, 6]
}
