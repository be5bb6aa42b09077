test "ids count up in the order of adding, and loops and parallel edges are kept" {
  var network = Network.new()
  (a, b) = (network.add_node(), network.add_node())
  edges = [network.add_edge(a, b, 3), network.add_edge(a, b, 3), network.add_edge(a, a, 0)]
  expect (Int(a), Int(b)) == (0, 1)
  expect edges.map(edge => Int(edge)) == [0, 1, 2]
  expect network.nodes[a].exits == edges and network.nodes[b].exits.is_empty()
}

test "an edge needs two known nodes and a cost of zero or more" {
  var network = Network.new()
  a = network.add_node()
  expect network.add_edge(a, NodeId(1), 1) fails :unknown_node(_)
  expect network.add_edge(NodeId(1), a, 1) fails :unknown_node(_)
  expect network.add_edge(a, a, -1) fails :negative_cost(-1)
  expect network.edges.is_empty()
}
