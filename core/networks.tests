import ./helpers { edge_ids, network_of }

test "ids count up in the order of adding, and loops and parallel edges are kept" {
  var network = Network.new()
  (a, b) = (network.add_node(), network.add_node())
  edges = [network.add_edge(a, b, 3), network.add_edge(a, b, 3), network.add_edge(a, a, 0)]
  expect (Int(a), Int(b)) == (0, 1)
  expect edges.map(edge => Int(edge)) == [0, 1, 2]
  expect network.nodes[a].exits == edges and network.nodes[b].exits.is_empty()
}

test "an edge needs two known nodes and a cost of zero or more" {
  var network = Network.new()
  a = network.add_node()
  expect network.add_edge(a, NodeId(1), 1) fails :unknown_node(node) and Int(node) == 1
  expect network.add_edge(NodeId(1), a, 1) fails :unknown_node(node) and Int(node) == 1
  expect network.add_edge(NodeId(3), NodeId(2), -1) fails :unknown_node(node) and Int(node) == 3
  expect network.add_edge(a, a, -1) fails :negative_cost(-1)
  expect network.edges.is_empty()
}

test "bans and penalties share one run of ids, and are found by their first edge" {
  var network = Network.new()
  (a, b) = (network.add_node(), network.add_node())
  (out, back) = (network.add_edge(a, b, 1), network.add_edge(b, a, 1))
  rules = [network.ban([out, back]), network.penalize([back], 2), network.penalize([out], 0)]
  expect rules.map(rule => Int(rule)) == [0, 1, 2]
  expect network.rules_starting_with(out) == [rules[0], rules[2]]
  expect network.rules[rules[1]] == Rule { edges: [back], effect: :penalty(2) }
}

test "a rule that no route could trigger is refused, and so is a negative penalty" {
  var network = Network.new()
  (a, b) = (network.add_node(), network.add_node())
  (out, back) = (network.add_edge(a, b, 1), network.add_edge(b, a, 1))
  expect network.ban([]) fails :empty_sequence
  expect network.ban([out, EdgeId(2)]) fails :unknown_edge(edge) and Int(edge) == 2
  expect network.ban([out, back, back]) fails :edges_not_joined(back, back)
  expect network.penalize([out, out], 1) fails :edges_not_joined(out, out)
  expect network.penalize([out], -1) fails :negative_cost(-1)
  expect network.rules.is_empty()
}

test "a node may be in several zones, and a zone with an unknown node is refused whole" {
  var network = Network.new()
  (a, b) = (network.add_node(), network.add_node())
  expect network.add_zone([a, NodeId(2)]) fails :unknown_node(node) and Int(node) == 2
  (outer, inner) = (network.add_zone([a, b, a]), network.add_zone([b]))
  expect network.nodes[a].zones == [outer] and network.nodes[b].zones == [outer, inner]
}

test "a broken sequence is refused with the two edges at its first break, in their order" {
  var network = network_of(5, [(0, 1, 1), (1, 2, 1), (2, 3, 1), (3, 4, 1)])
  broken = edge_ids([0, 1, 3, 2])
  (before_gap, after_gap) = (EdgeId(1), EdgeId(3))
  expect network.ban(broken) fails :edges_not_joined(before_gap, after_gap)
  expect network.penalize(broken, 1) fails :edges_not_joined(before_gap, after_gap)
}

fn message(error: InputError) -> Text { "{error}" }

test message {
  :unknown_node(NodeId(7))                => "the network has no node 7"
  :unknown_edge(EdgeId(8))                => "the network has no edge 8"
  :negative_cost(-9)                      => "the cost -9 is negative"
  :empty_sequence                         => "a sequence needs at least one edge"
  :edges_not_joined(EdgeId(1), EdgeId(3)) => "edge 3 doesn't start where edge 1 ends"
}
