import ./helpers { edge_ids, network_of, node_ids }

fn drive(network: Network, start: Int, edges: [Int]) -> Route {
  assess(network, NodeId(start), edge_ids(edges))
}

fn violation_of(network: Network, start: Int, edges: [Int]) -> Violation? {
  _ = drive(network, start, edges) catch Violation(violation) { return violation }
  none
}

// Edge n starts at node n.
fn triangle() -> Network { network_of(3, [(0, 1, 1), (1, 2, 2), (2, 0, 4)]) }

test "a route lists its nodes, and pays for an edge each time that it's used" {
  route = drive(triangle(), 0, [0, 1, 2, 0])
  expect route.edges == edge_ids([0, 1, 2, 0])
  expect route.nodes == node_ids([0, 1, 2, 0, 1])
  expect route.cost == 8
}

test "a route with no edges stays at its start for free" {
  route = drive(triangle(), 2, [])
  expect route.nodes == node_ids([2]) and route.cost == 0
}

test "edges that don't exist or don't join aren't a route" {
  expect drive(triangle(), 3, []) fails :unknown_start
  expect drive(triangle(), 0, [0, 3]) fails :unknown_edge(1)
  expect drive(triangle(), 1, [0]) fails :gap(0)
  expect drive(triangle(), 0, [0, 2]) fails :gap(1)
}

test "a cost may reach the largest Int, and is refused above it" {
  network = network_of(1, [(0, 0, Int.max_value() - 1), (0, 0, 1)])
  expect drive(network, 0, [0, 1]).cost == Int.max_value()
  expect drive(network, 0, [0, 1, 1]) fails CostOverflow {}
}

test "a ban needs all of its edges, one straight after another" {
  var network = network_of(1, [(0, 0, 1), (0, 0, 1), (0, 0, 1)])
  ban = network.ban(edge_ids([0, 0, 1]))
  expect drive(network, 0, [0, 1, 0, 0]).cost == 4
  expect drive(network, 0, [0, 0, 2, 1]).cost == 4
  expect violation_of(network, 0, [0, 0, 0, 1]) == :banned(ban, 1)
}

test "overlapping, nested and repeated penalties are each itemized" {
  var network = triangle()
  lap = network.penalize(edge_ids([0, 1, 2, 0]), 100)
  turn = network.penalize(edge_ids([0, 1]), 10)
  same_turn = network.penalize(edge_ids([0, 1]), 0)
  route = drive(network, 0, [0, 1, 2, 0, 1, 2, 0])
  expect route.penalties.map(penalty => (penalty.step, penalty.rule, penalty.cost)) == [
    (0, lap, 100),
    (0, turn, 10),
    (0, same_turn, 0),
    (3, lap, 100),
    (3, turn, 10),
    (3, same_turn, 0),
  ]
  expect route.cost == 15 + 220
}

test "penalties count toward an overflow" {
  var network = triangle()
  network.penalize(edge_ids([0]), Int.max_value())
  expect drive(network, 0, [0]) fails CostOverflow {}
}

test "a route may start in a zone, finish in it or both, but not pass through" {
  var network = triangle()
  zone = network.add_zone(node_ids([1]))
  expect violation_of(network, 1, [1, 2]) is none
  expect violation_of(network, 2, [2, 0]) is none
  expect violation_of(network, 1, [1, 2, 0]) is none
  expect violation_of(network, 0, [0, 1]) == :through_zone(zone, 1)
}

test "starting and finishing in a zone doesn't allow passing through it in between" {
  var network = triangle()
  zone = network.add_zone(node_ids([0, 1]))
  expect violation_of(network, 0, [0, 1, 2, 0, 1, 2]) == :through_zone(zone, 4)
}

test "the ban that's named is the earliest to occur, and not another rule that begins alike" {
  var network = triangle()
  network.ban(edge_ids([2]))
  network.penalize(edge_ids([1]), 5)
  network.ban(edge_ids([1, 2, 0]))
  ban = network.ban(edge_ids([1, 2]))
  expect violation_of(network, 0, [0, 1, 2]) == :banned(ban, 1)
}

test "the zone that's named is the one that was left, and not another that was entered" {
  var network = triangle()
  network.add_zone(node_ids([1, 2]))
  inner = network.add_zone(node_ids([1]))
  network.add_zone(node_ids([1, 2]))
  expect violation_of(network, 0, [0, 1, 2]) == :through_zone(inner, 1)
}

test "of several kinds of violation, a gap is named first, then a zone, and then a ban" {
  var network = triangle()
  network.ban(edge_ids([0]))
  zone = network.add_zone(node_ids([1]))
  expect violation_of(network, 0, [0, 1]) == :through_zone(zone, 1)
  expect violation_of(network, 0, [0, 1, 0]) == :gap(2)
}

fn message(violation: Violation) -> Text { "{violation}" }

test message {
  :unknown_start              => "the route starts at a node that isn't in the network"
  :unknown_edge(4)            => "the edge at step 4 isn't in the network"
  :gap(5)                     => "the edge at step 5 doesn't start at the node that the route has reached"
  :banned(RuleId(2), 6)       => "rule 2 bans the sequence that begins at step 6"
  :through_zone(ZoneId(3), 7) => "the route enters zone 3, and leaves it at step 7"
  :misplaced_stop(8)          => "the position of stop 8 is outside the route, or less than the one before"
}

test "an overflow's message gives the largest cost" {
  expect "{CostOverflow {}}" == "the route costs more than 9223372036854775807"
}
