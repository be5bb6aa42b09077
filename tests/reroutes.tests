// Examples of rerouting a trip that's under way.

import turnwise {
  CostOverflow, InputError, Network, NodeId, Penalty, Route, Router, RuleId, Violation,
}
import ../core/helpers { edge_ids, network_of, node_ids }

// The main road is 0, 1, 2 and 5. A side road through 3 and 4 joins it at 1 and at 2.
fn side_road() -> Network {
  var network = network_of(6, [
    (0, 1, 4),
    (1, 2, 4),
    (0, 3, 3),
    (3, 4, 3),
    (4, 2, 5),
    (4, 1, 2),
    (2, 5, 2),
    (2, 0, 1),
  ])
  network.penalize(edge_ids([2, 3]), 2)
  network.penalize(edge_ids([4, 6]), 1)
  network
}

fn reroute(network: Network, driven: [Int], finish: Int) -> Route? {
  Router.new(network).reroute(NodeId(0), edge_ids(driven), NodeId(finish))
}

fn expect_route(route: Route?, edges: [Int], cost: Int) {
  expect route?.edges == edge_ids(edges)
  expect route?.cost == cost
}

test "with nothing driven, the route is the cheapest one" {
  route = reroute(side_road(), [], 2)
  expect_route(route, [0, 1], 8)
  expect route?.penalties == []
  expect route == Router.new(side_road()).cheapest(NodeId(0), NodeId(2))
}

test "a wrong turn stays in the route, and on the bill" {
  route = reroute(side_road(), [2, 3], 2)
  expect_route(route, [2, 3, 4], 13)
  expect route?.nodes == node_ids([0, 3, 4, 2])
  expect route?.penalties == [Penalty { rule: RuleId(0), step: 0, cost: 2 }]
}

test "steps count from the trip's start, and a tie goes to the fewest edges" {
  route = reroute(side_road(), [2, 3], 5)
  expect_route(route, [2, 3, 4, 6], 16)
  expect route?.penalties == [
    Penalty { rule: RuleId(0), step: 0, cost: 2 },
    Penalty { rule: RuleId(1), step: 2, cost: 1 },
  ]
  expect Router.new(side_road()).assess(NodeId(0), edge_ids([2, 3, 5, 1, 6])).cost == 16
}

test "nothing is added at the finish, but having passed it isn't arriving" {
  expect_route(reroute(side_road(), [0, 1], 2), [0, 1], 8)
  expect_route(reroute(side_road(), [0, 1], 1), [0, 1, 7, 0], 13)
}

test "with no way on, there's no route" { expect reroute(side_road(), [0, 1, 6], 2) is none }

test "a driven edge that's unknown, or doesn't join, is reported with its step" {
  expect reroute(side_road(), [0, 3], 2) fails Violation(:gap(1))
  expect reroute(side_road(), [0, 9], 2) fails Violation(:unknown_edge(1))
  expect reroute(side_road(), [1], 2) fails Violation(:gap(0))
  expect reroute(side_road(), [0, 1, 6, 7], 2) fails Violation(:gap(3))
}

test "an unknown start or finish is named before anything else, the start first" {
  expect reroute(side_road(), [0, 3], 9) fails InputError(:unknown_node(node)) and Int(node) == 9
  expect Router.new(side_road())
      .reroute(NodeId(8), edge_ids([9]), NodeId(each(2, 9))) fails InputError(:unknown_node(node))
    and Int(node) == 8
}

test "it's the whole trip's cost that overflows, and only if there's a way on" {
  network = network_of(3, [(0, 1, Int.max_value()), (1, 2, 1)])
  expect reroute(network, [0], 2) fails CostOverflow {}
  expect_route(reroute(network, [0], 1), [0], Int.max_value())
  expect reroute(network, [0, 1], 2) fails CostOverflow {}
  expect reroute(network, [0, 1], 0) is none
}

test "a ban that the driven edges have begun isn't completed" {
  var network = side_road()
  network.ban(edge_ids([2, 3, 4]))
  expect_route(reroute(network, each([2], [2, 3]), 2), [2, 3, 5, 1], 14)
}

test "a penalty that the driven edges have begun is paid, or avoided if that's cheaper" {
  var network = side_road()
  rule = network.penalize(edge_ids([3, 4]), 1)
  paid = reroute(network, [2, 3], 2)
  expect_route(paid, [2, 3, 4], 14)
  expect paid?.penalties.last() == Penalty { rule, step: 1, cost: 1 }

  network.penalize(edge_ids([3, 4]), 1)
  expect_route(reroute(network, [2, 3], 2), [2, 3, 5, 1], 14)
}

test "a vehicle that has entered a zone may finish there, but isn't led through it" {
  var network = side_road()
  network.add_zone(node_ids([3, 4]))
  expect_route(reroute(network, [2], 4), [2, 3], 8)
  expect reroute(network, [2], 2) is none
}

test "a vehicle may leave the zone that it started in, but not once it has come back" {
  var network = side_road()
  network.add_zone(node_ids([0, 3, 2]))
  expect_route(reroute(network, [2], 2), [2, 3, 4], 13)
  expect_route(reroute(network, [0, 1], 3), [0, 1, 7, 2], 12)
  expect reroute(network, [0, 1, 7], 2) is none
}

test "driven edges that break a ban or pass through a zone are reported, even at the finish" {
  var network = side_road()
  finish = each(2, 5)
  rule = network.ban(edge_ids([3, 4]))
  expect reroute(network, [2, 3, 4], finish) fails Violation(:banned(named, 1)) and named == rule

  zone = network.add_zone(node_ids([1]))
  expect reroute(network, [0, 1], finish) fails Violation(:through_zone(named, 1)) and named == zone
}
