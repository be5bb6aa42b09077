// Examples of rounds.

import turnwise { CostOverflow, Network, NoRound, NodeId, Penalty, Round, Router, RuleId }
import ../core/helpers { edge_ids, network_of, node_ids }

// The turn from node 0 to node 3 is banned, so a route has to turn around at node 2, for 3 extra.
fn banned_turn() -> Network {
  var network = network_of(4, [(0, 1, 10), (1, 3, 10), (1, 2, 5), (2, 1, 5)])
  network.ban(edge_ids([0, 1]))
  network.penalize(edge_ids([2, 3]), 3)
  network
}

// All of the cheap edges meet at node 1, which is a zone.
fn zone_at_the_hub() -> Network {
  var network = network_of(4, [(0, 1, 1), (1, 2, 1), (0, 2, 10), (2, 1, 1), (1, 3, 1), (2, 3, 10)])
  network.add_zone(node_ids([1]))
  network
}

fn plan(network: Network, stops: [Int], finish: Int) -> Round {
  Router.new(network).cheapest_round(NodeId(0), node_ids(stops), NodeId(finish))
}

fn expect_round(round: Round, edges: [Int], positions: [Int], leg_costs: [Int]) {
  expect round.route.edges == edge_ids(edges)
  expect round.positions == positions
  expect round.leg_costs.map(cost => Int(cost)) == leg_costs
  expect round.route.cost == leg_costs.sum()
}

test "a ban applies across a stop, which is served on the first pass" {
  round = plan(banned_turn(), [1], 3)
  expect_round(round, [0, 2, 3, 1], [1], [10, 23])
  expect round.route.nodes == node_ids([0, 1, 2, 1, 3])
  expect round.route.penalties == [Penalty { rule: RuleId(1), step: 1, cost: 3 }]
}

test "a penalty applies across a stop, and legs may be empty" {
  expect_round(plan(banned_turn(), [2, 1], 3), [0, 2, 3, 1], [2, 3], [15, 8, 10])
  expect_round(plan(banned_turn(), [0, 2, 2], 3), [0, 2, 3, 1], [0, 2, 2], [0, 15, 0, 18])
  expect_round(plan(banned_turn(), [0], 0), [], [0], [0, 0])
}

test "a round may pass its finish on the way to a stop" {
  expect_round(plan(banned_turn(), [2], 1), [0, 2, 3], [2], [15, 8])
}

test "a ban doesn't wrap from the finish to the start of a round back to the depot" {
  var network = network_of(3, [(0, 1, 1), (1, 2, 2), (2, 0, 4)])
  network.ban(edge_ids([2, 0]))
  expect_round(plan(network, [1], 0), [0, 1, 2], [1], [1, 6])
  expect plan(network, [1, 0, 1], 0) fails NoRound { leg: 2 }
}

test "a stop opens its zone" {
  expect_round(plan(zone_at_the_hub(), [], 2), [2], [], [10])
  expect_round(plan(zone_at_the_hub(), [1], 2), [0, 1], [1], [1, 1])
}

test "a stop opens its zone only for the stay in which it's served" {
  expect_round(plan(zone_at_the_hub(), [2, 1], 3), [2, 3, 4], [1, 2], [10, 1, 1])
  expect_round(plan(zone_at_the_hub(), [1, 2], 3), [0, 1, 5], [1, 2], [1, 1, 10])
  expect_round(plan(zone_at_the_hub(), [1, 2, 1], 3), [0, 1, 3, 4], [1, 2, 3], [1, 1, 1, 1])
}

test "a stop doesn't open a zone inside its own" {
  var network = network_of(4, [(0, 1, 1), (1, 2, 1), (2, 3, 1), (1, 3, 9)])
  network.add_zone(node_ids([1, 2]))
  network.add_zone(node_ids([2]))
  expect_round(plan(network, [1], 3), [0, 3], [1], [1, 9])
  expect_round(plan(network, [2], 3), [0, 1, 2], [2], [2, 1])
  expect plan(network, [], 3) fails NoRound { leg: 0 }
}

test "a stop is served on the second pass if that stay needs it" {
  var network = banned_turn()
  network.add_zone(node_ids([0, 1]))
  expect_round(plan(network, [1], 3), [0, 2, 3, 1], [3], [23, 10])
  expect plan(network, [], 3) fails NoRound { leg: 0 }
}

test "a dearer first leg is taken if that makes the round cheaper" {
  var network = network_of(3, [(0, 1, 1), (0, 1, 5), (1, 2, 1)])
  network.penalize(edge_ids([0, 2]), 5)
  expect_round(plan(network, [1], 2), [1, 2], [1], [5, 1])
}

test "the first leg that can't be driven is named, even if it could be by itself" {
  var network = banned_turn()
  network.ban(edge_ids([2, 3]))
  expect plan(network, [1], 3) fails NoRound { leg: 1 }
  expect Router.new(network).cheapest(NodeId(0), NodeId(1)) is not none
  expect Router.new(network).cheapest(NodeId(1), NodeId(3)) is not none
  expect "{NoRound { leg: 1 }}" == "there's no legal round, since leg 1 can't be driven"
}

test "the first unknown node is named, before any search" {
  var network = banned_turn()
  network.ban(edge_ids([2, 3]))
  expect plan(network, [1, 3, 9], 3) fails :unknown_node(node) and Int(node) == 9
  expect plan(network, [9, 8], 7) fails :unknown_node(node) and Int(node) == 9
  expect plan(network, [1], 4) fails :unknown_node(node) and Int(node) == 4
  expect plan(Network.new(), [1], 2) fails :unknown_node(node) and Int(node) == 0
}

test "a round can overflow though each leg fits, but having no round comes first" {
  network = network_of(4, [(0, 1, Int.max_value()), (1, 2, 1)])
  expect plan(network, [1], 2) fails CostOverflow {}
  expect plan(network, [1, 2], 3) fails NoRound { leg: 2 }
}

fn drive(network: Network, edges: [Int], positions: [Int]) -> Round {
  Router.new(network).assess_round(NodeId(0), edge_ids(edges), positions)
}

test "a round of one's own is priced leg by leg" {
  round = drive(zone_at_the_hub(), [0, 1, 3, 4], [1, 3])
  expect round.route.cost == 4 and round.route.nodes == node_ids([0, 1, 2, 1, 3])
  expect round.positions == [1, 3] and round.leg_costs == [1, 2, 1]
  expect drive(zone_at_the_hub(), [], [0, 0]).leg_costs == [0, 0, 0]
}

test "a penalty is charged to the leg with its last edge, and its step counts in the whole route" {
  round = drive(banned_turn(), [0, 2, 3, 1], [1, 2, 2, 3, 4])
  expect round.leg_costs == [10, 5, 0, 8, 10, 0]
  expect round.route.penalties == [Penalty { rule: RuleId(1), step: 1, cost: 3 }]
}

test "a penalty that overlaps itself across stops is charged each time" {
  var network = network_of(1, [(0, 0, 1)])
  network.penalize(edge_ids([0, 0]), 5)
  round = drive(network, [0, 0, 0], [1, 2])
  expect round.route.cost == 13 and round.leg_costs == [1, 6, 6]
  expect round.route.penalties.map(penalty => Int(penalty.step)) == [0, 1]
}

test "a stay in a zone needs a stop of its own" {
  expect drive(zone_at_the_hub(), [0, 1, 3, 4], [1]) fails :through_zone(zone, 3) and Int(zone) == 0
  expect drive(zone_at_the_hub(), [0, 1, 3, 4], [3]) fails :through_zone(_, 1)
}

test "the first position that's outside the route, or less than the one before, is named" {
  expect drive(zone_at_the_hub(), [0, 1, 3, 4], [3, 1]) fails :misplaced_stop(1)
  expect drive(zone_at_the_hub(), [0, 1, 3, 4], [1, 5]) fails :misplaced_stop(1)
  expect drive(zone_at_the_hub(), [0, 1, 3, 4], [5, 1]) fails :misplaced_stop(0)
  outside = each(-1, Int.min_value(), Int.max_value())
  expect drive(zone_at_the_hub(), [0, 1, 3, 4], [outside]) fails :misplaced_stop(0)
}

test "an unknown edge or a gap is named first, then a position, then a zone, and then a ban" {
  var network = zone_at_the_hub()
  network.ban(edge_ids([0, 1]))
  expect drive(network, [0, 1, 3, 4, 9], [-1]) fails :unknown_edge(4)
  expect drive(network, [0, 1, 3, 4, 0], [-1]) fails :gap(4)
  expect drive(network, [0, 1, 3, 4], [4, 1]) fails :misplaced_stop(1)
  expect drive(network, [0, 1, 3, 4], [1]) fails :through_zone(_, 3)
  expect drive(network, [0, 1, 3, 4], [1, 3]) fails :banned(_, 0)
}

test "a round of one's own can overflow, though each leg fits" {
  network = network_of(3, [(0, 1, Int.max_value()), (1, 2, 1), (1, 2, 0)])
  expect drive(network, [0, 1], [1]) fails CostOverflow {}
  expect drive(network, [0, 2], [1]).leg_costs == [Int.max_value(), 0]
}
