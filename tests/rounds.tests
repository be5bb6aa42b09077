// Examples of rounds.

import turnwise { CostOverflow, Network, NodeId, Penalty, Round, Router, RuleId }
import ../core/helpers { edge_ids, network_of, node_ids }

// The turn from node 0 to node 3 is banned, so a route has to turn around at node 2, for 3 extra.
fn network_a() -> Network {
  var network = network_of(4, [(0, 1, 10), (1, 3, 10), (1, 2, 5), (2, 1, 5)])
  network.ban(edge_ids([0, 1]))
  network.penalize(edge_ids([2, 3]), 3)
  network
}

// All of the cheap edges meet at node 1, which is a zone.
fn network_b() -> Network {
  var network = network_of(4, [(0, 1, 1), (1, 2, 1), (0, 2, 10), (2, 1, 1), (1, 3, 1), (2, 3, 10)])
  network.add_zone(node_ids([1]))
  network
}

fn drive(network: Network, edges: [Int], positions: [Int]) -> Round {
  Router.new(network).assess_round(NodeId(0), edge_ids(edges), positions)
}

test "a round of one's own is priced leg by leg" {
  round = drive(network_b(), [0, 1, 3, 4], [1, 3])
  expect round.route.cost == 4 and round.route.nodes == node_ids([0, 1, 2, 1, 3])
  expect round.positions == [1, 3] and round.leg_costs == [1, 2, 1]
  expect drive(network_b(), [], [0, 0]).leg_costs == [0, 0, 0]
}

test "a penalty is charged to the leg with its last edge, and its step counts in the whole route" {
  round = drive(network_a(), [0, 2, 3, 1], [1, 2, 2, 3, 4])
  expect round.leg_costs == [10, 5, 0, 8, 10, 0]
  expect round.route.penalties == [Penalty { rule: RuleId(1), step: 1, cost: 3 }]
}

test "a stay in a zone needs a stop of its own" {
  expect drive(network_b(), [0, 1, 3, 4], [1]) fails :through_zone(zone, 3) and Int(zone) == 0
  expect drive(network_b(), [0, 1, 3, 4], [3]) fails :through_zone(_, 1)
}

test "the first position that's outside the route, or less than the one before, is named" {
  expect drive(network_b(), [0, 1, 3, 4], [3, 1]) fails :misplaced_stop(1)
  expect drive(network_b(), [0, 1, 3, 4], [1, 5]) fails :misplaced_stop(1)
  expect drive(network_b(), [0, 1, 3, 4], [5, 1]) fails :misplaced_stop(0)
  outside = each(-1, Int.min_value(), Int.max_value())
  expect drive(network_b(), [0, 1, 3, 4], [outside]) fails :misplaced_stop(0)
}

test "an unknown edge or a gap is named first, then a position, then a zone, and then a ban" {
  var network = network_b()
  network.ban(edge_ids([0, 1]))
  expect drive(network, [0, 1, 3, 4, 9], [-1]) fails :unknown_edge(4)
  expect drive(network, [0, 1, 3, 4, 0], [-1]) fails :gap(4)
  expect drive(network, [0, 1, 3, 4], [4, 1]) fails :misplaced_stop(1)
  expect drive(network, [0, 1, 3, 4], [1]) fails :through_zone(_, 3)
  expect drive(network, [0, 1, 3, 4], [1, 3]) fails :banned(_, 0)
}

test "a round of one's own can overflow, though each leg fits" {
  network = network_of(3, [(0, 1, Int.max_value()), (1, 2, 1), (1, 2, 0)])
  expect drive(network, [0, 1], [1]) fails CostOverflow {}
  expect drive(network, [0, 2], [1]).leg_costs == [Int.max_value(), 0]
}
