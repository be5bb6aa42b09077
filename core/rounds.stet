// Says whether a route with stops on it is legal, and what each of its legs costs.

part of routes

// A legal route through some stops. They cut it into legs, so n stops make n + 1 legs.
pub type Round {
  pub readonly route: Route,
  pub readonly positions: List<Int>,   // How many edges have been driven when each stop is served.
  pub readonly leg_costs: List<Cost>,  // A penalty counts in the leg that has its last edge.
}

Round is Equal

// Checks the round that follows `edges` from `start` and stops at `positions`, and prices it.
pub fn assess_round(network: Network, start: NodeId, edges: [EdgeId], positions: [Int]) -> Round
    fails Violation | CostOverflow {
  claim if is_legal_round(network, start, edges, positions) {
    if cost_of(network, edges) <= Int.max_value() {
      succeeds and result.route.cost == cost_of(network, edges)
    } else {
      fails CostOverflow
    }
  } else {
    fails Violation
  }

  claim if succeeds {
    result.route.edges == edges
      and result.positions == positions
      and is_accurate_round(network, start, result)
  }

  claim if fails Violation(violation) {
    round_violates(network, start, edges, positions, violation)
  }

  nodes = follow(network, start, edges)
  check_positions(positions, edges.size)
  check_legs(network, nodes, positions)
  route = price(network, edges, nodes)
  leg_costs = price_legs(network, route, positions)
  Round { route, positions, leg_costs }
}

fn check_positions(positions: [Int], edge_count: Size) fails Violation {
  claim succeeds == are_placed(positions, edge_count)
  claim if fails violation {
    violation is :misplaced_stop(stop) and is_first_misplaced(positions, edge_count, stop)
  }

  for stop, position in positions {
    if not leg_start(positions, stop) <= position <= edge_count { fail :misplaced_stop(stop) }
  }
}

fn check_legs(network: Network, nodes: [NodeId], positions: [Int]) fails Violation {
  proved require nodes.size > 0 and are_placed(positions, nodes.size - 1)
  proved require every node in nodes { network.has_node(node) }

  claim succeeds == legs_respect_zones(network, nodes, positions)
  claim if fails violation {
    violation is :through_zone(zone, step)
      and a_leg_leaves_again_at(network, zone, nodes, positions, step)
  }

  for leg in 0..positions.size + 1 {
    (from, to) = (leg_start(positions, leg), leg_end(positions, leg, nodes.size - 1))
    prove nodes[from..to + 1] == leg_nodes(nodes, positions, leg)
    check_zones(network, nodes[from..to + 1], from)
  }
}

pub fn leg_start(positions: [Int], leg: Size) -> Int {
  require leg <= positions.size

  if leg == 0 { 0 } else { positions[leg - 1] }
}

pub fn leg_end(positions: [Int], leg: Size, edge_count: Size) -> Int {
  require leg <= positions.size

  positions.get(leg) else edge_count
}

fn price_legs(network: Network, route: Route, positions: [Int]) -> List<Cost> {
  proved require is_priced(network, route) and are_placed(positions, route.edges.size)
  claim are_leg_costs(network, route.edges, positions, result) and result.sum() == route.cost

  totals = running_totals(network, route)
  var costs = List<Cost>()
  for leg in 0..positions.size + 1 {
    invariant costs.size == leg
      and costs.sum() == totals[boundary(positions, route.edges.size, leg)]
    invariant every done, cost in costs {
      cost
        == totals[boundary(positions, route.edges.size, done + 1)]
          - totals[boundary(positions, route.edges.size, done)]
    }

    (from, to) = (leg_start(positions, leg), leg_end(positions, leg, route.edges.size))
    costs.push(totals[to] - totals[from])
  }

  costs
}

// Returns what the route has cost after each number of edges, from 0 up.
fn running_totals(network: Network, route: Route) -> List<Cost> {
  proved require is_priced(network, route)
  claim result.size == route.edges.size + 1
  claim every end, total in result { total == cost_of(network, route.edges[..end]) }

  var charges = List.filled(route.edges.size, i128(0))
  for done, penalty in route.penalties {
    invariant every step, charge in charges {
      charge == paid_at(network, route.penalties[..done], step)
        and 0 <= charge <= done * Int.max_value()
    }

    charges[penalty.step + penalty.rule.edges.size - 1] += penalty.cost
  }

  var totals: List<Cost> = [0]
  for step, edge in route.edges {
    invariant totals.size == step + 1

    // Each total is the cost of a beginning of the route, so it fits in an Int as the whole does.
    invariant every end, total in totals { total == cost_of(network, route.edges[..end]) }

    proof one_step_adds_up(network, route.edges, route.penalties, step)
    totals.push(Int(charges[step] + edge.cost + totals[step]))
  }

  totals
}

// The claims about rounds are written in these terms.

// Some edges, and the positions along them at which stops are served.
pub spec data Plan { edges: List<EdgeId>, positions: List<Int> }

pub spec fn plan_of(round: Round) -> Plan {
  Plan { edges: round.route.edges, positions: round.positions }
}

// The plan is a legal round that serves just these stops, in order, and ends at the finish.
pub spec fn is_legal_through(
  network: Network,
  start: NodeId,
  stops: [NodeId],
  finish: NodeId,
  plan: Plan,
) -> Bool {
  is_legal_round(network, start, plan.edges, plan.positions)
    and serves(nodes_along(network, start, plan.edges), stops, plan.positions)
    and end_of(network, start, plan.edges) == finish
}

// Some legal round covers the legs from 0 to `leg`.
pub spec fn can_drive_legs_to(
  network: Network,
  start: NodeId,
  stops: [NodeId],
  finish: NodeId,
  leg: Int,
) -> Bool {
  any plan: Plan {
    plan.positions.size == leg and covers_first_legs(network, start, stops, finish, plan)
  }
}

// The plan is a legal round for this trip's legs from 0 to its own last.
pub spec fn covers_first_legs(
  network: Network,
  start: NodeId,
  stops: [NodeId],
  finish: NodeId,
  plan: Plan,
) -> Bool {
  leg = plan.positions.size
  leg <= stops.size
    and is_legal_through(network, start, stops[..leg], stops.get(leg) else finish, plan)
}

pub spec fn serves(nodes: [NodeId], stops: [NodeId], positions: [Int]) -> Bool {
  positions.size == stops.size
    and every stop, position in positions { nodes.get(position) == stops[stop] }
}

pub spec fn are_no_later(positions: [Int], others: [Int]) -> Bool {
  positions.size == others.size and every stop, position in positions { position <= others[stop] }
}

// Bans apply to the whole route, and zones to each leg by itself.
pub spec fn is_legal_round(
  network: Network,
  start: NodeId,
  edges: [EdgeId],
  positions: [Int],
) -> Bool {
  is_walk(network, start, edges)
    and avoids_bans(network, edges)
    and are_placed(positions, edges.size)
    and legs_respect_zones(network, nodes_along(network, start, edges), positions)
}

// Each position is in the route, and is no less than any before it.
pub spec fn are_placed(positions: [Int], edge_count: Int) -> Bool {
  every stop, position in positions {
    0 <= position <= edge_count and every earlier in 0..stop { positions[earlier] <= position }
  }
}

pub spec fn legs_respect_zones(network: Network, nodes: [NodeId], positions: [Int]) -> Bool {
  every leg in 0..=positions.size { respects_zones(network, leg_nodes(nodes, positions, leg)) }
}

// The nodes of one leg, including both of its ends.
pub spec fn leg_nodes(nodes: [NodeId], positions: [Int], leg: Int) -> [NodeId] {
  (from, to) =
    (boundary(positions, nodes.size - 1, leg), boundary(positions, nodes.size - 1, leg + 1))
  if 0 <= from <= to < nodes.size { nodes[from..to + 1] } else { [] }
}

// How many edges the first `leg_count` legs have in all.
pub spec fn boundary(positions: [Int], edge_count: Int, leg_count: Int) -> Int {
  if leg_count <= 0 {
    0
  } else if leg_count > positions.size {
    edge_count
  } else {
    positions[leg_count - 1]
  }
}

// Whenever the route is outside a zone, later inside it and later still outside it again, it serves
// a stop in between. So each stay in a zone has the start, a stop or the finish in it.
pub spec fn stays_only_to_stop(network: Network, nodes: [NodeId], positions: [Int]) -> Bool {
  every zone: ZoneId {
    every to in 0..nodes.size {
      every from in 0..to {
        if dips_into(network, zone, nodes, from, to) {
          any position in positions { from < position < to }
        }
      }
    }
  }
}

spec fn dips_into(network: Network, zone: ZoneId, nodes: [NodeId], from: Int, to: Int) -> Bool {
  0 <= from < to < nodes.size
    and not is_in(network, zone, nodes[from])
    and not is_in(network, zone, nodes[to])
    and any at in from..to { is_in(network, zone, nodes[at]) }
}

// The round's route is accurate, and so are the costs of its legs, which add up to the route's.
pub spec fn is_accurate_round(network: Network, start: NodeId, round: Round) -> Bool {
  is_accurate(network, start, round.route)
    and are_leg_costs(network, round.route.edges, round.positions, round.leg_costs)
    and round.leg_costs.sum() == round.route.cost
}

// Each leg costs what it adds to the route before it.
spec fn are_leg_costs(network: Network, edges: [EdgeId], positions: [Int], costs: [Cost]) -> Bool {
  costs.size == positions.size + 1 and every leg, cost in costs {
    (from, to) = (boundary(positions, edges.size, leg), boundary(positions, edges.size, leg + 1))
    0 <= from <= to <= edges.size
      and cost == cost_of(network, edges[..to]) - cost_of(network, edges[..from])
  }
}

// What the violation says is true of this round.
pub spec fn round_violates(
  network: Network,
  start: NodeId,
  edges: [EdgeId],
  positions: [Int],
  violation: Violation,
) -> Bool {
  match violation {
    :misplaced_stop(stop) => is_first_misplaced(positions, edges.size, stop)
    :through_zone(zone, step) =>
      a_leg_leaves_again_at(network, zone, nodes_along(network, start, edges), positions, step)
    :unknown_start | :unknown_edge(_) | :gap(_) | :banned(_, _) =>
      violates(network, start, edges, violation)
  }
}

spec fn is_first_misplaced(positions: [Int], edge_count: Int, stop: Int) -> Bool {
  0 <= stop < positions.size
    and are_placed(positions[..stop], edge_count)
    and not are_placed(positions[..stop + 1], edge_count)
}

// The step is counted in the whole route.
spec fn a_leg_leaves_again_at(
  network: Network,
  zone: ZoneId,
  nodes: [NodeId],
  positions: [Int],
  step: Int,
) -> Bool {
  any leg in 0..=positions.size {
    from = boundary(positions, nodes.size - 1, leg)
    leaves_again_at(network, zone, leg_nodes(nodes, positions, leg), step - from)
  }
}
