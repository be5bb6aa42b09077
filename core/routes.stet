// Says whether a route is legal, and what it costs. Only this module can make a Route.

part rounds, proofs/plans, proofs/routes

import ./networks { Cost, EdgeId, Network, NodeId, Rule, RuleId, ZoneId }
import ./zone_lists { difference }

// A legal route and its cost.
pub type Route {
  pub readonly edges: List<EdgeId>,
  pub readonly nodes: List<NodeId>,       // The start, and then the end of each edge.
  pub readonly penalties: List<Penalty>,  // In order of step, and then of rule.
  pub readonly cost: Cost,                // The sum of the edges and the penalties.
}

Route is Equal

// One charge. The rule's sequence begins at `route.edges[step]`.
pub data Penalty { rule: RuleId, step: Size, cost: Cost }

// Why some edges aren't a legal route. A `step` is a position among those edges, from 0. Only
// a round can have a misplaced stop, and its stops count from 0 too.
pub type Violation =
  | unknown_start
  | unknown_edge(step: Size)
  | gap(step: Size)
  | banned(rule: RuleId, step: Size)
  | through_zone(zone: ZoneId, step: Size)
  | misplaced_stop(stop: Size)

Violation is Shown {
  fn text(self) -> Text {
    match self {
      :unknown_start => "the route starts at a node that isn't in the network"
      :unknown_edge(step) => "the edge at step {step} isn't in the network"
      :gap(step) => "the edge at step {step} doesn't start at the node that the route has reached"
      :banned(rule, step) => "rule {Int(rule)} bans the sequence that begins at step {step}"
      :through_zone(zone, step) => "the route enters zone {Int(zone)}, and leaves it at step {step}"
      :misplaced_stop(stop) =>
        "the position of stop {stop} is outside the route, or less than the one before"
    }
  }
}

// The route is legal, but its cost doesn't fit in an Int.
pub data CostOverflow {}

CostOverflow is Shown {
  fn text(self) -> Text { "the route costs more than {Int.max_value()}" }
}

// Checks the route that follows `edges` from `start`, and prices it.
pub fn assess(network: Network, start: NodeId, edges: [EdgeId]) -> Route
    fails Violation | CostOverflow {
  claim if is_legal(network, start, edges) {
    if cost_of(network, edges) <= Int.max_value() {
      succeeds and result.cost == cost_of(network, edges)
    } else {
      fails CostOverflow
    }
  } else {
    fails Violation
  }

  claim if succeeds {
    result.edges == edges and is_accurate(network, start, result)
  }

  claim if fails Violation(violation) { violates(network, start, edges, violation) }

  nodes = follow(network, start, edges)
  check_zones(network, nodes, 0)
  price(network, edges, nodes)
}

// Fails as `assess` does if the route isn't legal, whatever it costs.
pub fn check(network: Network, start: NodeId, edges: [EdgeId]) fails Violation {
  claim succeeds == is_legal(network, start, edges)
  claim if fails violation { violates(network, start, edges, violation) }

  _ = assess(network, start, edges) catch CostOverflow(_) {}
}

// Makes the route for a walk whose zones have been checked, unless it contains a ban.
fn price(network: Network, edges: [EdgeId], take nodes: List<NodeId>) -> Route
    fails Violation | CostOverflow {
  proved require every edge in edges { network.has_edge(edge) }

  penalties = apply_rules(network, edges)
  proof itemized_cost_is_right(network, edges, penalties)
  cost = total_cost(network, edges, penalties)
  Route { edges, nodes, penalties, cost }
}

// Returns the nodes that the edges lead through.
fn follow(network: Network, start: NodeId, edges: [EdgeId]) -> List<NodeId> fails Violation {
  claim succeeds == is_walk(network, start, edges)
  claim if succeeds { result == nodes_along(network, start, edges) }
  claim if fails violation { violates(network, start, edges, violation) }

  if not network.has_node(start) { fail :unknown_start }
  var nodes: List<NodeId> = [start]
  for step, edge in edges {
    if not network.has_edge(edge) { fail :unknown_edge(step) }
    if edge.from != nodes[step] { fail :gap(step) }
    nodes.push(edge.to)
  }

  nodes
}

// Checks one leg, which begins at `first_step` of its route.
pub fn check_zones(network: Network, nodes: [NodeId], first_step: Size) fails Violation {
  require nodes.size > 0
  proved require Size.of(first_step + nodes.size) is not none
  proved require every node in nodes { network.has_node(node) }

  claim succeeds == respects_zones(network, nodes)
  claim if fails violation {
    violation is :through_zone(zone, step)
      and leaves_again_at(network, zone, nodes, step - first_step)
  }

  var entered = List<ZoneId>()
  for step in 0..nodes.size - 1 {
    invariant every zone: ZoneId {
      entered.has(zone)
        == (is_in(network, zone, nodes[step])
          and any earlier in 0..step { not is_in(network, zone, nodes[earlier]) })
    }

    invariant respects_zones(network, nodes[..step + 1])

    (from, to) = (nodes[step], nodes[step + 1])
    if difference(entered, to.zones).first() is some(zone) {
      fail :through_zone(zone, first_step + step)
    }

    entered.append(difference(to.zones, from.zones))
  }
}

// Returns the penalties that the edges trigger, or fails at the first ban.
fn apply_rules(network: Network, edges: [EdgeId]) -> List<Penalty> fails Violation {
  claim succeeds == avoids_bans(network, edges)
  claim if succeeds { itemizes(network, edges, result) }
  claim if fails violation {
    violation is :banned(rule, step) and bans_at(network, rule, edges, step)
  }

  var penalties = List<Penalty>()
  for step in 0..edges.size {
    invariant every done in 0..step {
      is_free_of_bans_at(network, edges, done) and lists_all_at(network, edges, done, penalties)
    }

    invariant every penalty in penalties { penalty.step < step and is_due(network, edges, penalty) }
    invariant is_in_order(penalties)

    penalties.append(apply_rules_at(network, edges, step))
  }

  penalties
}

// Applies the rules whose sequences begin at one step.
fn apply_rules_at(network: Network, edges: [EdgeId], step: Size) -> List<Penalty> fails Violation {
  require step < edges.size

  claim succeeds == is_free_of_bans_at(network, edges, step)
  claim if succeeds {
    lists_all_at(network, edges, step, result) and is_in_order(result)
  }

  claim if succeeds {
    every penalty in result { penalty.step == step and is_due(network, edges, penalty) }
  }

  claim if fails violation {
    violation is :banned(rule, named) and named == step and bans_at(network, rule, edges, step)
  }

  var penalties = List<Penalty>()
  candidates = network.rules_starting_with(edges[step])
  for at, rule in candidates {
    invariant every penalty in penalties {
      penalty.step == step and at > 0 and penalty.rule <= candidates[at - 1]
    }

    if not edges[step..].starts_with(rule.edges) { continue }
    match rule.effect {
      :ban => fail :banned(rule, step)
      :penalty(cost) => penalties.push(Penalty { rule, step, cost })
    }
  }

  penalties
}

fn total_cost(network: Network, edges: [EdgeId], penalties: [Penalty]) -> Cost fails CostOverflow {
  spec exact = exact_cost(network, edges, penalties)

  proved require every edge in edges { network.has_edge(edge) }
  claim if exact <= Int.max_value() { succeeds and result == exact } else { fails }

  total = edges.sum(edge => i128(edge.cost)) + penalties.sum(penalty => i128(penalty.cost))
  Int.of(total) else fail CostOverflow {}
}

// The claims above are written in these terms.

pub spec fn is_legal(network: Network, start: NodeId, edges: [EdgeId]) -> Bool {
  is_walk(network, start, edges)
    and avoids_bans(network, edges)
    and respects_zones(network, nodes_along(network, start, edges))
}

pub spec fn is_legal_between(
  network: Network,
  start: NodeId,
  finish: NodeId,
  edges: [EdgeId],
) -> Bool {
  is_legal(network, start, edges) and end_of(network, start, edges) == finish
}

// The route's nodes, penalties and cost are the right ones for its edges.
pub spec fn is_accurate(network: Network, start: NodeId, route: Route) -> Bool {
  route.nodes == nodes_along(network, start, route.edges)
    and itemizes(network, route.edges, route.penalties)
    and route.cost == exact_cost(network, route.edges, route.penalties)
}

pub spec fn end_of(network: Network, start: NodeId, edges: [EdgeId]) -> NodeId {
  claim result == nodes_along(network, start, edges)[edges.size]

  last = edges.last() else return start
  network.edges.get(Int(last))?.to else start
}

// Each edge adds its own cost, and the penalty for every sequence that it completes.
pub spec fn cost_of(network: Network, edges: [EdgeId]) -> Int {
  claim result >= 0

  last = edges.last() else return 0
  cost_of(network, edges[..edges.size - 1])
    + (network.edges.get(Int(last))?.cost else 0)
    + charges_at_end(network, edges)
}

pub spec fn charges_at_end(network: Network, edges: [EdgeId]) -> Int {
  claim result >= 0

  range_list(0, network.rules.size).sum(id => charge_at_end(network.rules[id], edges))
}

pub spec fn charge_at_end(rule: Rule, edges: [EdgeId]) -> Int {
  if rule.effect is :penalty(cost) and occurs_at_end(rule, edges) { cost } else { 0 }
}

pub spec fn occurs_at_end(rule: Rule, edges: [EdgeId]) -> Bool {
  occurs_at(rule, edges, edges.size - rule.edges.size)
}

// What the violation says is true of these edges.
pub spec fn violates(
  network: Network,
  start: NodeId,
  edges: [EdgeId],
  violation: Violation,
) -> Bool {
  nodes = nodes_along(network, start, edges)
  match violation {
    :unknown_start => not network.has_node(start)
    :unknown_edge(step) => step < edges.size and Int(edges[step]) >= network.edges.size
    :gap(step) => step < edges.size
      and network.edges.get(Int(edges[step])) is some(edge)
      and edge.from != nodes[step]
    :banned(rule, step) => bans_at(network, rule, edges, step)
    :through_zone(zone, step) => leaves_again_at(network, zone, nodes, step)
    :misplaced_stop(_) => false
  }
}

spec fn bans_at(network: Network, id: RuleId, edges: [EdgeId], step: Int) -> Bool {
  network.rules.get(Int(id)) is some(rule) and rule.effect is :ban and occurs_at(rule, edges, step)
}

// The edge at `step` leads out of the zone, and the route has been outside it before.
spec fn leaves_again_at(network: Network, zone: ZoneId, nodes: [NodeId], step: Int) -> Bool {
  0 <= step < nodes.size - 1
    and is_in(network, zone, nodes[step])
    and not is_in(network, zone, nodes[step + 1])
    and any earlier in 0..step { not is_in(network, zone, nodes[earlier]) }
}

// Each edge starts where the one before it ends, and the first starts at `start`.
pub spec fn is_walk(network: Network, start: NodeId, edges: [EdgeId]) -> Bool {
  network.has_node(start) and every step, id in edges {
    network.edges.get(Int(id)) is some(edge)
      and edge.from == nodes_along(network, start, edges)[step]
  }
}

pub spec fn nodes_along(network: Network, start: NodeId, edges: [EdgeId]) -> [NodeId] {
  [start] + edges.map(id => network.edges.get(Int(id))?.to else start)
}

spec fn exact_cost(network: Network, edges: [EdgeId], penalties: [Penalty]) -> Int {
  edges.sum(id => network.edges.get(Int(id))?.cost else 0) + penalties.sum(penalty => penalty.cost)
}

pub spec fn occurs_at(rule: Rule, edges: [EdgeId], step: Int) -> Bool {
  0 <= step <= edges.size - rule.edges.size and edges[step..step + rule.edges.size] == rule.edges
}

pub spec fn avoids_bans(network: Network, edges: [EdgeId]) -> Bool {
  every step in 0..edges.size { is_free_of_bans_at(network, edges, step) }
}

spec fn is_free_of_bans_at(network: Network, edges: [EdgeId], step: Int) -> Bool {
  every rule in network.rules { not (rule.effect is :ban and occurs_at(rule, edges, step)) }
}

pub spec fn respects_zones(network: Network, nodes: [NodeId]) -> Bool {
  every zone: ZoneId { not passes_through(network, zone, nodes) }
}

// The route is outside the zone, later inside it, and later still outside it again.
pub spec fn passes_through(network: Network, zone: ZoneId, nodes: [NodeId]) -> Bool {
  any at, node in nodes {
    is_in(network, zone, node)
      and (any earlier in 0..at { not is_in(network, zone, nodes[earlier]) })
      and any later in at + 1..nodes.size { not is_in(network, zone, nodes[later]) }
  }
}

pub spec fn is_in(network: Network, zone: ZoneId, node: NodeId) -> Bool {
  Int(zone) < network.zones.size and network.zones[zone].nodes.has(node)
}

// The list has each penalty that the edges trigger, just once, and nothing else.
spec fn itemizes(network: Network, edges: [EdgeId], penalties: [Penalty]) -> Bool {
  (every step in 0..edges.size { lists_all_at(network, edges, step, penalties) })
    and is_in_order(penalties)
    and every penalty in penalties { is_due(network, edges, penalty) }
}

spec fn lists_all_at(network: Network, edges: [EdgeId], step: Int, penalties: [Penalty]) -> Bool {
  every id in 0..network.rules.size { lists_if_due(network, edges, step, id, penalties) }
}

spec fn lists_if_due(
  network: Network,
  edges: [EdgeId],
  step: Int,
  id: Int,
  penalties: [Penalty],
) -> Bool {
  if network.rules.get(id) is some(rule)
      and rule.effect is :penalty(_)
      and occurs_at(rule, edges, step) {
    any penalty in penalties { Int(penalty.rule) == id and penalty.step == step }
  }
}

spec fn is_due(network: Network, edges: [EdgeId], penalty: Penalty) -> Bool {
  network.rules.get(Int(penalty.rule)) is some(rule)
    and rule.effect == :penalty(penalty.cost)
    and occurs_at(rule, edges, penalty.step)
}

// The order is strict, so no charge is there twice.
spec fn is_in_order(penalties: [Penalty]) -> Bool {
  every j, later in penalties {
    every i in 0..j {
      penalties[i].step < later.step
        or (penalties[i].step == later.step and penalties[i].rule < later.rule)
    }
  }
}
