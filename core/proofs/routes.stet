// Shows that a list of itemized penalties adds up to what `cost_of` charges an edge at a time,
// for a whole route and for each of its steps.

part of routes

proof fn itemized_cost_is_right(network: Network, edges: [EdgeId], penalties: [Penalty]) {
  require itemizes(network, edges, penalties)

  claim exact_cost(network, edges, penalties) == cost_of(network, edges)

  first_edges_add_up(network, edges, penalties, edges.size)
}

// This orders penalties by where their sequences end, and then by rule.
spec fn cost_if_before(network: Network, penalty: Penalty, end: Int, id: Int) -> Int {
  own_end = penalty.step + (network.rules.get(Int(penalty.rule))?.edges.size else 0)
  if own_end < end or (own_end == end and Int(penalty.rule) < id) { penalty.cost } else { 0 }
}

spec fn paid_before(network: Network, penalties: [Penalty], end: Int, id: Int) -> Int {
  penalties.sum(penalty => cost_if_before(network, penalty, end, id))
}

proof fn first_edges_add_up(network: Network, edges: [EdgeId], penalties: [Penalty], end: Int) {
  require itemizes(network, edges, penalties), 0 <= end <= edges.size
  decreases end

  claim cost_of(network, edges[..end])
    == exact_cost(network, edges[..end], []) + paid_before(network, penalties, end + 1, 0)

  if end > 0 {
    first_edges_add_up(network, edges, penalties, end - 1)
    first_rules_add_up(network, edges, penalties, end, network.rules.size)
    sum_same(
      penalties,
      penalty => cost_if_before(network, penalty, end, network.rules.size),
      penalty => cost_if_before(network, penalty, end + 1, 0),
    )
  }
}

proof fn first_rules_add_up(
  network: Network,
  edges: [EdgeId],
  penalties: [Penalty],
  end: Int,
  count: Int,
) {
  require itemizes(network, edges, penalties), 0 <= end <= edges.size
  require 0 <= count <= network.rules.size
  decreases count

  claim paid_before(network, penalties, end, count)
    == paid_before(network, penalties, end, 0)
      + range_list(0, count).sum(id => charge_at_end(network.rules[id], edges[..end]))

  if count > 0 {
    first_rules_add_up(network, edges, penalties, end, count - 1)
    one_rule_adds_up(network, edges, penalties, end, count - 1)
  }
}

proof fn one_rule_adds_up(
  network: Network,
  edges: [EdgeId],
  penalties: [Penalty],
  end: Int,
  id: Int,
) {
  require itemizes(network, edges, penalties), 0 <= end <= edges.size, 0 <= id < network.rules.size

  claim paid_before(network, penalties, end, id + 1)
    == paid_before(network, penalties, end, id) + charge_at_end(network.rules[id], edges[..end])
}

spec fn is_priced(network: Network, route: Route) -> Bool {
  (every edge in route.edges { network.has_edge(edge) })
    and itemizes(network, route.edges, route.penalties)
    and route.cost == cost_of(network, route.edges)
}

// The penalties whose sequences end with the edge at this step.
spec fn paid_at(network: Network, penalties: [Penalty], step: Int) -> Int {
  paid_before(network, penalties, step + 2, 0) - paid_before(network, penalties, step + 1, 0)
}

proof fn one_step_adds_up(network: Network, edges: [EdgeId], penalties: [Penalty], step: Int) {
  require itemizes(network, edges, penalties), 0 <= step < edges.size
  require network.has_edge(edges[step])

  claim cost_of(network, edges[..step + 1])
    == cost_of(network, edges[..step])
      + network.edges[edges[step]].cost
      + paid_at(network, penalties, step)

  first_edges_add_up(network, edges, penalties, step)
}
