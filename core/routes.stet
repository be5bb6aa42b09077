// Says whether a route is legal, and what it costs. Only this module can make a Route.

import ./networks { Cost, EdgeId, Network, NodeId }

// A legal route and its cost.
pub type Route {
  pub readonly edges: List<EdgeId>,
  pub readonly nodes: List<NodeId>,  // The start, and then the end of each edge.
  pub readonly cost: Cost,
}

Route is Equal

// Why some edges aren't a legal route. A `step` is a position among those edges, from 0.
pub type Violation = unknown_start | unknown_edge(step: Size) | gap(step: Size)

Violation is Shown {
  fn text(self) -> Text {
    match self {
      :unknown_start => "the route starts at a node that isn't in the network"
      :unknown_edge(step) => "the edge at step {step} isn't in the network"
      :gap(step) => "the edge at step {step} doesn't start at the node that the route has reached"
    }
  }
}

// The route is legal, but its cost doesn't fit in an Int.
pub data CostOverflow {}

CostOverflow is Shown {
  fn text(self) -> Text { "the route costs more than {Int.max_value()}" }
}

// Checks the route that follows `edges` from `start`, and prices it.
pub fn assess(network: Network, start: NodeId, edges: [EdgeId]) -> Route
    fails Violation | CostOverflow {
  spec is_legal = is_walk(network, start, edges)

  claim if is_legal { succeeds or fails CostOverflow } else { fails Violation }
  claim if succeeds {
    result.edges == edges and result.nodes == nodes_along(network, start, edges)
  }

  claim if succeeds { result.cost == cost_of_edges(network, edges) }

  nodes = follow(network, start, edges)
  Route { edges, nodes, cost: total_cost(network, edges) }
}

// Returns the nodes that the edges lead through.
fn follow(network: Network, start: NodeId, edges: [EdgeId]) -> List<NodeId> fails Violation {
  claim succeeds == is_walk(network, start, edges)
  claim if succeeds { result == nodes_along(network, start, edges) }

  if not network.has_node(start) { fail :unknown_start }
  var nodes: List<NodeId> = [start]
  for step, edge in edges {
    invariant nodes == nodes_along(network, start, edges[..step])

    if not network.has_edge(edge) { fail :unknown_edge(step) }
    if edge.from != nodes[step] { fail :gap(step) }
    nodes.push(edge.to)
  }

  nodes
}

fn total_cost(network: Network, edges: [EdgeId]) -> Cost fails CostOverflow {
  spec exact = cost_of_edges(network, edges)

  claim if exact <= Int.max_value() { succeeds and result == exact } else { fails }

  total = edges.sum(edge => i128(edge.cost))
  Int.of(total) else fail CostOverflow {}
}

// The claims above are written in these terms.

// Each edge starts where the one before it ends, and the first starts at `start`.
pub spec fn is_walk(network: Network, start: NodeId, edges: [EdgeId]) -> Bool {
  network.has_node(start) and every step, id in edges {
    network.edges.get(Int(id)) is some(edge)
      and edge.from == nodes_along(network, start, edges)[step]
  }
}

pub spec fn nodes_along(network: Network, start: NodeId, edges: [EdgeId]) -> [NodeId] {
  [start] + edges.map(id => network.edges.get(Int(id))?.to else start)
}

pub spec fn cost_of_edges(network: Network, edges: [EdgeId]) -> Int {
  edges.sum(id => network.edges.get(Int(id))?.cost else 0)
}
