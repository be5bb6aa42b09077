// Chooses where to serve each stop, along edges that a search has found.

part proofs/stops

import ./networks { EdgeId, Network, NodeId }
import ./routes {
  Plan, are_no_later, boundary, check_zones, is_legal_through, leg_end, leg_nodes, leg_start,
  respects_zones,
}

// Returns the earliest position for each stop that leaves the round legal. That isn't always the
// first pass, since a later stay in a zone may need the stop.
pub fn earliest_positions(
  network: Network,
  start: NodeId,
  stops: [NodeId],
  finish: ProofOnly<NodeId>,
  edges: [EdgeId],
) -> List<Int> {
  proved require any plan: Plan {
    plan.edges == edges and is_legal_through(network, start, stops, finish, plan)
  }

  claim is_legal_through(network, start, stops, finish, Plan { edges, positions: result })
  claim every other: Plan {
    if other.edges == edges and is_legal_through(network, start, stops, finish, other) {
      are_no_later(result, other.positions)
    }
  }

  nodes = [start] + edges.map(edge => edge.to)
  prove nodes == routes.nodes_along(network, start, edges)

  var positions = List.filled(stops.size, 0), leg = 0
  while leg <= stops.size {
    invariant 0 <= leg <= stops.size + 1 and is_lower_bound(network, nodes, stops, positions)
    invariant every done in 0..leg { leg_fits(network, nodes, stops, positions, done) }
    decreases (positions.sum(position => max(nodes.size - position, 0)), stops.size + 1 - leg)

    from = leg_start(positions, leg)
    if leg < stops.size {
      earliest = max(from, positions[leg])
      positions[leg] = earliest + (nodes[earliest..].find(stops[leg]) else never)
      prove is_lower_bound(network, nodes, stops, positions)
    }

    to = leg_end(positions, leg, edges.size)
    if is_legal_leg(network, nodes[from..to + 1]) {
      leg += 1
    } else {
      // The leg can't end any earlier, so it has to start later.
      proof has_to_start_later(network, nodes, stops, positions, leg)
      leg -= 1
      positions[leg] += 1
    }
  }

  proof all_legs_fit(network, nodes, stops, positions)
  positions
}

fn is_legal_leg(network: Network, nodes: [NodeId]) -> Bool {
  proved require nodes.size > 0 and every node in nodes { network.has_node(node) }
  claim result == respects_zones(network, nodes)

  check_zones(network, nodes, 0) catch _ { return false }
  true
}
