// Chooses where to serve each stop, along edges that a search has found.

import ./networks { EdgeId, Network, NodeId }
import ./routes { Plan, check_zones, is_legal_through, leg_start }

// Returns the earliest position for each stop that leaves the round legal. That isn't always the
// first pass, since a later stay in a zone may need the stop.
pub fn earliest_positions(
  network: Network,
  start: NodeId,
  stops: [NodeId],
  finish: ProofOnly<NodeId>,
  edges: [EdgeId],
) -> List<Int> {
  proved require any plan: Plan {
    plan.edges == edges and is_legal_through(network, start, stops, finish, plan)
  }

  claim is_legal_through(network, start, stops, finish, Plan { edges, positions: result })
  claim every other: Plan {
    if other.edges == edges and is_legal_through(network, start, stops, finish, other) {
      routes.are_no_later(result, other.positions)
    }
  }

  nodes = [start] + edges.map(edge => edge.to)
  var positions = List.filled(stops.size, 0), leg = 0
  while leg <= stops.size {
    from = leg_start(positions, leg)
    var to = edges.size
    if leg < stops.size {
      to = max(from, positions[leg])
      to += nodes[to..].find(stops[leg]) else never
      positions[leg] = to
    }

    if is_legal_leg(network, nodes[from..to + 1]) {
      leg += 1
    } else {
      // The leg can't end any earlier, so it has to start later.
      leg -= 1
      positions[leg] += 1
    }
  }

  positions
}

fn is_legal_leg(network: Network, nodes: [NodeId]) -> Bool {
  proved require nodes.size > 0 and every node in nodes { network.has_node(node) }
  claim result == routes.respects_zones(network, nodes)

  check_zones(network, nodes, 0) catch _ { return false }
  true
}
