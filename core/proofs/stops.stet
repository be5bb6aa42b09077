// Why putting a stop off only when it has to be finds the earliest positions.

part of stops

// These are legal positions for the stops, along these nodes.
spec fn fits(network: Network, nodes: [NodeId], stops: [NodeId], positions: [Int]) -> Bool {
  routes.are_placed(positions, nodes.size - 1)
    and routes.serves(nodes, stops, positions)
    and routes.legs_respect_zones(network, nodes, positions)
}

spec fn leg_fits(
  network: Network,
  nodes: [NodeId],
  stops: [NodeId],
  positions: [Int],
  leg: Int,
) -> Bool {
  opaque

  to = boundary(positions, nodes.size - 1, leg + 1)
  0 <= boundary(positions, nodes.size - 1, leg) <= to < nodes.size
    and (if stops.get(leg) is some(stop) { nodes[to] == stop })
    and respects_zones(network, leg_nodes(nodes, positions, leg))
}

// There are legal positions, and none is earlier than these.
spec fn is_lower_bound(
  network: Network,
  nodes: [NodeId],
  stops: [NodeId],
  positions: [Int],
) -> Bool {
  positions.size == stops.size
    and (every position in positions { 0 <= position < nodes.size })
    and (any other: Plan { fits(network, nodes, stops, other.positions) })
    and every other: Plan {
      if fits(network, nodes, stops, other.positions) { are_no_later(positions, other.positions) }
    }
}

proof fn has_to_start_later(
  network: Network,
  nodes: [NodeId],
  stops: [NodeId],
  positions: [Int],
  leg: Int,
) {
  require 0 <= leg <= stops.size, is_lower_bound(network, nodes, stops, positions)
  require not respects_zones(network, leg_nodes(nodes, positions, leg))

  claim leg > 0
    and is_lower_bound(
      network,
      nodes,
      stops,
      positions.with_item_at(leg - 1, positions[leg - 1] + 1),
    )

  last = nodes.size - 1
  prove every other: Plan {
    if fits(network, nodes, stops, other.positions) {
      boundary(positions, last, leg) < boundary(other.positions, last, leg)
    }
  }
}

proof fn all_legs_fit(network: Network, nodes: [NodeId], stops: [NodeId], positions: [Int]) {
  require positions.size == stops.size
  require every leg in 0..=stops.size { leg_fits(network, nodes, stops, positions, leg) }

  claim fits(network, nodes, stops, positions)
}
