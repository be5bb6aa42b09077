// How a plan grows, by an edge or a stop at a time, and what that does to its legs. Also why legs
// that each respect the zones let no through traffic into one.

part of routes

// The number of its last leg.
pub spec fn Plan.leg(self) -> Int { @positions.size }

pub spec fn Plan.is_placed(self) -> Bool { are_placed(@positions, @edges.size) }

pub spec fn Plan.with_edge(self, edge: EdgeId) -> Plan {
  Plan { edges: @edges + [edge], positions: @positions }
}

pub spec fn Plan.with_stop(self) -> Plan {
  Plan { edges: @edges, positions: @positions + [@edges.size] }
}

pub spec fn Plan.step_count(self) -> Int { @edges.size + @positions.size }

pub spec fn Plan.has_just_stopped(self) -> Bool { @positions.last() == @edges.size }

// The plan without its last step.
pub spec fn Plan.shorter(self) -> Plan {
  opaque

  claim if @step_count() > 0 { result.step_count() == @step_count() - 1 }

  if @step_count() == 0 {
    self
  } else if @has_just_stopped() or @edges.size == 0 {
    Plan { edges: @edges, positions: @positions[..@positions.size - 1] }
  } else {
    Plan { edges: @edges[..@edges.size - 1], positions: @positions }
  }
}

pub proof fn is_one_step_longer(plan: Plan) {
  require plan.is_placed(), plan.step_count() > 0

  claim plan.shorter().is_placed()
  claim if plan.has_just_stopped() {
    plan == plan.shorter().with_stop()
  } else {
    plan.edges.last() is some(edge) and plan == plan.shorter().with_edge(edge)
  }
}

pub proof fn legs_with_one_more(nodes: [NodeId], positions: [Int], next: NodeId) {
  spec last = positions.size

  require nodes.size > 0, are_placed(positions, nodes.size - 1)

  claim every leg in 0..last {
    leg_nodes(nodes + [next], positions, leg) == leg_nodes(nodes, positions, leg)
  }

  claim leg_nodes(nodes + [next], positions, last) == leg_nodes(nodes, positions, last) + [next]
  claim leg_nodes(nodes, positions, last).last() == nodes.last()
}

pub proof fn has_one_leg(network: Network, start: NodeId, finish: NodeId, plan: Plan) {
  claim is_legal_through(network, start, [], finish, plan)
    == (plan.leg() == 0 and is_legal_between(network, start, finish, plan.edges))
}

pub proof fn legal_legs_stay_only_to_stop(network: Network, nodes: [NodeId], positions: [Int]) {
  require are_placed(positions, nodes.size - 1), legs_respect_zones(network, nodes, positions)

  claim stays_only_to_stop(network, nodes, positions)

  prove every zone: ZoneId {
    every to in 0..nodes.size {
      every from in 0..to {
        if dips_into(network, zone, nodes, from, to) {
          any position in positions { from < position < to }
        }
      }
    }
  } by {
    a_dip_has_a_stop(network, zone, nodes, positions, from, to)
  }
}

// Otherwise all of it would be in one leg.
proof fn a_dip_has_a_stop(
  network: Network,
  zone: ZoneId,
  nodes: [NodeId],
  positions: [Int],
  from: Int,
  to: Int,
) {
  require are_placed(positions, nodes.size - 1), legs_respect_zones(network, nodes, positions)
  require dips_into(network, zone, nodes, from, to)

  claim any position in positions { from < position < to }
}
