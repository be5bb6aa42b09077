// Finds cheapest routes when some sequences of edges are banned or cost extra, and some zones are
// closed to through traffic. A round is such a route that also serves some stops, in order.

pub module

must only panic explicitly

import ./core/driven { first_departure, retrace }
import ./core/legs { cheapest_edges }
import ./core/networks
import ./core/proofs/trips { Trip }
import ./core/routes
import ./core/states { StateGraph }
import ./core/stops { earliest_positions }
import ./core/ways_in { WaysIn }

pub type Network = networks.Network
pub type NodeId = networks.NodeId
pub type EdgeId = networks.EdgeId
pub type RuleId = networks.RuleId
pub type ZoneId = networks.ZoneId
pub type Node = networks.Node
pub type Edge = networks.Edge
pub type Rule = networks.Rule
pub type Effect = networks.Effect
pub type Zone = networks.Zone
pub type Cost = networks.Cost
pub type InputError = networks.InputError
pub type Route = routes.Route
pub type Round = routes.Round
pub type Penalty = routes.Penalty
pub type Violation = routes.Violation
pub type CostOverflow = routes.CostOverflow
pub type NoRound = legs.NoRound

// A network that's ready to be searched. Make one, and ask it for any number of routes.
pub type Router { pub readonly network: Network, graph: StateGraph, ways_in: WaysIn }
  claim @graph.agrees_with(@network) and @ways_in.agrees_with(@network, @graph)

pub fn Router.new(take network: Network) -> Router {
  claim identical(result.network, old network)
  claim terminates

  graph = StateGraph.new(network)
  ways_in = WaysIn.new(network, graph)
  Router { network, graph, ways_in }
}

// Returns the cheapest legal route, or none if there's no legal one. Of equally cheap routes, it
// returns one with the fewest edges.
pub fn Router.cheapest(self, start: NodeId, finish: NodeId) -> Route?
    fails InputError | CostOverflow {
  claim (fails InputError) == not (@network.has_node(start) and @network.has_node(finish))
  claim if fails InputError(error) {
    error is :unknown_node(node)
      and (node == start or node == finish)
      and not @network.has_node(node)
  }

  claim if succeeds and result is some(route) {
    routes.is_legal(@network, start, route.edges)
      and routes.is_accurate(@network, start, route)
      and route.nodes.last() == finish
  }

  // If any legal route makes the trip, the answer isn't none, and that route is no better.
  claim every other: List<EdgeId> {
    if routes.is_legal_between(@network, start, finish, other) {
      cost = routes.cost_of(@network, other)
      if succeeds {
        result is some(route)
          and (route.cost < cost or (route.cost == cost and route.edges.size <= other.size))
      } else {
        fails CostOverflow and cost > Int.max_value()
      }
    }
  }

  // An overflow isn't reported in place of none.
  claim if fails CostOverflow(_) {
    any edges: List<EdgeId> { routes.is_legal_between(@network, start, finish, edges) }
  }

  claim terminates

  @reroute(start, [], finish) catch Violation(_) { never }
}

// Returns the cheapest legal route that begins with the edges driven so far, or none if there's no
// legal way on. It's one route for the whole trip, so every rule applies across the vehicle's
// place. If the driven edges aren't legal themselves, it fails as `assess` does.
pub fn Router.reroute(self, start: NodeId, driven: [EdgeId], finish: NodeId) -> Route?
    fails InputError | Violation | CostOverflow {
  spec knows_both = @network.has_node(start) and @network.has_node(finish)

  claim (fails InputError) == not knows_both
  claim if fails InputError(error) {
    error == :unknown_node(if @network.has_node(start) { finish } else { start })
  }

  claim (fails Violation) == (knows_both and not routes.is_legal(@network, start, driven))
  claim if fails Violation(violation) { routes.violates(@network, start, driven, violation) }

  // The whole trip is legal and rightly billed, and not just the part that's new.
  claim if succeeds and result is some(route) {
    driven.is_prefix_of(route.edges)
      and routes.is_legal(@network, start, route.edges)
      and routes.is_accurate(@network, start, route)
      and route.nodes.last() == finish
  }

  // If any legal route goes on to the finish, the answer isn't none, and that route is no better.
  claim every other: List<EdgeId> {
    if driven.is_prefix_of(other) and routes.is_legal_between(@network, start, finish, other) {
      cost = routes.cost_of(@network, other)
      if succeeds {
        result is some(route)
          and (route.cost < cost or (route.cost == cost and route.edges.size <= other.size))
      } else {
        fails CostOverflow and cost > Int.max_value()
      }
    }
  }

  // A driver who has arrived isn't sent any further.
  claim if succeeds and routes.end_of(@network, start, driven) == finish {
    result is some(route) and route.edges == driven
  }

  // An overflow isn't reported in place of none.
  claim if fails CostOverflow(_) {
    any edges: List<EdgeId> {
      driven.is_prefix_of(edges) and routes.is_legal_between(@network, start, finish, edges)
    }
  }

  claim terminates

  for node in [start, finish] {
    if not @network.has_node(node) { fail InputError.unknown_node(node) }
  }

  spec trip = Trip { network: @network, start, driven, stops: [], finish }
  proof trips.route_terms_agree(trip)
  first = try retrace(@network, @graph, start, driven, finish)
  onward = cheapest_edges(
    @network,
    @graph,
    @ways_in,
    proof_only(trip),
    first,
    [],
    finish,
  ) catch NoRound(_) {
    return none
  }

  // The search is proved to find a legal route. Assessing it is what itemizes the penalties.
  @assess(start, driven + onward) catch Violation(_) { never }
}

// Returns the cheapest legal round that serves the stops in order. Of equally cheap rounds, it
// returns one with the fewest edges, and serves each stop as early along them as is legal.
pub fn Router.cheapest_round(self, start: NodeId, stops: [NodeId], finish: NodeId) -> Round
    fails InputError | NoRound | CostOverflow {
  spec nodes = [start] + stops + [finish]

  claim (fails InputError) == any node in nodes { not @network.has_node(node) }
  claim if fails InputError(error) {
    error is :unknown_node(node) and nodes.has(node) and not @network.has_node(node)
  }

  claim if succeeds {
    routes.is_legal_through(@network, start, stops, finish, routes.plan_of(result))
      and routes.is_accurate_round(@network, start, result)
  }

  // Stops never let through traffic into a zone.
  claim if succeeds {
    routes.stays_only_to_stop(@network, result.route.nodes, result.positions)
  }

  // If any legal round serves the stops, the answer isn't NoRound, and that round is no better.
  claim every other: routes.Plan {
    if routes.is_legal_through(@network, start, stops, finish, other) {
      cost = routes.cost_of(@network, other.edges)
      if succeeds {
        route = result.route
        route.cost < cost or (route.cost == cost and route.edges.size <= other.edges.size)
      } else {
        fails CostOverflow and cost > Int.max_value()
      }
    }
  }

  // No legal round along the same edges serves any stop earlier.
  claim every other: routes.Plan {
    if succeeds
        and other.edges == result.route.edges
        and routes.is_legal_through(@network, start, stops, finish, other) {
      routes.are_no_later(result.positions, other.positions)
    }
  }

  // The leg that's named is the first that can't be driven.
  claim if fails NoRound(failure) {
    failure.leg <= stops.size and every leg in 0..=stops.size {
      (leg < failure.leg) == routes.can_drive_legs_to(@network, start, stops, finish, leg)
    }
  }

  // An overflow isn't reported in place of NoRound.
  claim if fails CostOverflow(_) {
    any plan: routes.Plan {
      routes.is_legal_through(@network, start, stops, finish, plan)
    }
  }

  claim terminates

  for node in [start] + stops + [finish] {
    if not @network.has_node(node) { fail InputError.unknown_node(node) }
  }

  spec trip = Trip { network: @network, start, driven: [], stops, finish }
  proof trips.trip_terms_agree(trip)
  first = first_departure(proof_only(trip), proof_only(@graph), start)
  edges = cheapest_edges(@network, @graph, @ways_in, proof_only(trip), first, stops, finish)
  positions = earliest_positions(@network, start, stops, proof_only(finish), edges)
  proof routes.legal_legs_stay_only_to_stop(
    @network,
    routes.nodes_along(@network, start, edges),
    positions,
  )
  @assess_round(start, edges, positions) catch Violation(_) { never }
}

// Prices a route of your own, or says why it isn't legal.
pub fn Router.assess(self, start: NodeId, edges: [EdgeId]) -> Route fails Violation | CostOverflow {
  claim if routes.is_legal(@network, start, edges) {
    if routes.cost_of(@network, edges) <= Int.max_value() {
      succeeds and result.cost == routes.cost_of(@network, edges)
    } else {
      fails CostOverflow
    }
  } else {
    fails Violation
  }

  claim if succeeds {
    result.edges == edges and routes.is_accurate(@network, start, result)
  }

  claim if fails Violation(violation) { routes.violates(@network, start, edges, violation) }
  claim terminates

  routes.assess(@network, start, edges)
}

// Prices a round of your own, or says why it isn't legal. A stop's position is the number of edges
// that have been driven when it's served.
pub fn Router.assess_round(self, start: NodeId, edges: [EdgeId], positions: [Int]) -> Round
    fails Violation | CostOverflow {
  claim if routes.is_legal_round(@network, start, edges, positions) {
    if routes.cost_of(@network, edges) <= Int.max_value() {
      succeeds and result.route.cost == routes.cost_of(@network, edges)
    } else {
      fails CostOverflow
    }
  } else {
    fails Violation
  }

  claim if succeeds {
    result.route.edges == edges
      and result.positions == positions
      and routes.is_accurate_round(@network, start, result)
  }

  claim if fails Violation(violation) {
    routes.round_violates(@network, start, edges, positions, violation)
  }

  claim terminates

  routes.assess_round(@network, start, edges, positions)
}
