// Facts about a trip that hold however it's searched: how its plans compare, and what it takes for
// one to stay legal as it grows or shrinks, by an edge or a stop at a time.

import ../networks { EdgeId, Network, NodeId, ZoneId }
import ../routes {
  Plan, avoids_bans, cost_of, end_of, is_in, is_legal_round, is_walk, leg_nodes, legs_respect_zones,
  nodes_along, passes_through, serves,
}
import ../states { capped }
import ./histories { ends_with_ban }

pub spec data Trip {
  network: Network,
  start: NodeId,
  driven: List<EdgeId>,
  stops: List<NodeId>,
  finish: NodeId,
}

pub spec fn Trip.so_far(self) -> Plan { Plan { edges: @driven, positions: [] } }

// The plan that has just the first `count` of the driven edges.
pub spec fn Trip.after(self, count: Int) -> Plan {
  Plan { edges: @driven.first_items(max(count, 0)), positions: [] }
}

// The plan begins with the driven edges, and serves no stop before their end.
pub spec fn Trip.is_resumed_by(self, plan: Plan) -> Bool {
  opaque

  claim if result { @driven.is_prefix_of(plan.edges) }
  claim if plan == @so_far() { result }

  @driven.is_prefix_of(plan.edges) and every position in plan.positions { position >= @driven.size }
}

// Where a leg has to end.
pub spec fn Trip.target(self, leg: Int) -> NodeId { @stops.get(leg) else @finish }

pub spec fn Trip.end(self, plan: Plan) -> NodeId { end_of(@network, @start, plan.edges) }

pub spec fn Trip.nodes(self, plan: Plan) -> [NodeId] { nodes_along(@network, @start, plan.edges) }

pub spec fn Trip.last_leg(self, plan: Plan) -> [NodeId] {
  leg_nodes(@nodes(plan), plan.positions, plan.leg())
}

pub spec fn Trip.is_at_target(self, plan: Plan) -> Bool { @end(plan) == @target(plan.leg()) }

pub spec fn Trip.is_made_by(self, plan: Plan) -> Bool {
  @ends_a_leg(plan) and plan.leg() == @stops.size
}

pub spec fn Trip.ends_a_leg(self, plan: Plan) -> Bool {
  @is_resumed_by(plan) and @is_viable(plan) and @is_at_target(plan)
}

// A price, and a number of edges that leaves out the driven ones.
pub spec data Score { price: Int, edge_count: Int }

// Scores whose prices have both reached the limit count as equal, since adding one edge to each
// could otherwise reverse their order.
pub spec fn Score.is_at_most(self, other: Score) -> Bool {
  @price < other.price
    or (@price == other.price and (@edge_count <= other.edge_count or @price == u64.max_value()))
}

pub spec fn score_of(trip: Trip, plan: Plan) -> Score {
  Score {
    price: capped(cost_of(trip.network, plan.edges)),
    edge_count: plan.edges.size - trip.driven.size,
  }
}

// `a` costs less than `b`, or as much with no more edges.
pub spec fn is_no_worse(trip: Trip, a: Plan, b: Plan) -> Bool {
  score_of(trip, a).is_at_most(score_of(trip, b))
}

// The search's terms mean what those of core/rounds.stet do.
pub proof fn trip_terms_agree(trip: Trip) {
  require trip.driven.size == 0

  claim every plan: Plan {
    trip.ends_a_leg(plan)
      == routes.covers_first_legs(trip.network, trip.start, trip.stops, trip.finish, plan)
  }

  claim every plan: Plan {
    trip.is_made_by(plan)
      == routes.is_legal_through(trip.network, trip.start, trip.stops, trip.finish, plan)
  }
}

// A round with no stops is just a route.
pub proof fn route_terms_agree(trip: Trip) {
  require trip.stops.size == 0

  claim every plan: Plan {
    if trip.is_made_by(plan) {
      routes.is_legal_between(trip.network, trip.start, trip.finish, plan.edges)
        and routes.is_legal(trip.network, trip.start, trip.driven)
    }
  } by {
    beginning_is_viable(trip, plan, trip.driven.size)
    routes.has_one_leg(trip.network, trip.start, trip.end(trip.so_far()), trip.so_far())
  }

  claim every edges: List<EdgeId> {
    if routes.is_legal_between(trip.network, trip.start, trip.finish, edges)
        and trip.driven.is_prefix_of(edges) {
      trip.is_made_by(Plan { edges, positions: [] })
    }
  }
}

// The plan ends in the zone, and its last leg has been outside it.
pub spec fn Trip.has_entered(self, plan: Plan, zone: ZoneId) -> Bool {
  opaque

  claim if result { plan.edges.size > 0 and is_in(@network, zone, @end(plan)) }

  is_in(@network, zone, @end(plan))
    and any node in @last_leg(plan) { not is_in(@network, zone, node) }
}

pub spec fn lists_entered(trip: Trip, plan: Plan, zones: [ZoneId]) -> Bool {
  every zone: ZoneId { zones.has(zone) == trip.has_entered(plan, zone) }
}

pub spec fn has_entered_all(trip: Trip, plan: Plan, zones: [ZoneId]) -> Bool {
  every zone: ZoneId {
    if zones.has(zone) { trip.has_entered(plan, zone) }
  }
}

// The plan is legal so far, and hasn't shut itself into a zone that its target isn't in.
pub spec fn Trip.is_viable(self, plan: Plan) -> Bool {
  opaque

  claim if result {
    plan.is_placed() and plan.leg() <= @stops.size and @network.has_node(@start)
  }

  claim if plan.step_count() == 0 and @network.has_node(@start) { result }

  is_legal_round(@network, @start, plan.edges, plan.positions)
    and @serves_first_stops(plan)
    and every zone: ZoneId {
      if @has_entered(plan, zone) { is_in(@network, zone, @target(plan.leg())) }
    }
}

spec fn Trip.serves_first_stops(self, plan: Plan) -> Bool {
  plan.leg() <= @stops.size and serves(@nodes(plan), @stops[..plan.leg()], plan.positions)
}

// The edge leaves no zone that the leg has entered, and enters only zones that hold its target.
pub spec fn Trip.zones_allow(self, plan: Plan, id: EdgeId) -> Bool {
  @network.edges.get(Int(id)) is some(edge) and every zone: ZoneId {
    if is_in(@network, zone, edge.to) {
      is_in(@network, zone, edge.from) or is_in(@network, zone, @target(plan.leg()))
    } else {
      not @has_entered(plan, zone)
    }
  }
}

pub proof fn viable_with_one_more(trip: Trip, plan: Plan, id: EdgeId) {
  require plan.is_placed()

  claim trip.is_viable(plan.with_edge(id))
    == (trip.is_viable(plan)
      and trip.network.edges.get(Int(id))?.from == trip.end(plan)
      and not ends_with_ban(trip.network, plan.edges + [id])
      and trip.zones_allow(plan, id))

  walk_with_one_more(trip, plan.edges, id)
  bans_with_one_more(trip.network, plan.edges, id)
  prove plan.with_edge(id).is_placed()
  prove trip.serves_first_stops(plan.with_edge(id)) == trip.serves_first_stops(plan)
  if trip.network.edges.get(Int(id))?.from == trip.end(plan) { zones_with_one_more(trip, plan, id) }
}

pub proof fn resumed_with_one_more(trip: Trip, plan: Plan, id: EdgeId) {
  require trip.is_resumed_by(plan)

  claim trip.is_resumed_by(plan.with_edge(id))
}

pub proof fn viable_with_a_stop(trip: Trip, plan: Plan) {
  require plan.is_placed()

  claim trip.is_viable(plan.with_stop())
    == (trip.is_viable(plan) and trip.is_at_target(plan) and plan.leg() < trip.stops.size)
  claim if trip.is_resumed_by(plan) { trip.is_resumed_by(plan.with_stop()) }
  claim every zone: ZoneId { not trip.has_entered(plan.with_stop(), zone) }

  zones_with_a_stop(trip, plan)
}

pub proof fn entered_with_one_more(trip: Trip, plan: Plan, id: EdgeId) {
  spec network = trip.network

  require plan.is_placed(), network.edges.get(Int(id))?.from == trip.end(plan)

  spec edge = network.edges[id]
  claim every zone: ZoneId {
    trip.has_entered(plan.with_edge(id), zone)
      == (is_in(network, zone, edge.to)
        and (trip.has_entered(plan, zone) or not is_in(network, zone, edge.from)))
  }
}

pub proof fn shorter_is_viable(trip: Trip, plan: Plan) {
  require trip.is_viable(plan), plan.step_count() > 0

  claim trip.is_viable(plan.shorter()) and is_no_worse(trip, plan.shorter(), plan)

  viable_with_a_stop(trip, plan.shorter())
  if plan.edges.last() is some(edge) { viable_with_one_more(trip, plan.shorter(), edge) }
}

// So driven edges that aren't viable can't be mended by going on.
pub proof fn beginning_is_viable(trip: Trip, plan: Plan, count: Int) {
  require trip.is_viable(plan), trip.is_resumed_by(plan), 0 <= count <= trip.driven.size
  decreases plan.step_count() + trip.driven.size - count

  claim trip.is_viable(trip.after(count))

  if plan != trip.so_far() {
    shorter_is_viable(trip, plan)
    beginning_is_viable(trip, plan.shorter(), count)
  } else if count < trip.driven.size {
    beginning_is_viable(trip, plan, count + 1)
  }
}

proof fn zones_with_one_more(trip: Trip, plan: Plan, id: EdgeId) {
  spec network = trip.network

  require plan.is_placed(), Int(id) < network.edges.size

  spec next = network.edges[id].to
  claim legs_respect_zones(network, trip.nodes(plan.with_edge(id)), plan.positions)
    == (legs_respect_zones(network, trip.nodes(plan), plan.positions) and every zone: ZoneId {
      if trip.has_entered(plan, zone) { is_in(network, zone, next) }
    })

  walk_with_one_more(trip, plan.edges, id)
  routes.legs_with_one_more(trip.nodes(plan), plan.positions, next)
  prove every zone: ZoneId {
    passes_through(network, zone, trip.last_leg(plan) + [next])
      == (passes_through(network, zone, trip.last_leg(plan))
        or (trip.has_entered(plan, zone) and not is_in(network, zone, next)))
  } by {
    passes_with_one_node_more(network, zone, trip.last_leg(plan), next)
  }
}

proof fn zones_with_a_stop(trip: Trip, plan: Plan) {
  claim legs_respect_zones(trip.network, trip.nodes(plan), plan.with_stop().positions)
    == legs_respect_zones(trip.network, trip.nodes(plan), plan.positions)
  claim every zone: ZoneId { not trip.has_entered(plan.with_stop(), zone) }
}

proof fn passes_with_one_node_more(network: Network, zone: ZoneId, nodes: [NodeId], next: NodeId) {
  require nodes.size > 0

  claim passes_through(network, zone, nodes + [next])
    == (passes_through(network, zone, nodes)
      or (is_in(network, zone, nodes[nodes.size - 1])
        and not is_in(network, zone, next)
        and any node in nodes { not is_in(network, zone, node) }))
}

proof fn walk_with_one_more(trip: Trip, route: [EdgeId], id: EdgeId) {
  spec network = trip.network
  spec start = trip.start

  claim nodes_along(network, start, route + [id])
    == nodes_along(network, start, route) + [end_of(network, start, route + [id])]
  claim is_walk(network, start, route + [id])
    == (is_walk(network, start, route)
      and network.edges.get(Int(id))?.from == end_of(network, start, route))
}

proof fn bans_with_one_more(network: Network, route: [EdgeId], id: EdgeId) {
  claim avoids_bans(network, route + [id])
    == (avoids_bans(network, route) and not ends_with_ban(network, route + [id]))
}
