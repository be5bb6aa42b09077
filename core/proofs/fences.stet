// Why a search may drop its earlier legs. Settled visits fence a leg in if every way through it
// meets one. They outdo whatever arrives later, so the search might as well have begun from them.

part of search

// A place with its zones written out, so that it keeps its meaning as the search goes on.
spec data Spot { leg: Int, state: StateId, zones: List<ZoneId> }

spec fn spot_of(zone_sets: [List<ZoneId>], place: Place) -> Spot {
  Spot { leg: place.leg, state: place.state, zones: zone_sets.get(Int(place.entered)) else [] }
}

spec fn Spot.holds(self, trip: Trip, graph: StateGraph, plan: Plan) -> Bool {
  trip.is_viable(plan)
    and @leg == plan.leg()
    and graph.stands_for(trip.network, @state, trip.start, plan.edges)
    and lists_entered(trip, plan, @zones)
}

spec fn Search.spots(self, places: Set<Place>) -> [Spot] {
  places.keys().map(place => spot_of(@zone_sets, place))
}

spec fn Search.knows(self, graph: StateGraph, leg: Int, places: Set<Place>) -> Bool {
  every place in places {
    place.leg == leg
      and Int(place.state) < graph.states.size
      and Int(place.entered) < @zone_sets.size
  }
}

spec fn Search.can_explore(
  self,
  network: Network,
  graph: StateGraph,
  leg: Int,
  target: NodeId,
) -> Bool {
  identical(@trip.network, network)
    and graph.agrees_with(network)
    and @trip.target(leg) == target
    and network.has_node(target)
}

// Every plan that begins this leg does so at one of the states.
spec fn are_all_arrivals(trip: Trip, graph: StateGraph, leg: Int, arrivals: [StateId]) -> Bool {
  opaque

  every plan: Plan {
    if trip.is_viable(plan) and plan.leg() == leg and plan.has_just_stopped() {
      any state in arrivals { Spot { leg, state, zones: [] }.holds(trip, graph, plan) }
    }
  }
}

// The spot isn't at its leg's target, and each edge that's viable from it leads to one of `spots`.
spec fn Spot.is_explored(self, trip: Trip, graph: StateGraph, spots: [Spot]) -> Bool {
  opaque

  (every plan: Plan {
    if @holds(trip, graph, plan) { not trip.is_at_target(plan) }
  }) and every edge: EdgeId { @leads_into(trip, graph, edge, spots) }
}

spec fn Spot.leads_into(self, trip: Trip, graph: StateGraph, edge: EdgeId, spots: [Spot]) -> Bool {
  opaque

  every plan: Plan {
    if @holds(trip, graph, plan) and trip.is_viable(plan.with_edge(edge)) {
      any next in spots { next.holds(trip, graph, plan.with_edge(edge)) }
    }
  }
}

// A settled plan outdoes each plan that resumes the trip and is at the spot.
spec fn Spot.is_outdone(self, trip: Trip, graph: StateGraph, settled: [Plan]) -> Bool {
  opaque

  every plan: Plan {
    if trip.is_resumed_by(plan) and @holds(trip, graph, plan) {
      any known in settled { outdoes(trip, known, plan) }
    }
  }
}

spec fn are_fenced(
  trip: Trip,
  graph: StateGraph,
  settled: [Plan],
  spots: [Spot],
  count: Int,
) -> Bool {
  every at, spot in spots {
    if at < count {
      spot.is_outdone(trip, graph, settled) or spot.is_explored(trip, graph, spots)
    }
  }
}

proof fn approaches_are_all_arrivals(trip: Trip, graph: StateGraph, leg: Int, arrivals: [StateId]) {
  spec stop = trip.target(leg - 1)

  require graph.agrees_with(trip.network)
  require if stop == trip.start { arrivals.has(fresh_state(trip.start)) }
  require every id, state in graph.states {
    if state.node == stop and graph.is_target(id) {
      any listed in arrivals { Int(listed) == id }
    }
  }

  claim are_all_arrivals(trip, graph, leg, arrivals)

  prove every plan: Plan {
    if trip.is_viable(plan) and plan.leg() == leg and plan.has_just_stopped() {
      any state in arrivals { Spot { leg, state, zones: [] }.holds(trip, graph, plan) }
    }
  } by {
    has_a_state(trip, graph, plan)
  }
}

spec fn is_state_of(trip: Trip, graph: StateGraph, state: StateId, edges: [EdgeId]) -> Bool {
  graph.stands_for(trip.network, state, trip.start, edges)
    and if edges.size == 0 { state == fresh_state(trip.start) } else { graph.is_target(Int(state)) }
}

proof fn has_a_state(trip: Trip, graph: StateGraph, plan: Plan) {
  require graph.agrees_with(trip.network), trip.is_viable(plan)
  decreases plan.step_count()

  claim any state: StateId { is_state_of(trip, graph, state, plan.edges) }

  if plan.edges.last() is some(edge) {
    shorter = plan.shorter()
    routes.is_one_step_longer(plan)
    cheapest.shorter_is_viable(trip, plan)
    has_a_state(trip, graph, shorter)
    if not plan.has_just_stopped() {
      viable_with_one_more(trip, shorter, edge)
      prove every state: StateId {
        if is_state_of(trip, graph, state, shorter.edges) {
          any next: StateId { is_state_of(trip, graph, next, plan.edges) }
        }
      } by {
        states.moves_are_right(graph, trip.network, state, trip.start, shorter.edges)
        states.moves_lead_to_targets(graph, trip.network, state)
        prove any move in graph.moves_from(state) { move.edge == edge }
        if graph.moves_from(state).first_where(move => move.edge == edge) is some(move) {
          prove is_state_of(trip, graph, move.target, plan.edges)
        }
      }
    }
  } else {
    states.fresh_state_is_right(graph, trip.network, trip.start)
    prove is_state_of(trip, graph, fresh_state(trip.start), plan.edges)
  }
}

// A plan that isn't outdone already is behind a waiting one, and so is behind each settled one too.
proof fn settled_place_is_outdone(search: Search, graph: StateGraph, place: Place) {
  spec spot = spot_of(search.zone_sets, place)
  spec frontier = search.frontier()

  require search.is_sound(graph), search.is_in_order(), frontier.is_closed()
  require place.leg > search.first_leg, search.has_settled(place)

  claim spot.is_outdone(search.trip, graph, frontier.settled)

  prove every plan: Plan {
    if search.trip.is_resumed_by(plan) and spot.holds(search.trip, graph, plan) {
      frontier.has_outdone(plan)
    }
  } by {
    cheapest.is_outdone_or_behind(frontier, plan)
    if frontier.is_ahead_of(plan) { outdone_by_a_settled_plan(search, graph, place, plan) }
  }
}

proof fn leads_into_more(trip: Trip, graph: StateGraph, spots: [Spot], more: [Spot]) {
  require spots.is_prefix_of(more)

  claim every spot: Spot {
    every edge: EdgeId {
      if spot.leads_into(trip, graph, edge, spots) { spot.leads_into(trip, graph, edge, more) }
    }
  }

  claim every spot: Spot {
    if spot.is_explored(trip, graph, spots) { spot.is_explored(trip, graph, more) }
  }
}

proof fn moves_explore(trip: Trip, graph: StateGraph, spot: Spot, spots: [Spot]) {
  require graph.agrees_with(trip.network), Int(spot.state) < graph.states.size
  require graph.states[spot.state].node != trip.target(spot.leg)
  require every move in graph.moves_from(spot.state) {
    spot.leads_into(trip, graph, move.edge, spots)
  }

  claim spot.is_explored(trip, graph, spots)
}

proof fn can_try_each_move(trip: Trip, graph: StateGraph, spot: Spot, move: Move) {
  require graph.agrees_with(trip.network), Int(spot.state) < graph.states.size
  require any listed in graph.moves_from(spot.state) { identical(listed, move) }

  claim every plan: Plan {
    if spot.holds(trip, graph, plan) { can_try(trip, graph, plan, move) }
  } by {
    states.moves_are_right(graph, trip.network, spot.state, trip.start, plan.edges)
  }
}

spec fn have_all_beginnings(trip: Trip, graph: StateGraph, leg: Int, spots: [Spot]) -> Bool {
  every plan: Plan {
    if trip.is_viable(plan) and plan.leg() == leg and plan.has_just_stopped() {
      any spot in spots { spot.holds(trip, graph, plan) }
    }
  }
}

proof fn settled_plans_are_a_fence(
  trip: Trip,
  graph: StateGraph,
  leg: Int,
  settled: [Plan],
  arrivals: [StateId],
  spots: [Spot],
) {
  require leg > 0, are_fenced(trip, graph, settled, spots, spots.size)
  require are_all_arrivals(trip, graph, leg, arrivals)
  require every state in arrivals { spots.has(Spot { leg, state, zones: [] }) }

  claim is_fence(trip, leg, settled)

  prove every plan: Plan {
    if cheapest.has_driven(trip, plan, leg) { passes_a_gate(trip, leg, settled, plan) }
  } by {
    is_outdone_or_inside(trip, graph, leg, settled, spots, plan)
  }
}

proof fn is_outdone_or_inside(
  trip: Trip,
  graph: StateGraph,
  leg: Int,
  settled: [Plan],
  spots: [Spot],
  plan: Plan,
) {
  require 0 < leg <= plan.leg(), trip.is_resumed_by(plan), trip.is_viable(plan)
  require are_fenced(trip, graph, settled, spots, spots.size),
    have_all_beginnings(trip, graph, leg, spots)
  decreases plan.step_count()

  claim passes_a_gate(trip, leg, settled, plan)
    or (not cheapest.has_driven(trip, plan, leg) and any spot in spots {
      spot.holds(trip, graph, plan) and spot.is_explored(trip, graph, spots)
    })

  shorter = plan.shorter()
  routes.is_one_step_longer(plan)
  cheapest.shorter_is_viable(trip, plan)
  if shorter.leg() >= leg {
    is_outdone_or_inside(trip, graph, leg, settled, spots, shorter)
  }
}
