// What holds of the visits while a search runs.

part of search

spec fn Search.is_sound(self, graph: StateGraph) -> Bool {
  @zone_sets.size > 0
    and @zone_sets[0].size == 0
    and (every visit in @visits { @describes(graph, visit) })
    and every visit in @queue.items() { @describes(graph, visit) }
}

// The visit's route is viable, and all that the search stores about it is right.
spec fn Search.describes(self, graph: StateGraph, visit: Visit) -> Bool {
  visit.is_right(@trip, graph)
    and Int(visit.entered) < @zone_sets.size
    and lists_entered(@trip, visit.route, @zone_sets[visit.entered])
    and visit.is_linked(@visits)
}

spec fn Visit.is_right(self, trip: Trip, graph: StateGraph) -> Bool {
  trip.is_viable(@route)
    and graph.stands_for(trip.network, @state, trip.start, @route)
    and @price == capped(cost_of(trip.network, @route))
    and @edge_count == @route.size
}

spec fn lists_entered(trip: Trip, route: [EdgeId], zones: [ZoneId]) -> Bool {
  every zone: ZoneId { zones.has(zone) == trip.has_entered(route, zone) }
}

spec fn Visit.is_linked(self, visits: [Visit]) -> Bool {
  if @arrival is some(arrival) {
    visits.get(Int(arrival.previous)) is some(previous)
      and @route == previous.route + [arrival.edge]
  } else {
    @route.size == 0
  }
}

spec fn Visit.can_try(self, trip: Trip, graph: StateGraph, move: Move) -> Bool {
  graph.is_right_after(trip.network, move, trip.start, @route)
    and trip.network.edges.get(Int(move.edge))?.from == end_of(trip.network, trip.start, @route)
}
