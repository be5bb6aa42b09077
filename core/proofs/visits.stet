// What holds of the visits while a search runs.

part of search

spec fn Search.is_sound(self, graph: StateGraph) -> Bool {
  @zone_sets.size > 0
    and @is_settled_free.items.size == graph.states.size
    and @indexes_only_settled_visits()
    and (every visit in @visits { @describes(graph, visit) })
    and every visit in @queue.items() { @describes(graph, visit) }
}

// The visit's route is viable, and all that the search stores about it is right.
spec fn Search.describes(self, graph: StateGraph, visit: Visit) -> Bool {
  visit.is_right(@trip, graph)
    and Int(visit.entered) < @zone_sets.size
    and lists_entered(@trip, visit.route, @zone_sets[visit.entered])
    and visit.is_linked(@visits)
}

spec fn Visit.is_right(self, trip: Trip, graph: StateGraph) -> Bool {
  trip.is_viable(@route)
    and graph.stands_for(trip.network, @state, trip.start, @route)
    and @price == capped(cost_of(trip.network, @route))
    and @edge_count == @route.size
}

spec fn lists_entered(trip: Trip, route: [EdgeId], zones: [ZoneId]) -> Bool {
  every zone: ZoneId { zones.has(zone) == trip.has_entered(route, zone) }
}

// Both are at the same state, and the rival is confined to no zone that the visit isn't.
spec fn Search.is_as_free(self, rival: Visit, visit: Visit) -> Bool {
  rival.state == visit.state
    and @zone_sets.get(Int(rival.entered)) is some(rival_zones)
    and @zone_sets.get(Int(visit.entered)) is some(zones)
    and every zone in rival_zones { zones.has(zone) }
}

spec fn Visit.is_linked(self, visits: [Visit]) -> Bool {
  if @arrival is some(arrival) {
    visits.get(Int(arrival.previous)) is some(previous)
      and @route == previous.route + [arrival.edge]
  } else {
    @route.size == 0
  }
}

spec fn Visit.can_try(self, trip: Trip, graph: StateGraph, move: Move) -> Bool {
  graph.is_right_after(trip.network, move, trip.start, @route)
    and trip.network.edges.get(Int(move.edge))?.from == end_of(trip.network, trip.start, @route)
}

spec fn Search.indexes_only_settled_visits(self) -> Bool {
  (every id, is_free in @is_settled_free.items {
    if is_free { has_visit(@visits, id, no_zones) }
  })
    and every state, sets in @confinements {
      every entered in sets { has_visit(@visits, Int(state), entered) }
    }
}

spec fn Search.has_indexed(self, visit: Visit) -> Bool {
  if visit.entered == no_zones {
    @is_settled_free.items.get(Int(visit.state)) == true
  } else {
    @confinements.get(visit.state) is some(sets) and sets.has(visit.entered)
  }
}

spec fn has_visit(visits: [Visit], state: Int, entered: ZoneSetId) -> Bool {
  any visit in visits { Int(visit.state) == state and visit.entered == entered }
}

// Visits are settled from the best to the worst.
spec fn Search.is_in_order(self) -> Bool {
  is_heap(@queue.items(), is_better)
    and every visit in @queue.items() { @has_settled_none_worse_than(visit) }
}

spec fn Search.has_settled_none_worse_than(self, visit: Visit) -> Bool {
  every settled in @visits { is_no_worse(@trip, settled.route, visit.route) }
}

spec fn Search.frontier(self) -> Frontier {
  Frontier {
    trip: @trip,
    settled: @visits.map(visit => visit.route),
    waiting: @queue.items().map(visit => visit.route),
  }
}

// This visit was the best in the queue, and the frontier would be closed if it were put back.
spec fn Search.has_just_taken(self, visit: Visit) -> Bool {
  @has_settled_none_worse_than(visit)
    and (every waiting in @queue.items() { is_no_worse(@trip, visit.route, waiting.route) })
    and @frontier_with(visit).is_closed()
}

spec fn Search.frontier_with(self, visit: Visit) -> Frontier {
  Frontier { ..@frontier(), waiting: @frontier().waiting + [visit.route] }
}

// This visit was the last to be settled, and the frontier is closed but for its moves.
spec fn Search.is_extending(self, visit: Visit) -> Bool {
  @visits.last() is some(last)
    and identical(last, visit)
    and @frontier().covers([])
    and every at in 0..@visits.size - 1 { @frontier().has_extended(@visits[at].route) }
}

proof fn outdone_by_a_settled_route(search: Search, graph: StateGraph, visit: Visit) {
  require search.is_sound(graph),
    search.describes(graph, visit),
    search.has_settled_none_worse_than(visit)

  claim if search.is_outdone(visit) returns true { search.frontier().has_outdone(visit.route) }

  prove every rival in search.visits {
    if search.is_as_free(rival, visit) { outdoes(search.trip, rival.route, visit.route) }
  } by {
    unfold outdoes(search.trip, rival.route, visit.route)
  }
}

proof fn settling_keeps_cover(was: Search, now: Search, visit: Visit) {
  require was.frontier_with(visit).is_closed(), identical(now.visits, was.visits + [visit])
  require identical(now.trip, was.trip), identical(now.queue, was.queue)

  claim now.is_extending(visit)

  (before, after) = (was.frontier_with(visit), now.frontier())
  prove after.settled == before.settled + [visit.route]
  prove every known in before.settled {
    every edge: EdgeId {
      before.covers(known + [edge]) and after.covers(known + [edge])
    }
  }
}

proof fn only_exits_are_viable(frontier: Frontier, route: [EdgeId], moves: [Move]) {
  spec trip = frontier.trip

  require trip.network.nodes.get(Int(end_of(trip.network, trip.start, route))) is some(node)
    and moves.map(move => move.edge) == node.exits
  require every move in moves { frontier.covers(route + [move.edge]) }

  claim every edge: EdgeId { frontier.covers(route + [edge]) }
}

spec fn label_of(trip: Trip, visit: Visit) -> Int {
  label(trip, Int(visit.state), visit.route, trip.network.zones.size)
}

spec fn have_distinct_labels(trip: Trip, visits: [Visit]) -> Bool {
  opaque

  claim if visits.size == 0 { result }

  visits.all_distinct(visit => label_of(trip, visit))
}

spec fn Search.labels_left(self) -> Int {
  max(label_count(@is_settled_free.items.size, @trip.network.zones.size) - @visits.size, 0)
}

// A settled visit with the same label would have outdone this one.
proof fn label_is_new(search: Search, graph: StateGraph, visit: Visit) {
  spec trip = search.trip

  require search.is_sound(graph), search.describes(graph, visit)
  require not any settled in search.visits { search.is_as_free(settled, visit) }

  claim have_distinct_labels(trip, search.visits + [visit])

  prove every settled in search.visits { label_of(trip, settled) != label_of(trip, visit) } by {
    equal_labels_agree(
      trip,
      Int(settled.state),
      settled.route,
      Int(visit.state),
      visit.route,
      trip.network.zones.size,
    )
  }
}

proof fn labels_are_enough(trip: Trip, visits: [Visit], state_count: Int) {
  spec limit = label_count(state_count, trip.network.zones.size)

  require have_distinct_labels(trip, visits), visits.size > 0
  require every visit in visits { Int(visit.state) < state_count }

  claim visits.size <= limit

  prove every visit in visits { 0 <= label_of(trip, visit) < limit } by {
    label_is_in_range(trip, Int(visit.state), visit.route, state_count, trip.network.zones.size)
  }

  pigeonhole_in_range(visits, visit => label_of(trip, visit), 0, limit)
}
