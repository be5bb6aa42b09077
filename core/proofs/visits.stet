// What holds of the visits while a search runs.

part of search

spec fn Search.is_sound(self, graph: StateGraph) -> Bool {
  @zone_sets.size > 0
    and @is_settled_free.items.size == graph.states.size
    and @indexes_only_settled_visits()
    and @first_leg <= @last_leg <= @trip.stops.size
    and can_reach(@trip, @last_leg)
    and (every visit in @visits { @describes(graph, visit) })
    and every visit in @queue.items() { @describes(graph, visit) }
}

// The visit's plan is viable, and all that the search stores about it is right.
spec fn Search.describes(self, graph: StateGraph, visit: Visit) -> Bool {
  @is_at(graph, visit.place, visit.plan)
    and visit.price == capped(cost_of(@trip.network, visit.plan.edges))
    and @trip.is_resumed_by(visit.plan)
    and visit.is_linked(@trip, @visits)
    and visit.place.leg <= @last_leg
}

spec fn Search.is_at(self, graph: StateGraph, place: Place, plan: Plan) -> Bool {
  Int(place.entered) < @zone_sets.size and spot_of(@zone_sets, place).holds(@trip, graph, plan)
}

spec fn lists_entered(trip: Trip, plan: Plan, zones: [ZoneId]) -> Bool {
  every zone: ZoneId { zones.has(zone) == trip.has_entered(plan, zone) }
}

// Both are at the same state in the same leg, and the rival is confined to no zone that `place`
// isn't.
spec fn Search.is_as_free(self, rival: Place, place: Place) -> Bool {
  rival.leg == place.leg
    and rival.state == place.state
    and @zone_sets.get(Int(rival.entered)) is some(rival_zones)
    and @zone_sets.get(Int(place.entered)) is some(zones)
    and every zone in rival_zones { zones.has(zone) }
}

spec fn Search.has_settled(self, place: Place) -> Bool {
  any settled in @visits { @is_as_free(settled.place, place) }
}

spec fn Visit.is_linked(self, trip: Trip, visits: [Visit]) -> Bool {
  @edge_count == @plan.edges.size - trip.driven.size
    and if @edge_count > 0 {
      visits.get(Int(@arrival.previous)) is some(previous)
        and @plan.edges == previous.plan.edges + [@arrival.edge]
    }
}

spec fn can_try(trip: Trip, graph: StateGraph, plan: Plan, move: Move) -> Bool {
  graph.is_right_after(trip.network, move, trip.start, plan.edges)
    and trip.network.edges.get(Int(move.edge))?.from == trip.end(plan)
}

spec fn Search.indexes_only_settled_visits(self) -> Bool {
  (every id, is_free in @is_settled_free.items {
    if is_free { has_visit(@visits, 0, id, no_zones) }
  })
    and (every key in @settled_free_later { has_visit(@visits, key.0, Int(key.1), no_zones) })
    and every key, sets in @confinements {
      every entered in sets { has_visit(@visits, key.0, Int(key.1), entered) }
    }
}

spec fn Search.has_indexed(self, place: Place) -> Bool {
  if place.entered != no_zones {
    @confinements.get((place.leg, place.state)) is some(sets) and sets.has(place.entered)
  } else if place.leg == 0 {
    @is_settled_free.items.get(Int(place.state)) == true
  } else {
    @settled_free_later.has((place.leg, place.state))
  }
}

spec fn has_visit(visits: [Visit], leg: Int, state: Int, entered: ZoneSetId) -> Bool {
  any visit in visits {
    visit.place.leg == leg and Int(visit.place.state) == state and visit.place.entered == entered
  }
}

// Each leg before this one can be driven, after those before it.
spec fn can_reach(trip: Trip, leg: Int) -> Bool {
  opaque

  claim if leg == 0 { result }

  every earlier in 0..leg {
    any plan: Plan { trip.ends_a_leg(plan) and plan.leg() == earlier }
  }
}

// Visits are settled from the best to the worst.
spec fn Search.is_in_order(self) -> Bool {
  is_heap(@queue.items(), is_better)
    and every visit in @queue.items() { @has_settled_none_worse_than(visit.plan) }
}

spec fn Search.has_settled_none_worse_than(self, plan: Plan) -> Bool {
  every settled in @visits { is_no_worse(@trip, settled.plan, plan) }
}

spec fn Search.frontier(self) -> Frontier {
  Frontier {
    trip: @trip,
    first_leg: @first_leg,
    gates: @gates,
    settled: @visits.map(visit => visit.plan),
    waiting: @queue.items().map(visit => visit.plan),
  }
}

// This visit was the best in the queue, and the frontier would be closed if it were put back.
spec fn Search.has_just_taken(self, visit: Visit) -> Bool {
  @has_settled_none_worse_than(visit.plan)
    and (every waiting in @queue.items() { is_no_worse(@trip, visit.plan, waiting.plan) })
    and @frontier_with(visit).is_closed()
}

spec fn Search.frontier_with(self, visit: Visit) -> Frontier {
  Frontier { ..@frontier(), waiting: @frontier().waiting + [visit.plan] }
}

// This visit was the last to be settled, and the frontier is closed but for its next steps.
spec fn Search.is_extending(self, visit: Visit) -> Bool {
  @visits.last() is some(last)
    and identical(last, visit)
    and @frontier().has_begun()
    and every at in 0..@visits.size - 1 { @frontier().has_extended(@visits[at].plan) }
}

proof fn outdone_by_a_settled_plan(search: Search, graph: StateGraph, place: Place, plan: Plan) {
  require search.is_sound(graph), search.is_at(graph, place, plan)
  require search.has_settled_none_worse_than(plan)

  claim if search.has_settled(place) { search.frontier().has_outdone(plan) }

  prove every rival in search.visits {
    if search.is_as_free(rival.place, place) { outdoes(search.trip, rival.plan, plan) }
  } by {
    unfold outdoes(search.trip, rival.plan, plan)
  }
}

proof fn more_zone_sets_keep_it_sound(was: Search, now: Search, graph: StateGraph) {
  require was.is_sound(graph), was.zone_sets.is_prefix_of(now.zone_sets)
  require identical(now, Search { ..was, zone_sets: now.zone_sets })

  claim now.is_sound(graph)
}

proof fn settling_keeps_cover(was: Search, now: Search, visit: Visit) {
  require was.frontier_with(visit).is_closed(), identical(now.visits, was.visits + [visit])
  require identical(now.trip, was.trip), identical(now.queue, was.queue)
  require now.first_leg == was.first_leg, identical(now.gates, was.gates)

  claim now.is_extending(visit)

  (before, after) = (was.frontier_with(visit), now.frontier())
  prove after.settled == before.settled + [visit.plan]
  prove every known in before.settled {
    every edge: EdgeId {
      before.covers(known.with_edge(edge)) and after.covers(known.with_edge(edge))
    }
  }
}

proof fn only_exits_are_viable(frontier: Frontier, plan: Plan, moves: [Move]) {
  spec trip = frontier.trip

  require trip.network.nodes.get(Int(trip.end(plan))) is some(node)
    and moves.map(move => move.edge) == node.exits
  require plan.is_placed(), every move in moves { frontier.covers(plan.with_edge(move.edge)) }

  claim every edge: EdgeId { frontier.covers(plan.with_edge(edge)) }
}

spec fn Place.number(self, state_count: Int) -> Int { state_number(state_count, @leg, Int(@state)) }

spec fn label_of(trip: Trip, state_count: Int, visit: Visit) -> Int {
  label(trip, visit.place.number(state_count), visit.plan, trip.network.zones.size)
}

spec fn have_distinct_labels(trip: Trip, state_count: Int, visits: [Visit]) -> Bool {
  opaque

  claim if visits.size == 0 { result }

  visits.all_distinct(visit => label_of(trip, state_count, visit))
}

spec fn label_limit(trip: Trip, state_count: Int) -> Int {
  label_count(state_number(state_count, trip.stops.size + 1, 0), trip.network.zones.size)
}

spec fn Search.labels_left(self) -> Int {
  max(label_limit(@trip, @is_settled_free.items.size) - @visits.size, 0)
}

// A settled visit with the same label would have outdone this one.
proof fn label_is_new(search: Search, graph: StateGraph, visit: Visit) {
  spec trip = search.trip
  spec count = graph.states.size

  require search.is_sound(graph),
    search.describes(graph, visit),
    not search.has_settled(visit.place)

  claim have_distinct_labels(trip, count, search.visits + [visit])

  prove every settled in search.visits {
    label_of(trip, count, settled) != label_of(trip, count, visit)
  } by {
    equal_labels_agree(
      trip,
      settled.place.number(count),
      settled.plan,
      visit.place.number(count),
      visit.plan,
      trip.network.zones.size,
    )
  }
}

proof fn labels_are_enough(trip: Trip, visits: [Visit], count: Int) {
  spec limit = label_limit(trip, count)

  require have_distinct_labels(trip, count, visits), visits.size > 0
  require every visit in visits {
    Int(visit.place.state) < count and visit.place.leg <= trip.stops.size
  }

  claim visits.size <= limit

  leg_count = trip.stops.size + 1
  number_count = state_number(count, leg_count, 0)
  prove every visit in visits { 0 <= label_of(trip, count, visit) < limit } by {
    label_is_in_range(
      trip,
      visit.place.number(count),
      visit.plan,
      number_count,
      trip.network.zones.size,
    )
  }

  pigeonhole_in_range(visits, visit => label_of(trip, count, visit), 0, limit)
}
