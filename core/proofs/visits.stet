// What holds of the visits while a leg is searched, and why there can only be so many.

part of search

spec fn Visit.score(self) -> Score { Score { price: @price, edge_count: @edge_count } }

spec fn Visit.bound(self) -> Bound {
  Bound { state: @place.state, zones: @zones, score: @score() }
}

// The search has this trip's network, and this graph, which was prepared from it.
pub spec fn Search.is_for(self, trip: Trip, graph: StateGraph) -> Bool {
  identical(@leg.trip, trip)
    and identical(@leg.graph, graph)
    and identical(@network, trip.network)
    and identical(@graph, graph)
    and @graph.agrees_with(@network)
    and @ways_in.agrees_with(@network, @graph)
}

// What the code knows of its leg agrees with what the proof does.
pub spec fn Search.is_on_its_leg(self) -> Bool {
  @is_for(@leg.trip, @leg.graph)
    and @leg.number == @leg_number
    and @leg.trip.target(@leg_number) == @target
    and @network.has_node(@target)
}

// All that Dijkstra's algorithm keeps true between its steps.
pub spec fn Search.is_under_way(self) -> Bool {
  @is_sound() and @is_best_first() and @frontier().is_closed()
}

spec fn Search.is_sound(self) -> Bool {
  (every visit in @visits { @describes(visit) })
    and every visit in @queue.items() { @describes(visit) }
}

// Unless it rests on a guess, the visit has a plan, and all that's stored about that is right.
spec fn Search.describes(self, visit: Visit) -> Bool {
  Int(visit.place.state) < @leg.graph.states.size
    and @zone_sets.lists.get(Int(visit.place.entered)) == visit.zones
    and @departures.get(visit.departure) is some(began)
    and if began.past is :known(_) {
      visit.bound().is_met_by(@leg, visit.plan) and visit.is_linked(began, @visits)
    }
}

spec fn Visit.is_linked(self, began: Departure, visits: [Visit]) -> Bool {
  if @edge_count > began.edge_count {
    visits.get(Int(@link.previous)) is some(previous)
      and previous.departure == @departure
      and previous.edge_count == @edge_count - 1
      and @plan.edges == previous.plan.edges + [@link.edge]
  } else {
    @edge_count == began.edge_count and @plan.edges == began.plan.edges
  }
}

// Both are at the same state, and the rival is confined to no zone that `place` isn't.
spec fn Search.is_as_free(self, rival: Place, place: Place) -> Bool {
  rival.state == place.state
    and @zone_sets.lists.get(Int(rival.entered)) is some(rival_zones)
    and @zone_sets.lists.get(Int(place.entered)) is some(zones)
    and every zone in rival_zones { zones.has(zone) }
}

spec fn Search.has_settled(self, place: Place) -> Bool {
  any settled in @visits { @is_as_free(settled.place, place) }
}

spec fn Search.indexes_only_settled_visits(self) -> Bool {
  (every id, is_free in @is_settled_free.items {
    if is_free { has_visit(@visits, id, no_zones) }
  })
    and every state, sets in @confinements {
      every entered in sets { has_visit(@visits, Int(state), entered) }
    }
}

spec fn Search.has_indexed(self, place: Place) -> Bool {
  Int(place.state) < @is_settled_free.items.size
    and Int(place.entered) < @zone_sets.lists.size
    and if place.entered == no_zones {
      @is_settled_free.items[Int(place.state)]
    } else {
      @confinements.get(place.state) is some(sets) and sets.has(place.entered)
    }
}

spec fn has_visit(visits: [Visit], state: Int, entered: ZoneSetId) -> Bool {
  any visit in visits {
    Int(visit.place.state) == state and visit.place.entered == entered
  }
}

// Visits are settled from the best to the worst.
spec fn Search.is_best_first(self) -> Bool {
  is_heap(@queue.items(), is_better)
    and every visit in @queue.items() { @has_settled_none_worse_than(visit.score()) }
}

spec fn Search.has_settled_none_worse_than(self, score: Score) -> Bool {
  every settled in @visits { settled.score().is_at_most(score) }
}

spec fn Search.frontier(self) -> Frontier {
  Frontier {
    leg: @leg,
    settled: @visits.map(visit => visit.bound()),
    waiting: @queue.items().map(visit => visit.bound()),
  }
}

// This visit was the best in the queue, and the frontier would be closed if it were put back.
spec fn Search.has_just_taken(self, visit: Visit) -> Bool {
  @describes(visit)
    and @has_settled_none_worse_than(visit.score())
    and (every waiting in @queue.items() { visit.score().is_at_most(waiting.score()) })
    and @frontier_with(visit).is_closed()
}

spec fn Search.frontier_with(self, visit: Visit) -> Frontier {
  Frontier { ..@frontier(), waiting: @frontier().waiting + [visit.bound()] }
}

// This visit was the last to be settled, and the frontier is closed but for its moves.
spec fn Search.is_extending(self, visit: Visit) -> Bool {
  @visits.last() is some(last)
    and identical(last, visit)
    and @has_settled_none_worse_than(visit.score())
    and @frontier().covers_beginnings()
    and every at in 0..@visits.size - 1 { @frontier().has_extended(@visits[at].bound()) }
}

proof fn outdone_visit_is_kept(search: Search, visit: Visit) {
  require search.is_sound(), search.describes(visit)
  require search.has_settled_none_worse_than(visit.score())

  claim if search.has_settled(visit.place) { search.frontier().has_kept(visit.bound()) }
}

spec fn label_of(visit: Visit, zone_count: Int) -> Int {
  label(Int(visit.place.state), visit.zones, zone_count)
}

spec fn have_distinct_labels(visits: [Visit], zone_count: Int) -> Bool {
  opaque

  claim if visits.size == 0 { result }

  visits.all_distinct(visit => label_of(visit, zone_count))
}

spec fn Search.zone_count(self) -> Int { @leg.trip.network.zones.size }

spec fn Search.labels_left(self) -> Int {
  max(label_count(@leg.graph.states.size, @zone_count()) - @visits.size, 0)
}

// A settled visit with the same label would have outdone this one.
proof fn label_is_new(search: Search, visit: Visit) {
  spec count = search.zone_count()

  require search.is_sound(), search.describes(visit), not search.has_settled(visit.place)

  claim have_distinct_labels(search.visits + [visit], count)

  prove every settled in search.visits { label_of(settled, count) != label_of(visit, count) } by {
    equal_labels_agree(
      Int(settled.place.state),
      settled.zones,
      Int(visit.place.state),
      visit.zones,
      count,
    )
  }
}

proof fn labels_are_enough(visits: [Visit], state_count: Int, zone_count: Int) {
  spec limit = label_count(state_count, zone_count)

  require have_distinct_labels(visits, zone_count), visits.size > 0, zone_count >= 0
  require every visit in visits { Int(visit.place.state) < state_count }

  claim visits.size <= limit

  prove every visit in visits { 0 <= label_of(visit, zone_count) < limit } by {
    label_is_in_range(Int(visit.place.state), visit.zones, state_count, zone_count)
  }

  pigeonhole_in_range(visits, visit => label_of(visit, zone_count), 0, limit)
}
