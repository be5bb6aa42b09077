// What one leg's search hands on to the next. Every way to begin a leg is at or above one of its
// departures, and a departure that doesn't rest on a guess is a real way.

part of search

pub spec fn Departure.score(self) -> Score { Score { price: @price, edge_count: @edge_count } }

spec fn Departure.bound(self) -> Bound { Bound { state: @state, zones: @entered, score: @score() } }

// The departure's plan, once it has served the stop at which the leg begins.
spec fn Departure.plan_in(self, leg: Leg) -> Plan {
  if leg.number == 0 { @plan } else { @plan.with_stop() }
}

spec fn Departure.suits(self, leg: Leg) -> Bool {
  Int(@state) < leg.graph.states.size
    and are_in_order(@entered)
    and (every zone in @entered { Int(zone) < leg.trip.network.zones.size })
    and if @past is :known(_) { @bound().is_met_by(leg, @plan_in(leg)) }
}

pub spec fn can_begin(leg: Leg, departures: [Departure]) -> Bool {
  opaque

  (every departure in departures { departure.suits(leg) }) and every plan: Plan {
    if leg.is_begun_by(plan) { has_bound_for(leg, departures, plan) }
  }
}

spec fn has_bound_for(leg: Leg, departures: [Departure], plan: Plan) -> Bool {
  any departure in departures { departure.bound().holds_for(leg, plan) }
}

// The departure is at the end of this leg, and is a real way to get there unless it's a guess.
pub spec fn Departure.ends(self, leg: Leg) -> Bool {
  Int(@state) < leg.graph.states.size
    and @entered.size == 0
    and if @past is :known(_) {
      leg.is_ended_by(@plan) and leg.is_at(@state, @plan) and @score() == score_of(leg.trip, @plan)
    }
}

// The departure leads on from one of the earlier ones, and rests on the same guess, if any.
pub spec fn Departure.follows(self, earlier: [Departure]) -> Bool {
  match @past {
    :known(trail) => earlier.get(trail.departure) is some(began)
      and began.past is :known(_)
      and @plan.edges == began.plan.edges + trail.edges
    :guessed(_) => any began in earlier { began.past == @past }
  }
}

pub spec fn Departure.is_first_to_end(self, leg: Leg) -> Bool {
  every plan: Plan {
    if leg.is_ended_by(plan) { @score().is_at_most(score_of(leg.trip, plan)) }
  }
}

spec fn Departure.is_made_from(self, visit: Visit) -> Bool {
  @state == visit.place.state and @score() == visit.score()
}

// Each settled visit that's at the leg's target has one of these departures.
pub spec fn Search.has_reported(self, found: [Departure]) -> Bool {
  every visit in @visits {
    if @leg.ends_at(visit.place.state) {
      any departure in found { departure.is_made_from(visit) }
    }
  }
}

pub spec fn Search.has_arrived_at(self, state: StateId) -> Bool {
  any visit in @visits { visit.place.state == state }
}

// Each of these ways in has been reached, or has a guess that's no worse than any waiting visit.
spec fn Search.has_reached_or_guessed(self, ways: Set<StateId>, found: [Departure]) -> Bool {
  every state in ways {
    @has_arrived_at(state) or every waiting in @queue.items() {
      any guess in found {
        guess.state == state and guess.score().is_at_most(waiting.score())
      }
    }
  }
}

// Each plan that ends the leg does so at one of these states.
spec fn are_all_ways_in(leg: Leg, ways: Set<StateId>) -> Bool {
  opaque

  every plan: Plan {
    if leg.is_ended_by(plan) {
      any state in ways { leg.is_at(state, plan) }
    }
  }
}

proof fn no_way_in_is_left_out(leg: Leg, first: Departure, ways: Set<StateId>) {
  spec target = leg.trip.target(leg.number)

  require leg.graph.agrees_with(leg.trip.network), first.is_first_to_end(leg)
  require if first.edge_count == 0 { ways.has(fresh_state(target)) }
  require every id: StateId, state in leg.graph.states {
    if state.node == target and leg.graph.is_way_in(Int(id)) { ways.has(id) }
  }

  claim are_all_ways_in(leg, ways)

  prove every plan: Plan {
    if leg.is_ended_by(plan) {
      any state in ways { leg.is_at(state, plan) }
    }
  } by {
    one_leg.has_a_state(leg.trip, leg.graph, plan)
  }
}

// The first visit to be settled at the target is as good as any plan that gets there.
proof fn first_arrival_is_best(search: Search, first: Visit?) {
  spec leg = search.leg

  require search.is_under_way()
  require every visit in search.visits {
    if leg.ends_at(visit.place.state) { first is some(best) and identical(best, visit) }
  }

  require if first is some(best) {
    any visit in search.visits { identical(visit, best) }
  } else {
    search.queue.size == 0
  }

  claim every plan: Plan {
    if leg.is_ended_by(plan) {
      first is some(best) and best.score().is_at_most(score_of(leg.trip, plan))
    }
  } by {
    cheapest.is_settled_or_behind(search.frontier(), plan)
  }
}

// A plan that no settled visit holds for is no better than the next in the queue. So a guess holds
// for it, or else its state has been reached more cheaply.
proof fn arrivals_can_begin(search: Search, ways: Set<StateId>, found: [Departure]) {
  spec leg = search.leg

  require search.is_under_way(), search.has_reported(found), are_all_ways_in(leg, ways)
  require 0 <= leg.number < leg.trip.stops.size, every departure in found { departure.ends(leg) }
  require search.has_reached_or_guessed(ways, found)

  claim can_begin(Leg { ..leg, number: leg.number + 1 }, found)

  prove every plan: Plan {
    if leg.is_ended_by(plan) { has_arrival_for(leg, found, plan) }
  } by {
    arrivals_hold_for(search, ways, found, plan)
  }

  serving_the_stop(leg, found)
}

spec fn has_arrival_for(leg: Leg, found: [Departure], plan: Plan) -> Bool {
  any departure in found {
    leg.is_at(departure.state, plan) and departure.score().is_at_most(score_of(leg.trip, plan))
  }
}

proof fn arrivals_hold_for(search: Search, ways: Set<StateId>, found: [Departure], plan: Plan) {
  spec leg = search.leg

  require search.is_under_way(), search.has_reported(found), are_all_ways_in(leg, ways)
  require leg.is_ended_by(plan)
  require search.has_reached_or_guessed(ways, found)

  claim has_arrival_for(leg, found, plan)

  cheapest.is_settled_or_behind(search.frontier(), plan)
}

proof fn serving_the_stop(leg: Leg, found: [Departure]) {
  spec next = Leg { ..leg, number: leg.number + 1 }

  require 0 <= leg.number < leg.trip.stops.size, every departure in found { departure.ends(leg) }
  require every plan: Plan {
    if leg.is_ended_by(plan) { has_arrival_for(leg, found, plan) }
  }

  claim can_begin(next, found)

  prove every departure in found { departure.suits(next) } by {
    if departure.past is :known(_) { viable_with_a_stop(leg.trip, departure.plan) }
  }

  prove every plan: Plan {
    if next.is_begun_by(plan) { has_bound_for(next, found, plan) }
  } by {
    shorter = plan.shorter()
    viable_with_a_stop(leg.trip, shorter)
  }
}
