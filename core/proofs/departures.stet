// What it takes for some departures to begin a leg. Every way to begin it is at or above one of
// them, and one that doesn't rest on a guess is a real way.

part of departures

pub spec fn Departure.score(self) -> Score { Score { price: @price, edge_count: @edge_count } }

pub spec fn Departure.bound(self) -> Bound {
  Bound { state: @state, zones: @entered, score: @score() }
}

// The departure's plan, once it has served the stop at which the leg begins.
pub spec fn Departure.plan_in(self, leg: Leg) -> Plan {
  if leg.number == 0 { @plan } else { @plan.with_stop() }
}

pub spec fn Departure.suits(self, leg: Leg) -> Bool {
  Int(@state) < leg.graph.states.size
    and are_in_order(@entered)
    and (every zone in @entered { Int(zone) < leg.trip.network.zones.size })
    and if @past is :known(_) { @bound().is_met_by(leg, @plan_in(leg)) }
}

pub spec fn can_begin(leg: Leg, departures: [Departure]) -> Bool {
  opaque

  (every departure in departures { departure.suits(leg) }) and every plan: Plan {
    if leg.is_begun_by(plan) { has_bound_for(leg, departures, plan) }
  }
}

pub spec fn has_bound_for(leg: Leg, departures: [Departure], plan: Plan) -> Bool {
  any departure in departures { departure.bound().holds_for(leg, plan) }
}

// The departure is where the driven edges end, and is the only one that the first leg needs.
pub spec fn Departure.resumes(self, leg: Leg) -> Bool {
  can_begin(leg, [self]) and @past is :known(_) and @plan.edges == leg.trip.driven
}

// The departure is at the end of this leg, and is a real way to get there unless it's a guess.
pub spec fn Departure.ends(self, leg: Leg) -> Bool {
  Int(@state) < leg.graph.states.size
    and @entered.size == 0
    and if @past is :known(_) {
      leg.is_ended_by(@plan) and leg.is_at(@state, @plan) and @score() == score_of(leg.trip, @plan)
    }
}

// The departure leads on from one of the earlier ones, and rests on the same guess, if any.
pub spec fn Departure.follows(self, earlier: [Departure]) -> Bool {
  match @past {
    :known(trail) => earlier.get(trail.departure) is some(began)
      and began.past is :known(_)
      and @plan.edges == began.plan.edges + trail.edges
    :guessed(_) => any began in earlier { began.past == @past }
  }
}

pub spec fn Departure.is_first_to_end(self, leg: Leg) -> Bool {
  every plan: Plan {
    if leg.is_ended_by(plan) { @score().is_at_most(score_of(leg.trip, plan)) }
  }
}

// Each plan that ends the leg does so at one of these states.
pub spec fn are_all_ways_in(leg: Leg, ways: Set<StateId>) -> Bool {
  opaque

  every plan: Plan {
    if leg.is_ended_by(plan) {
      any state in ways { leg.is_at(state, plan) }
    }
  }
}

pub proof fn no_way_in_is_left_out(leg: Leg, first: Departure, ways: Set<StateId>) {
  spec target = leg.trip.target(leg.number)

  require leg.graph.agrees_with(leg.trip.network), first.is_first_to_end(leg)
  require if first.edge_count == 0 { ways.has(fresh_state(target)) }
  require every id: StateId, state in leg.graph.states {
    if state.node == target and leg.graph.is_way_in(Int(id)) { ways.has(id) }
  }

  claim are_all_ways_in(leg, ways)

  prove every plan: Plan {
    if leg.is_ended_by(plan) {
      any state in ways { leg.is_at(state, plan) }
    }
  } by {
    one_leg.has_a_state(leg.trip, leg.graph, plan)
  }
}

pub spec fn has_departure_after(leg: Leg, found: [Departure], plan: Plan) -> Bool {
  any departure in found {
    leg.is_at(departure.state, plan) and departure.score().is_at_most(score_of(leg.trip, plan))
  }
}

pub proof fn serving_the_stop(leg: Leg, found: [Departure]) {
  spec next = Leg { ..leg, number: leg.number + 1 }

  require 0 <= leg.number < leg.trip.stops.size, every departure in found { departure.ends(leg) }
  require every plan: Plan {
    if leg.is_ended_by(plan) { has_departure_after(leg, found, plan) }
  }

  claim can_begin(next, found)

  prove every departure in found { departure.suits(next) } by {
    if departure.past is :known(_) { viable_with_a_stop(leg.trip, departure.plan) }
  }

  prove every plan: Plan {
    if next.is_begun_by(plan) { has_bound_for(next, found, plan) }
  } by {
    shorter = plan.shorter()
    viable_with_a_stop(leg.trip, shorter)
  }
}
