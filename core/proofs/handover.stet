// Why a leg's search misses no way to begin the next, even where it guesses.

part of search

spec fn Visit.is_reported_by(self, departure: Departure) -> Bool {
  departure.state == @place.state and departure.score() == @score()
}

// Each settled visit that's at the leg's target has one of these departures.
pub spec fn Search.has_reported(self, found: [Departure]) -> Bool {
  every visit in @visits {
    if @leg.ends_at(visit.place.state) {
      any departure in found { visit.is_reported_by(departure) }
    }
  }
}

pub spec fn Search.has_reached_state(self, state: StateId) -> Bool {
  any visit in @visits { visit.place.state == state }
}

// These are real departures from the leg's target, unless they rest on an earlier leg's guess, and
// they leave out no visit that has been settled there.
pub spec fn Search.has_found(self, found: [Departure]) -> Bool {
  @has_reported(found)
    and every departure in found { departure.ends(@leg) and departure.follows(@departures) }
}

// One of these departures is at the state, and is no worse than any visit that's still waiting.
spec fn Search.has_guessed(self, state: StateId, found: [Departure]) -> Bool {
  every waiting in @queue.items() {
    any guess in found {
      guess.state == state and guess.score().is_at_most(waiting.score())
    }
  }
}

spec fn Search.has_reached_or_guessed(self, ways: Set<StateId>, found: [Departure]) -> Bool {
  every state in ways { @has_reached_state(state) or @has_guessed(state, found) }
}

// The first visit to be settled at the target is as good as any plan that gets there.
proof fn first_at_target_is_best(search: Search, first: Visit?) {
  spec leg = search.leg

  require search.is_under_way()
  require every visit in search.visits {
    if leg.ends_at(visit.place.state) { first is some(best) and identical(best, visit) }
  }

  require if first is some(best) {
    any visit in search.visits { identical(visit, best) }
  } else {
    search.queue.size == 0
  }

  claim every plan: Plan {
    if leg.is_ended_by(plan) {
      first is some(best) and best.score().is_at_most(score_of(leg.trip, plan))
    }
  } by {
    cheapest.is_settled_or_behind(search.frontier(), plan)
  }
}

// A plan that no settled visit holds for is no better than the next in the queue. So a guess holds
// for it, or else its state has been reached more cheaply.
proof fn next_leg_can_begin(search: Search, ways: Set<StateId>, found: [Departure]) {
  spec leg = search.leg

  require search.is_under_way(), search.has_reported(found), are_all_ways_in(leg, ways)
  require 0 <= leg.number < leg.trip.stops.size, every departure in found { departure.ends(leg) }
  require search.has_reached_or_guessed(ways, found)

  claim can_begin(Leg { ..leg, number: leg.number + 1 }, found)

  prove every plan: Plan {
    if leg.is_ended_by(plan) { has_departure_after(leg, found, plan) }
  } by {
    found_departure_holds_for(search, ways, found, plan)
  }

  serving_the_stop(leg, found)
}

proof fn found_departure_holds_for(
  search: Search,
  ways: Set<StateId>,
  found: [Departure],
  plan: Plan,
) {
  spec leg = search.leg

  require search.is_under_way(), search.has_reported(found), are_all_ways_in(leg, ways)
  require search.has_reached_or_guessed(ways, found), leg.is_ended_by(plan)

  claim has_departure_after(leg, found, plan)

  cheapest.is_settled_or_behind(search.frontier(), plan)
}
