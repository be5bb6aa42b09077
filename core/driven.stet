// Finds where a trip's first leg begins. For one that's under way, that's the state that its driven
// edges lead to. So it keeps their history, and the zones that they've entered.

import ./departures { Departure, Trail }
import ./networks { EdgeId, Network, NodeId }
import ./places { Place, ZoneSets }
import ./proofs/one_leg { Leg }
import ./proofs/trips { Trip }
import ./routes { Plan, Violation, cost_of }
import ./states { Price, StateGraph, add_prices, capped, fresh_state }

// Returns the departure of a trip that has driven nothing yet.
pub fn first_departure(
  trip: ProofOnly<Trip>,
  graph: ProofOnly<StateGraph>,
  start: NodeId,
) -> Departure {
  spec leg = Leg { trip, graph, number: 0 }

  proved require graph.agrees_with(trip.network) and trip.network.has_node(start)
  proved require trip.start == start and trip.driven.size == 0
  claim result.resumes(leg)

  Departure {
    state: fresh_state(start),
    price: 0,
    past: :known(Trail {}),
    plan: proof_only(trip.so_far()),
  }
}

// Returns where the driven edges lead, or none if they've entered a zone that the finish is
// outside. If they aren't legal, it fails as assessing them does.
pub fn retrace(
  network: Network,
  graph: StateGraph,
  start: NodeId,
  driven: [EdgeId],
  finish: NodeId,
) -> Departure? fails Violation {
  spec trip = Trip { network, start, driven, stops: [], finish }
  spec leg = Leg { trip, graph, number: 0 }

  proved require graph.agrees_with(network) and network.has_node(start) and network.has_node(finish)
  claim succeeds == routes.is_legal(network, start, driven)
  claim if fails violation { routes.violates(network, start, driven, violation) }
  claim if succeeds and result is some(first) { first.resumes(leg) }
  claim every plan: Plan {
    if trip.is_resumed_by(plan) and trip.is_viable(plan) { succeeds and result is not none }
  }

  var zone_sets = ZoneSets.new(network)
  var place = Place { state: fresh_state(start) }
  var price: Price = 0
  for done, edge in driven {
    invariant zone_sets.is_at(leg, place, trip.after(done))
    invariant price == capped(cost_of(network, driven[..done]))

    spec plan = trip.after(done)
    prove trip.after(done + 1) == plan.with_edge(edge)
    prove every whole: Plan {
      if trip.is_resumed_by(whole) and trip.is_viable(whole) {
        trip.is_viable(plan.with_edge(edge))
      }
    } by {
      trips.beginning_is_viable(trip, whole, done + 1)
    }

    proof states.moves_are_right(graph, network, place.state, start, plan.edges)
    if graph.find_move(proof_only(network), place.state, edge) is some(move)
        and zone_sets.place_after(network, proof_only(leg), place, move, finish) is some(next) {
      place = next
      price = add_prices(price, move.price)
    } else {
      // A move doesn't know which rule or zone forbids it. Checking the edges only here spares a
      // legal trip from being checked twice.
      routes.check(network, start, driven)
      return none
    }
  }

  first = Departure {
    state: place.state,
    entered: zone_sets.lists[place.entered],
    price,
    past: :known(Trail {}),
    plan: proof_only(trip.so_far()),
  }

  prove first.bound().is_met_by(leg, trip.so_far())
  prove first.bound().holds_for(leg, trip.so_far())
  proof routes.has_one_leg(network, start, trip.end(trip.so_far()), trip.so_far())
  first
}
