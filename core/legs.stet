// Finds a round by searching its legs one at a time. A plain route is a round with one leg.
//
// A leg can't end at its first arrival, since a dearer one may suit the next leg better. Nor can it
// wait for them all, since some may be far away, or never come. So it goes on for a while, and then
// guesses that each way into its stop that it hasn't found is the very next thing that it would
// find. No guess is too dear, so an arrival that beats them all is really the best.
//
// If a later leg's best arrival rests on a guess, the leg that guessed is searched again, for
// longer. That's rare, since few ways into a stop save more than it costs to reach them.
// A leg's effort grows to the work that it has done, so that it also says what going back costs.

part proofs/legs

import ./departures { Departure, Trail, can_begin }
import ./networks { EdgeId, Network, NodeId }
import ./proofs/one_leg { Leg }
import ./proofs/trips { Trip, is_no_worse }
import ./routes { Plan }
import ./search { Effort, Search, endless_effort }
import ./states { StateGraph }
import ./ways_in { WaysIn }

// No legal round covers the legs from 0 to this one, though one covers those before it.
pub data NoRound { leg: Size }

NoRound is Shown {
  fn text(self) -> Text { "there's no legal round, since leg {@leg} can't be driven" }
}

// This is enough to drive around a few blocks, so that a short leg is seldom searched twice.
const usual_effort: Effort = 500

// Returns the edges of a cheapest legal way on from `first`, through the stops to the finish. The
// effort only affects speed.
pub fn cheapest_edges(
  network: Network,
  graph: StateGraph,
  ways_in: WaysIn,
  trip: ProofOnly<Trip>,
  take first: Departure,
  stops: [NodeId],
  finish: NodeId,
  first_effort: Effort = usual_effort,
) -> List<EdgeId> fails NoRound {
  spec driven = trip.driven

  proved require identical(trip.network, network) and trip.stops == stops and trip.finish == finish
  proved require first.resumes(Leg { trip, graph, number: 0 })
  proved require graph.agrees_with(network) and network.has_node(finish)
  proved require ways_in.agrees_with(network, graph)
  proved require every stop in stops { network.has_node(stop) }
  claim if succeeds {
    any plan: Plan { plan.edges == driven + result and trip.is_made_by(plan) }
  }

  claim every other: Plan {
    if trip.is_made_by(other) {
      succeeds and is_no_worse(trip, Plan { edges: driven + result, positions: [] }, other)
    }
  }

  claim if fails failure {
    failure.leg <= stops.size and can_reach(trip, failure.leg) and every plan: Plan {
      if trip.ends_a_leg(plan) { plan.leg() < failure.leg }
    }
  }

  claim terminates

  var search = Search.new(network, graph, ways_in, trip)

  // The ways to begin each leg, as far as the one that's searched next.
  var departures: List<List<Departure>> = [[first]]
  var efforts = List.filled(stops.size + 1, first_effort)
  loop {
    invariant 0 < departures.size <= efforts.size and efforts.size == stops.size + 1
    invariant can_reach(trip, departures.size - 1) and begin_their_legs(trip, graph, departures)
    invariant are_linked(driven, departures) and can_be_mended(departures, efforts)
    invariant search.is_for(trip, graph)
    decreases (effort_left(efforts), efforts.size - departures.size)

    leg = departures.size - 1
    search.begin(leg, stops.get(leg) else finish, departures[leg])
    best = search.best_next_departure(departures[leg]) else {
      proof no_later_leg_ends(search.leg)
      fail NoRound { leg }
    }

    match best.past {
      :known(trail) if leg == stops.size => return edges_of(proof_only(driven), departures, trail)
      :known(_) => {
        next = search.next_departures(departures[leg], best, efforts[leg])
        efforts[leg] = max(efforts[leg], search.work())
        departures.push(next)
      }
      :guessed(guesser) => {
        efforts[leg] = max(efforts[leg], search.work())
        departures.truncate(raise_efforts(edit efforts, guesser, leg) + 1)
      }
    }
  }
}

// Gives more effort to a leg whose guess won at the end of `leg`, and to those around it. Returns
// the first of them, from which the round has to be searched again.
fn raise_efforts(edit efforts: List<Effort>, guesser: Size, leg: Size) -> Size {
  proved require guesser < leg < efforts.size and efforts[guesser] < endless_effort
  claim result <= guesser and efforts.size == old efforts.size
  claim every earlier in 0..result { efforts[earlier] == (old efforts)[earlier] }
  claim effort_left(efforts) < effort_left(old efforts)

  // Going back costs as much as the legs since the guess, so it has to buy more new work than that.
  redone = efforts[guesser..leg + 1]
  mean = redone.sum(spent => i128(spent)) / redone.size
  effort = Effort(min(4 * max(efforts[guesser], mean), endless_effort))

  // If one guess has lasted over several stops, earlier ones may too. Going back twice as far
  // saves coming back for each.
  first = max(guesser - (leg - 1 - guesser), 0)
  for earlier in first..leg { efforts[earlier] = max(efforts[earlier], effort) }
  first
}

// Returns the edges that the legs add to the driven ones, given the trail of the last.
fn edges_of(
  driven: ProofOnly<List<EdgeId>>,
  departures: [List<Departure>],
  last: Trail,
) -> List<EdgeId> {
  proved require are_linked(driven, departures)
    and is_known(departures, departures.size - 1, last.departure)

  spec whole = departures[departures.size - 1][last.departure].plan.edges + last.edges
  claim driven + result == whole

  var edges = last.edges.reversed(), chosen = last.departure
  for leg in reverse 1..departures.size {
    invariant is_known(departures, leg - 1, chosen)
    invariant departures[leg - 1][chosen].plan.edges + edges.reversed() == whole

    :known(trail) = departures[leg][chosen].past else never
    edges.append(trail.edges.reversed())
    chosen = trail.departure
  }

  edges.reverse()
  edges
}
