// Dijkstra's algorithm over states, for one leg at a time. A node may have several states, so a
// route may pass it twice. core/handover.stet has the calls that run it and report what it finds.

part handover, proofs/handover, proofs/visits

import ./departures {
  Departure, Past, Trail, are_all_ways_in, can_begin, has_bound_for, has_departure_after,
  no_way_in_is_left_out, serving_the_stop,
}
import ./networks { EdgeId, Network, NodeId, ZoneId }
import ./places { Place, ZoneSetId, ZoneSets, no_zones }
import ./proofs/cheapest { Bound, Frontier, keeps_cover }
import ./proofs/labels { equal_labels_agree, label, label_count, label_is_in_range }
import ./proofs/one_leg { Leg }
import ./proofs/trips { Score, Trip, score_of }
import ./routes { Plan }
import ./states { Move, Price, StateGraph, StateId, add_prices, fresh_state }
import ./ways_in { WaysIn }
import ./zone_lists { is_subset }

type VisitId = index of Search.visits

// One way to reach a place.
type Visit {
  place: Place,
  price: Price,
  edge_count: u32,
  departure: u32,

  // This means nothing at a departure. An optional would make the queue larger and slower.
  link: Link = Link { previous: VisitId(0), edge: EdgeId(0) },
  zones: ProofOnly<List<ZoneId>>,  // Those that it has entered.
  plan: ProofOnly<Plan>,
}

// The visit before, and the edge that leads on from it.
type Link { previous: VisitId, edge: EdgeId }

// All the legs of a round share one, since a new table for each would cost the whole map.
pub type Search {
  network: read Network,
  graph: read StateGraph,
  ways_in: read WaysIn,

  // The leg that's being searched. These mean nothing until one has begun.
  leg_number: Size = 0,
  target: NodeId = NodeId(0),
  pub readonly leg: ProofOnly<Leg>,
  pub readonly departures: ProofOnly<List<Departure>> = proof_only([]),

  queue: Heap<Visit> = Heap(),
  visits: List<Visit> = [],  // Those that are known to be the best.
  zone_sets: ZoneSets,
  edges_traced: u32 = 0,

  // Whether each state has a settled visit that has entered no zone. No later visit can beat that.
  is_settled_free: SideTable<StateId, Bool>,

  // The zones that each of a state's other settled visits is confined to.
  confinements: Map<StateId, List<ZoneSetId>> = Map(),
}
  // These make `is_outdone` exact, so that no visit is settled twice and the search ends.
  claim @zone_sets.zone_count == @zone_count()
    and @is_settled_free.items.size == @leg.graph.states.size
  claim every visit in @visits { @has_indexed(visit.place) }
  claim @indexes_only_settled_visits()
  claim have_distinct_labels(@visits, @zone_count())

pub fn Search.new(
  network: Network,
  graph: StateGraph,
  ways_in: WaysIn,
  trip: ProofOnly<Trip>,
) -> Search {
  proved require identical(trip.network, network)
  proved require graph.agrees_with(network) and ways_in.agrees_with(network, graph)
  claim result.is_for(trip, graph)

  Search {
    network,
    graph,
    ways_in,
    leg: proof_only(Leg { trip, graph, number: 0 }),
    zone_sets: ZoneSets.new(network),
    is_settled_free: SideTable.filled(graph.states, false),
  }
}

// Forgets the last leg, and begins one from these departures.
pub fn Search.begin(edit self, leg_number: Size, target: NodeId, departures: [Departure]) {
  spec leg = Leg { ..old @leg, number: leg_number }

  proved require @is_for(@leg.trip, @leg.graph)
    and can_begin(Leg { ..@leg, number: leg_number }, departures)
  proved require @leg.trip.target(leg_number) == target and @leg.trip.network.has_node(target)
  claim identical(@leg, leg) and identical(@departures, departures)
  claim @is_on_its_leg() and @is_under_way() and @has_reported([])

  @clear(proof_only(leg), proof_only(departures))
  @leg_number = leg_number
  @target = target
  for number, departure in departures {
    invariant @is_on_its_leg() and @is_sound() and @is_best_first()
    invariant every done in 0..number { @frontier().waiting.has(departures[done].bound()) }

    prove departure.suits(leg)
    place = Place { state: departure.state, entered: @zone_sets.add(departure.entered) }
    @enqueue(Visit {
      place,
      price: departure.price,
      edge_count: departure.edge_count,
      departure: u32.of(number) else panic("a leg has under 2^32 departures"),
      zones: proof_only(departure.entered),
      plan: proof_only(departure.plan_in(leg)),
    })
  }

  prove every plan: Plan {
    if leg.is_begun_by(plan) { @frontier().covers(plan) }
  } by {
    prove has_bound_for(leg, departures, plan)
  }
}

fn Search.clear(edit self, leg: ProofOnly<Leg>, departures: ProofOnly<List<Departure>>) {
  proved require identical(leg.trip, @leg.trip) and identical(leg.graph, @leg.graph)
  claim identical(@leg, leg) and identical(@departures, departures)
  claim @visits.size == 0 and @queue.size == 0

  for done, visit in @visits {
    invariant every id, is_free in @is_settled_free.items {
      if is_free { has_visit(@visits[done..], id, no_zones) }
    }

    @is_settled_free[visit.place.state] = false
  }

  @visits.clear()
  @queue.clear()
  @zone_sets.clear()
  @confinements = Map()
  @edges_traced = 0
  @leg = leg
  @departures = departures
}

// What this leg's search has cost so far.
pub fn Search.work(self) -> Int {
  claim 0 <= result < endless_effort

  @visits.size + @edges_traced
}

// Settles visits until one is at the target, unless the queue runs out or the work reaches `limit`.
inline fn Search.settle_until_target(edit self, limit: Int) -> Visit? {
  proved require @is_on_its_leg() and @is_under_way()
  claim @is_on_its_leg()
    and identical(@leg, old @leg)
    and identical(@departures, old @departures)
    and @is_under_way()
  claim (old @visits).is_prefix_of(@visits)
  claim every at in old @visits.size..@visits.size {
    if @leg.ends_at(@visits[at].place.state) {
      result is some(visit) and identical(visit, @visits[at])
    }
  }

  claim if result is some(visit) {
    identical(@visits.last(), visit)
      and @leg.ends_at(visit.place.state)
      and @labels_left() < (old self).labels_left()
  } else {
    @queue.size == 0 or limit < endless_effort
  }

  while @work() < limit {
    decreases (@labels_left(), @queue.size)

    visit = try @take_best()
    if @is_outdone(visit.place) {
      proof outdone_visit_is_kept(self, visit)
      proof keeps_cover(@frontier_with(visit), @frontier())
      continue
    }

    // A round may also drive past its stop, and serve it later.
    @extend(visit, @settle(visit))
    if @graph.states[visit.place.state].node == @target { return visit }
  }

  none
}

inline fn Search.take_best(edit self) -> Visit? {
  proved require @is_under_way()
  claim identical(self, Search { ..old self, queue: @queue })
  claim @is_sound() and @is_best_first()
  claim if result is some(best) {
    @has_just_taken(best) and @queue.size < old @queue.size
  } else {
    @queue.size == 0 and @frontier().is_closed()
  }

  taken = try @queue.pop(is_better)
  proof keeps_cover((old self).frontier(), @frontier_with(taken))
  taken
}

// Queues the visits that lead on from one that has just been settled.
inline fn Search.extend(edit self, visit: Visit, previous: VisitId) {
  proved require @is_on_its_leg() and Int(previous) == @visits.size - 1
  proved require @is_sound() and @is_best_first() and @is_extending(visit)
  claim identical(self, Search { ..old self, queue: @queue, zone_sets: @zone_sets })
  claim @is_under_way()

  moves = @graph.moves_from(visit.place.state)
  for done, move in moves {
    invariant @is_sound() and @is_best_first() and @is_extending(visit)
    invariant every at in 0..done { @frontier().has_tried(visit.bound(), moves[at].edge) }

    spec before = @frontier()
    @try_move(visit, previous, move)
    proof keeps_cover(before, @frontier())
  }

  proof cheapest.moves_extend(@frontier(), visit.bound())
}

// Queues the visit that this move leads to, unless it's illegal or can't be the best.
inline fn Search.try_move(edit self, visit: Visit, previous: VisitId, move: Move) {
  proved require @is_on_its_leg() and @is_sound() and @is_best_first()
  proved require Int(previous) < @visits.size and identical(@visits[previous], visit)
  proved require @has_settled_none_worse_than(visit.score())
  proved require any listed in @graph.moves_from(visit.place.state) { identical(listed, move) }
  claim identical(self, Search { ..old self, queue: @queue, zone_sets: @zone_sets })
  claim @is_sound() and @is_best_first()
  claim every bound in (old self).frontier().waiting { @frontier().waiting.has(bound) }
  claim @frontier().has_tried(visit.bound(), move.edge)

  proof one_leg.can_try_each_move(@leg, visit.place.state, move)
  place = @zone_sets.place_after(@network, @leg, visit.place, move, @target) else return
  next = Visit {
    place,
    price: add_prices(visit.price, move.price),
    edge_count: visit.edge_count.checked_add(1) else panic("a route has under 2^32 edges"),
    departure: visit.departure,
    link: Link { previous, edge: move.edge },
    zones: proof_only(@zone_sets.lists[place.entered]),
    plan: proof_only(visit.plan.with_edge(move.edge)),
  }

  prove if visit.bound().is_met_by(@leg, visit.plan) {
    next.bound().is_met_by(@leg, next.plan)
  } by {
    trips.resumed_with_one_more(@leg.trip, visit.plan, move.edge)
  }

  prove every plan: Plan {
    if @leg.has(plan)
        and visit.bound().holds_for(@leg, plan)
        and @leg.trip.is_viable(plan.with_edge(move.edge)) {
      next.bound().holds_for(@leg, plan.with_edge(move.edge))
    }
  }

  proof outdone_visit_is_kept(self, next)
  if not @is_outdone(place) {
    @graph.prefetch_moves(place.state)
    @enqueue(next)
  }

  prove every plan: Plan {
    if next.bound().holds_for(@leg, plan) { @frontier().covers(plan) }
  } by {
    cheapest.kept_bound_covers(@frontier(), next.bound(), plan)
  }
}

inline fn Search.enqueue(edit self, next: Visit) {
  proved require @is_sound() and @is_best_first()
  proved require @describes(next) and @has_settled_none_worse_than(next.score())
  claim identical(self, Search { ..old self, queue: @queue })
  claim @is_sound() and @is_best_first()
  claim every bound in (old self).frontier().waiting { @frontier().waiting.has(bound) }
  claim @frontier().waiting.has(next.bound())

  @queue.push(next, is_better)
}

// Breaking ties by length keeps pointless loops of free edges out of a route.
fn is_better(a: Visit, b: Visit) -> Bool { (a.price, a.edge_count) < (b.price, b.edge_count) }

// Whether a settled visit, which can't have cost more, may go everywhere that one at `place` may.
inline fn Search.is_outdone(self, place: Place) -> Bool {
  proved require Int(place.state) < @is_settled_free.items.size
  proved require Int(place.entered) < @zone_sets.lists.size
  claim result == @has_settled(place)

  if @is_settled_free[place.state] { return true }
  if place.entered == no_zones { return false }
  rivals = @confinements.get(place.state) else return false
  rivals.any(rival => is_subset(@zone_sets.lists[rival], @zone_sets.lists[place.entered]))
}

fn Search.settle(edit self, visit: Visit) -> VisitId {
  proved require @is_sound() and @is_best_first() and @has_just_taken(visit)
  proved require not @has_settled(visit.place)
  claim Int(result) == old @visits.size and identical(@visits, old @visits + [visit])
  claim @is_sound() and @is_best_first() and @is_extending(visit)
  claim @labels_left() < (old self).labels_left()

  proof label_is_new(self, visit)
  Place { state, entered } = visit.place
  if entered == no_zones {
    @is_settled_free[state] = true
  } else {
    @confinements.get_or_insert(state, []).push(entered)
  }

  id = VisitId(@visits.size)
  @visits.push(visit)
  prove @frontier().settled == (old self).frontier().settled + [visit.bound()]
  proof keeps_cover((old self).frontier_with(visit), @frontier())
  proof labels_are_enough(@visits, @leg.graph.states.size, @zone_count())
  id
}
