// Dijkstra's algorithm over states. A node may have several states, so a route may pass it twice.
//
// Zones aren't part of a state, since what they allow depends on where the leg ends. Instead, each
// visit remembers the zones that its leg has entered, and so may no longer leave.
//
// A round is one search, in which each leg visits the states anew. Serving a stop is a free step
// to the same state in the next leg, so it wipes no history. A plain route is a round with one leg.
//
// A leg can't end at its first arrival, since a dearer one may suit the next leg better. Nor can it
// wait for them all, since some may never come. It's dropped once no further arrival could matter.
//
// A trip that's under way begins from the visit that its driven edges lead to. So it keeps their
// history, and the zones that they've entered.

part proofs/fences, proofs/visits

import ./approaches { Approaches }
import ./networks { EdgeId, Network, NodeId, ZoneId, are_in_order }
import ./proofs/cheapest {
  Frontier, has_passed_the_leg, is_fence, is_no_worse, outdoes, passes_a_gate,
  some_waiting_plan_is_no_worse,
}
import ./proofs/labels { equal_labels_agree, label, label_count, label_is_in_range, state_number }
import ./proofs/trips { Trip, entered_with_one_more, viable_with_a_stop, viable_with_one_more }
import ./routes { Plan, cost_of, is_in }
import ./states { Move, Price, StateGraph, StateId, add_prices, capped, fresh_state }
import ./zone_lists { difference, is_subset }

// No legal round covers the legs from 0 to this one, though one covers those before it.
pub data NoRound { leg: Size }

NoRound is Shown {
  fn text(self) -> Text { "there's no legal round, since leg {@leg} can't be driven" }
}

type VisitId = index of Search.visits
type ZoneSetId = index of Search.zone_sets
type Leg = u32

const no_zones = ZoneSetId(0)

// All that decides how a round may go on.
type Place { leg: Leg, state: StateId, entered: ZoneSetId = no_zones }

// One way to reach a place.
type Visit {
  place: Place,
  price: Price = 0,
  edge_count: u32 = 0,  // This leaves out those that were driven before the search.

  // This means nothing if there are no edges. An optional would make the queue larger and slower.
  arrival: Arrival = Arrival { previous: VisitId(0), edge: EdgeId(0) },
  plan: ProofOnly<Plan>,
}

type Arrival { previous: VisitId, edge: EdgeId }

type Search {
  trip: ProofOnly<Trip>,
  queue: Heap<Visit> = Heap(),
  visits: List<Visit> = [],  // Those that are known to be the best.
  zone_sets: List<List<ZoneId>> = [[]],
  first_leg: Leg = 0,  // Those before it have been dropped.
  last_leg: Leg = 0,   // The furthest that any visit has got.

  // The plans that the first leg might as well have begun from (see proofs/fences.stet).
  gates: ProofOnly<List<Plan>>,

  // Whether each state has a settled visit that has entered no zone. No later visit can beat that.
  // Only leg 0 has a table, since one for each leg would cost the whole map at each stop.
  is_settled_free: SideTable<StateId, Bool>,
  settled_free_later: Set<(Leg, StateId)> = Set(),

  // The zones that each of a state's other settled visits is confined to.
  confinements: Map<(Leg, StateId), List<ZoneSetId>> = Map(),
}
  // These make `is_outdone` exact, so that no visit is settled twice and the search ends.
  claim every id, zones in @zone_sets { are_in_order(zones) and (zones.size == 0) == (id == 0) }
  claim every visit in @visits { @has_indexed(visit.place) }
  claim have_distinct_labels(@trip, @is_settled_free.items.size, @visits)

// Returns the edges of a cheapest legal round that begins with the driven ones, and serves its
// stops after them. There's none if those are at fault in any way.
pub fn cheapest_edges(
  network: Network,
  graph: StateGraph,
  approaches: Approaches,
  start: NodeId,
  driven: [EdgeId],
  stops: [NodeId],
  finish: NodeId,
) -> List<EdgeId> fails NoRound {
  spec trip = Trip { network, start, driven, stops, finish }

  proved require graph.agrees_with(network) and network.has_node(start) and network.has_node(finish)
  proved require approaches.agrees_with(network, graph)
  proved require every stop in stops { network.has_node(stop) }
  claim if succeeds {
    any plan: Plan { plan.edges == result and trip.is_made_by(plan) }
  }

  claim every other: Plan {
    if trip.is_made_by(other) {
      succeeds and is_no_worse(trip, Plan { edges: result, positions: [] }, other)
    }
  }

  claim if fails failure {
    failure.leg <= stops.size and can_reach(trip, failure.leg) and every plan: Plan {
      if trip.ends_a_leg(plan) { plan.leg() < failure.leg }
    }
  }

  claim terminates

  var search = Search {
    trip: proof_only(trip),
    gates: proof_only([trip.so_far()]),
    is_settled_free: SideTable.filled(graph.states, false),
  }

  first = search.retrace(network, graph, start, driven, stops.first() else finish)
    else fail NoRound { leg: 0 }
  proof cheapest.the_start_is_a_fence(trip)
  search.queue.push(first, is_better)
  var stragglers: u32 = 0  // Visits settled behind the last leg, since legs were last dropped.
  while search.take_best(proof_only(graph)) is some(visit) {
    invariant search.is_sound(graph) and search.is_in_order() and search.frontier().is_closed()
    decreases (search.labels_left(), search.queue.size)

    place = visit.place
    proof outdone_by_a_settled_plan(search, graph, place, visit.plan)
    if place.leg < search.first_leg or search.is_outdone(place) { continue }
    target = stops.get(place.leg) else finish
    is_at_target = graph.states[place.state].node == target
    if is_at_target and place.leg == stops.size { return driven + search.edges_to(visit) }

    previous = search.settle(proof_only(graph), visit)
    proof viable_with_a_stop(trip, visit.plan)
    if is_at_target { search.serve_stop(proof_only(graph), visit) }

    // A round may also drive past its stop, and serve it later.
    proof states.moves_are_right(graph, network, place.state, start, visit.plan.edges)
    moves = graph.moves_from(place.state)
    for done, move in moves {
      invariant search.is_sound(graph) and search.is_in_order() and search.is_extending(visit)
      invariant search.frontier().covers(visit.plan.with_stop())
      invariant every at in 0..done {
        search.frontier().covers(visit.plan.with_edge(moves[at].edge))
      }

      search.try_move(network, graph, visit, previous, move, target)
    }

    proof only_exits_are_viable(search.frontier(), visit.plan, moves)

    // Trying only as the stragglers double keeps its work in proportion to theirs.
    if place.leg == search.last_leg { continue }
    stragglers = stragglers.checked_add(1) else panic("a search has under 2^32 visits")
    if Int(stragglers).is_power_of_two()
        and search.drop_legs(network, graph, approaches, start, stops, finish, stragglers) {
      stragglers = 0
    }
  }

  fail NoRound { leg: search.last_leg }
}

// Returns the visit that the driven edges lead to, or none if a leg to `target` can't begin so.
fn Search.retrace(
  edit self,
  network: Network,
  graph: StateGraph,
  start: NodeId,
  driven: [EdgeId],
  target: NodeId,
) -> Visit? {
  proved require @can_explore(network, graph, 0, target) and network.has_node(start)
  proved require @trip.start == start and @trip.driven == driven and @zone_sets.size > 0
  claim (old @zone_sets).is_prefix_of(@zone_sets)
  claim if result is some(first) { first.plan == @trip.so_far() and @describes(graph, first) }
  claim every plan: Plan {
    if @trip.is_resumed_by(plan) and @trip.is_viable(plan) { result is not none }
  }

  var place = Place { leg: 0, state: fresh_state(start) }, price: Price = 0
  for done, edge in driven {
    invariant @is_at(graph, place, @trip.after(done))
    invariant price == capped(cost_of(network, driven[..done]))

    spec plan = @trip.after(done)
    prove @trip.after(done + 1) == plan.with_edge(edge)
    prove every whole: Plan {
      if @trip.is_resumed_by(whole) and @trip.is_viable(whole) {
        @trip.is_viable(plan.with_edge(edge))
      }
    } by {
      cheapest.beginning_is_viable(@trip, whole, done + 1)
    }

    proof states.moves_are_right(graph, network, place.state, start, plan.edges)
    move = try graph.find_move(proof_only(network), place.state, edge)
    place = try @place_after(network, proof_only(graph), place, move, target)
    price = add_prices(price, move.price)
  }

  Visit { place, price, plan: proof_only(@trip.so_far()) }
}

inline fn Search.take_best(edit self, graph: ProofOnly<StateGraph>) -> Visit? {
  proved require @is_sound(graph) and @is_in_order() and @frontier().is_closed()
  claim @is_sound(graph) and @is_in_order()
  claim if result is some(best) { @describes(graph, best) and @has_just_taken(best) }
  claim if result is not none { @queue.size < old @queue.size }

  claim every other: Plan {
    if @trip.is_made_by(other) {
      result is some(best) and is_no_worse(@trip, best.plan, other)
    }
  } by {
    some_waiting_plan_is_no_worse((old self).frontier(), other)
  }

  claim every other: Plan {
    if result is none and @trip.ends_a_leg(other) { other.leg() < @last_leg }
  } by {
    has_passed_the_leg((old self).frontier(), other)
  }

  taken = try @queue.pop(is_better)
  prove every plan in (old self).frontier().waiting {
    plan == taken.plan or @frontier().waiting.has(plan)
  }

  taken
}

// Queues the visit that begins the next leg. It may leave the zones that the stop is in.
fn Search.serve_stop(edit self, graph: ProofOnly<StateGraph>, visit: Visit) {
  proved require @is_sound(graph) and @is_in_order() and @is_extending(visit)
  proved require @has_settled_none_worse_than(visit.plan)
    and @trip.is_viable(visit.plan.with_stop())
  claim @is_sound(graph) and @is_in_order() and @is_extending(visit)
  claim @frontier().covers(visit.plan.with_stop())

  proof viable_with_a_stop(@trip, visit.plan)
  leg = visit.place.leg.checked_add(1) else panic("a round has under 2^32 stops")
  @last_leg = max(@last_leg, leg)
  next = Visit {
    ..visit,
    place: Place { leg, state: visit.place.state },
    plan: proof_only(visit.plan.with_stop()),
  }

  @enqueue(graph, next, proof_only(visit))
}

// Queues the visit that this move leads to, unless it's illegal or can't be the best.
inline fn Search.try_move(
  edit self,
  network: Network,
  graph: StateGraph,
  visit: Visit,
  previous: VisitId,
  move: Move,
  target: NodeId,
) {
  proved require identical(@trip.network, network) and @trip.target(visit.place.leg) == target
  proved require network.has_node(target) and can_try(@trip, graph, visit.plan, move)
  proved require Int(previous) < @visits.size and identical(@visits[previous], visit)
  proved require @is_sound(graph) and @is_in_order() and @is_extending(visit)
  proved require @has_settled_none_worse_than(visit.plan)
  claim @is_sound(graph) and @is_in_order() and @is_extending(visit)
  claim every plan in (old self).frontier().waiting { @frontier().waiting.has(plan) }
  claim @frontier().covers(visit.plan.with_edge(move.edge))

  proof trips.resumed_with_one_more(@trip, visit.plan, move.edge)
  place = @place_after(network, proof_only(graph), visit.place, move, target) else return
  next = Visit {
    place,
    price: add_prices(visit.price, move.price),
    edge_count: visit.edge_count.checked_add(1) else panic("a route has under 2^32 edges"),
    arrival: Arrival { previous, edge: move.edge },
    plan: proof_only(visit.plan.with_edge(move.edge)),
  }

  proof outdone_by_a_settled_plan(self, graph, place, next.plan)
  if @is_outdone(place) { return }
  graph.prefetch_moves(place.state)
  @enqueue(proof_only(graph), next, proof_only(visit))
}

inline fn Search.enqueue(
  edit self,
  graph: ProofOnly<StateGraph>,
  next: Visit,
  visit: ProofOnly<Visit>,
) {
  proved require @is_sound(graph) and @is_in_order() and @is_extending(visit)
  proved require @describes(graph, next) and @has_settled_none_worse_than(next.plan)
  claim @is_sound(graph) and @is_in_order()
  claim every plan in (old self).frontier().waiting { @frontier().waiting.has(plan) }
  claim @frontier().waiting.has(next.plan) and @is_extending(visit)

  @queue.push(next, is_better)
}

// Drops all the legs before the latest one that can be shown to need no more arrivals, by looking
// at up to `effort` places. Returns whether it found one.
fn Search.drop_legs(
  edit self,
  network: Network,
  graph: StateGraph,
  approaches: Approaches,
  start: NodeId,
  stops: [NodeId],
  finish: NodeId,
  effort: u32,
) -> Bool {
  proved require identical(@trip, Trip { network, start, driven: @trip.driven, stops, finish })
  proved require graph.agrees_with(network) and approaches.agrees_with(network, graph)
  proved require network.has_node(finish) and every stop in stops { network.has_node(stop) }
  proved require @is_sound(graph) and @is_in_order() and @frontier().is_closed()
  claim @is_sound(graph) and @is_in_order() and @frontier().is_closed()

  candidates = @last_leg - @first_leg
  if effort < candidates { return false }
  for earlier in reverse @first_leg..@last_leg {
    (stop, leg) = (stops[earlier], earlier + 1)
    var arrivals = approaches.to(proof_only(network), proof_only(graph), stop)
    if stop == start { arrivals.push(fresh_state(start)) }
    proof approaches_are_all_arrivals(@trip, graph, leg, arrivals)
    target = stops.get(leg) else finish
    if @is_fenced_in(network, graph, leg, arrivals, target, effort / candidates) {
      @first_leg = leg
      @gates = proof_only(@frontier().settled)
      proof cheapest.dropping_keeps_cover((old self).frontier(), leg)
      return true
    }
  }

  false
}

// Whether every way from these states to the leg's target meets a settled visit, which outdoes any
// that's still to come. It's false if that takes more than `effort` places to find out.
fn Search.is_fenced_in(
  edit self,
  network: Network,
  graph: StateGraph,
  leg: Leg,
  arrivals: [StateId],
  target: NodeId,
  effort: Size,
) -> Bool {
  spec settled = (old self).frontier().settled

  proved require @can_explore(network, graph, leg, target) and leg > @first_leg
  proved require @is_sound(graph) and @is_in_order() and @frontier().is_closed()
  proved require are_all_arrivals(@trip, graph, leg, arrivals)
  proved require every state in arrivals { Int(state) < graph.states.size }
  claim @is_sound(graph)
  claim if result { is_fence(@trip, leg, settled) }

  var places = Set.of(arrivals.map(state => Place { leg, state }))
  for at in 0..effort {
    invariant @is_sound(graph) and @knows(graph, leg, places) and at <= places.size
    invariant every state in arrivals { @spots(places).has(Spot { leg, state, zones: [] }) }
    invariant are_fenced(@trip, graph, settled, @spots(places), at)

    if at == places.size {
      proof settled_plans_are_a_fence(@trip, graph, leg, settled, arrivals, @spots(places))
      return true
    }

    place = places.key_at(at)
    if @is_outdone(place) {
      proof settled_place_is_outdone(self, graph, place)
      continue
    }

    if graph.states[place.state].node == target { return false }
    spec was = self
    spec spots = @spots(places)
    @add_next_places(network, graph, place, target, edit places)
    proof leads_into_more(@trip, graph, spots, @spots(places))
    proof more_zone_sets_keep_it_sound(was, self, graph)
  }

  false
}

fn Search.add_next_places(
  edit self,
  network: Network,
  graph: StateGraph,
  place: Place,
  target: NodeId,
  edit places: Set<Place>,
) {
  spec spot = spot_of(old @zone_sets, place)
  spec spots = (old self).spots(old places)

  proved require @can_explore(network, graph, place.leg, target)
    and @knows(graph, place.leg, places)
  proved require places.has(place) and graph.states[place.state].node != target
  claim (old @zone_sets).is_prefix_of(@zone_sets) and @knows(graph, place.leg, places)
  claim spots.is_prefix_of(@spots(places)) and spot.is_explored(@trip, graph, @spots(places))

  proof states.moves_lead_to_targets(graph, network, place.state)
  moves = graph.moves_from(place.state)
  for done, move in moves {
    invariant (old @zone_sets).is_prefix_of(@zone_sets) and @knows(graph, place.leg, places)
    invariant spots.is_prefix_of(@spots(places))
    invariant every at in 0..done {
      spot.leads_into(@trip, graph, moves[at].edge, @spots(places))
    }

    spec earlier = @spots(places)
    proof can_try_each_move(@trip, graph, spot, move)
    prove spot_of(@zone_sets, place) == spot
    found = @place_after(network, proof_only(graph), place, move, target)
    prove @spots(places) == earlier
    if found is some(next) {
      places.add(next)
      prove @spots(places).has(spot_of(@zone_sets, next))
    }

    prove spot.leads_into(@trip, graph, move.edge, @spots(places))
    proof leads_into_more(@trip, graph, earlier, @spots(places))
  }

  proof moves_explore(@trip, graph, spot, @spots(places))
}

// Breaking ties by length keeps pointless loops of free edges out of a route.
fn is_better(a: Visit, b: Visit) -> Bool { (a.price, a.edge_count) < (b.price, b.edge_count) }

// Returns where this move leads, or none if it's illegal in a leg that ends at `target`.
inline fn Search.place_after(
  edit self,
  network: Network,
  graph: ProofOnly<StateGraph>,
  place: Place,
  move: Move,
  target: NodeId,
) -> Place? {
  proved require identical(@trip.network, network) and @trip.target(place.leg) == target
  proved require network.has_node(target) and network.has_edge(move.edge)
  proved require Int(place.entered) < @zone_sets.size
  claim (old @zone_sets).is_prefix_of(@zone_sets)
  claim if result is some(next) {
    next.leg == place.leg and next.state == move.target and Int(next.entered) < @zone_sets.size
  }

  claim every plan: Plan {
    if (old self).is_at(graph, place, plan) and can_try(@trip, graph, plan, move) {
      if result is some(next) {
        @is_at(graph, next, plan.with_edge(move.edge))
      } else {
        not @trip.is_viable(plan.with_edge(move.edge))
      }
    }
  } by {
    viable_with_one_more(@trip, plan, move.edge)
    entered_with_one_more(@trip, plan, move.edge)
  }

  if move.is_banned { return none }
  var entered = place.entered
  if move.crosses_border {
    entered = try @cross_border(network, entered, move.edge, target)
  }

  Place { leg: place.leg, state: move.target, entered }
}

// Returns the zones that a leg has entered once it takes this edge, or none if it may not.
fn Search.cross_border(
  edit self,
  network: Network,
  entered: ZoneSetId,
  edge: EdgeId,
  target: NodeId,
) -> ZoneSetId? {
  proved require network.has_node(target) and network.has_edge(edge)
  proved require Int(entered) < @zone_sets.size

  spec before = (old @zone_sets)[Int(entered)]
  spec from = network.edges[edge].from
  spec to = network.edges[edge].to

  claim (result is not none) == every zone: ZoneId {
    if is_in(network, zone, to) {
      is_in(network, zone, from) or is_in(network, zone, target)
    } else {
      not before.has(zone)
    }
  }

  claim if result is some(id) {
    @zone_sets.get(Int(id)) is some(zones) and every zone: ZoneId {
      zones.has(zone)
        == (is_in(network, zone, to) and (before.has(zone) or not is_in(network, zone, from)))
    }
  }

  claim (old @zone_sets).is_prefix_of(@zone_sets)

  if not is_subset(@zone_sets[entered], edge.to.zones) { return none }
  entering = difference(edge.to.zones, edge.from.zones)

  if entering.is_empty() { return entered }
  if not is_subset(entering, target.zones) { return none }

  never_left = difference(edge.from.zones, @zone_sets[entered])
  wider = ZoneSetId(@zone_sets.size)
  @zone_sets.push(difference(edge.to.zones, never_left))
  wider
}

// Whether a settled visit, which can't have cost more, may go everywhere that one at `place` may.
fn Search.is_outdone(self, place: Place) -> Bool {
  proved require Int(place.state) < @is_settled_free.items.size and @indexes_only_settled_visits()
  proved require Int(place.entered) < @zone_sets.size
  proved require every settled in @visits { Int(settled.place.entered) < @zone_sets.size }
  claim result == @has_settled(place)

  key = (place.leg, place.state)
  is_free = if place.leg == 0 {
    @is_settled_free[place.state]
  } else {
    @settled_free_later.has(key)
  }

  if is_free { return true }
  if place.entered == no_zones { return false }
  rivals = @confinements.get(key) else return false
  rivals.any(rival => is_subset(@zone_sets[rival], @zone_sets[place.entered]))
}

fn Search.settle(edit self, graph: ProofOnly<StateGraph>, visit: Visit) -> VisitId {
  proved require @is_sound(graph) and @is_in_order()
  proved require @describes(graph, visit) and @has_just_taken(visit)
  proved require not @has_settled(visit.place)
  claim Int(result) == old @visits.size and identical(@visits, old @visits + [visit])
  claim @indexes_only_settled_visits()
  claim @is_sound(graph)
  claim @is_in_order() and @has_settled_none_worse_than(visit.plan)
  claim @is_extending(visit)
  claim @labels_left() < (old self).labels_left()

  proof label_is_new(self, graph, visit)
  Place { leg, state, entered } = visit.place
  if entered != no_zones {
    @confinements.get_or_insert((leg, state), []).push(entered)
  } else if leg == 0 {
    @is_settled_free[state] = true
  } else {
    @settled_free_later.add((leg, state))
  }

  id = VisitId(@visits.size)
  @visits.push(visit)
  proof settling_keeps_cover(old self, self, visit)
  proof labels_are_enough(@trip, @visits, @is_settled_free.items.size)
  id
}

// Returns the edges that the search has added to the driven ones, to reach this visit.
fn Search.edges_to(self, last: Visit) -> List<EdgeId> {
  proved require last.is_linked(@trip, @visits) and @trip.is_resumed_by(last.plan)
  proved require every visit in @visits { visit.is_linked(@trip, @visits) }
  claim @trip.driven + result == last.plan.edges

  spec size = last.plan.edges.size
  var edges = List<EdgeId>(), visit = last
  while visit.edge_count > 0 {
    invariant visit.is_linked(@trip, @visits)
    invariant visit.plan.edges + edges.reversed() == last.plan.edges
    decreases size - edges.size

    edges.push(visit.arrival.edge)
    visit = @visits[visit.arrival.previous]
  }

  edges.reverse()
  edges
}
