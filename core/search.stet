// Dijkstra's algorithm over states. A node may have several states, so a route may pass it twice.
//
// Zones aren't part of a state, since what they allow depends on the finish. Instead, each visit
// remembers the zones that it has entered, and so may no longer leave.

part proofs/visits

import ./networks { EdgeId, Network, NodeId, ZoneId, are_in_order }
import ./proofs/cheapest { Frontier, is_no_worse, outdoes, some_waiting_route_is_no_worse }
import ./proofs/labels { equal_labels_agree, label, label_count, label_is_in_range }
import ./proofs/trips { Trip, entered_with_one_more, viable_with_one_more }
import ./routes { cost_of, end_of, is_in }
import ./states { Move, Price, StateGraph, StateId, add_prices, capped, fresh_state }
import ./zone_lists { difference, is_subset }

type VisitId = index of Search.visits
type ZoneSetId = index of Search.zone_sets

const no_zones = ZoneSetId(0)

// One way to reach a state.
type Visit {
  state: StateId,
  price: Price = 0,
  edge_count: u32 = 0,
  entered: ZoneSetId = no_zones,
  arrival: Arrival? = none,
  route: ProofOnly<List<EdgeId>> = proof_only([]),
}

type Arrival { previous: VisitId, edge: EdgeId }

type Search {
  trip: ProofOnly<Trip>,
  queue: Heap<Visit> = Heap(),
  visits: List<Visit> = [],  // Those that are known to be the best.
  zone_sets: List<List<ZoneId>> = [[]],

  // Whether each state has a settled visit that has entered no zone. No later visit can beat that.
  is_settled_free: SideTable<StateId, Bool>,

  // The zones that each of a state's other settled visits is confined to.
  confinements: Map<StateId, List<ZoneSetId>> = Map(),
}
  // These make `is_outdone` exact, so that no visit is settled twice and the search ends.
  claim every id, zones in @zone_sets { are_in_order(zones) and (zones.size == 0) == (id == 0) }
  claim every visit in @visits { @has_indexed(visit) }
  claim have_distinct_labels(@trip, @visits)

// Returns the edges of a cheapest legal route, if there is one.
pub fn cheapest_edges(
  network: Network,
  graph: StateGraph,
  start: NodeId,
  finish: NodeId,
) -> List<EdgeId>? {
  spec trip = Trip { network, start, finish }

  proved require graph.agrees_with(network) and network.has_node(start) and network.has_node(finish)
  claim if result is some(edges) { trip.is_made_by(edges) }
  claim every other: List<EdgeId> {
    if trip.is_made_by(other) { result is some(edges) and is_no_worse(trip, edges, other) }
  }

  claim terminates

  var search = Search {
    trip: proof_only(trip),
    is_settled_free: SideTable.filled(graph.states, false),
  }

  // The first visit stands for the route with no edges.
  proof states.fresh_state_is_right(graph, network, start)
  search.queue.push(Visit { state: fresh_state(start) }, is_better)
  while search.take_best(proof_only(graph)) is some(visit) {
    invariant search.is_sound(graph) and search.is_in_order() and search.frontier().is_closed()
    decreases (search.labels_left(), search.queue.size)

    proof outdone_by_a_settled_route(search, graph, visit)
    if search.is_outdone(visit) { continue }
    if graph.states[visit.state].node == finish { return search.edges_to(visit) }

    previous = search.settle(proof_only(graph), visit)
    proof states.moves_are_right(graph, network, visit.state, start, visit.route)
    moves = graph.moves_from(visit.state)
    spec labels_left = search.labels_left()
    for done, move in moves {
      invariant search.is_sound(graph) and search.is_in_order() and search.is_extending(visit)
      invariant every at in 0..done { search.frontier().covers(visit.route + [moves[at].edge]) }
      invariant search.labels_left() == labels_left

      search.try_move(network, graph, visit, previous, move, finish)
    }

    proof only_exits_are_viable(search.frontier(), visit.route, moves)
  }

  none
}

inline fn Search.take_best(edit self, graph: ProofOnly<StateGraph>) -> Visit? {
  proved require @is_sound(graph) and @is_in_order() and @frontier().is_closed()
  claim @is_sound(graph) and @is_in_order()
  claim if result is some(best) { @describes(graph, best) and @has_just_taken(best) }
  claim if result is not none { @queue.size < old @queue.size }

  claim every other: List<EdgeId> {
    if @trip.is_made_by(other) {
      result is some(best) and is_no_worse(@trip, best.route, other)
    }
  } by {
    some_waiting_route_is_no_worse((old self).frontier(), other)
  }

  taken = try @queue.pop(is_better)
  prove every route in (old self).frontier().waiting {
    route == taken.route or @frontier().waiting.has(route)
  }

  taken
}

// Queues the visit that this move leads to, unless it's illegal or can't be the best.
inline fn Search.try_move(
  edit self,
  network: Network,
  graph: StateGraph,
  visit: Visit,
  previous: VisitId,
  move: Move,
  finish: NodeId,
) {
  proved require identical(@trip.network, network) and @trip.finish == finish
  proved require network.has_node(finish) and @is_sound(graph) and visit.can_try(@trip, graph, move)
  proved require Int(previous) < @visits.size and identical(@visits[previous], visit)
  proved require @is_in_order() and @has_settled_none_worse_than(visit)
  claim @is_sound(graph) and @is_in_order()
  claim every route in (old self).frontier().waiting { @frontier().waiting.has(route) }
  claim @frontier().covers(visit.route + [move.edge])
  claim if (old self).is_extending(visit) { @is_extending(visit) }

  proof viable_with_one_more(@trip, visit.route, move.edge)
  proof entered_with_one_more(@trip, visit.route, move.edge)
  if move.is_banned { return }
  var entered = visit.entered
  if move.crosses_border {
    entered = @cross_border(network, entered, move.edge, finish, visit.route) else return
  }

  next = Visit {
    state: move.target,
    price: add_prices(visit.price, move.price),
    edge_count: visit.edge_count.checked_add(1) else panic("a route has under 2^32 edges"),
    entered,
    arrival: Arrival { previous, edge: move.edge },
    route: proof_only(visit.route + [move.edge]),
  }

  prove @describes(graph, next) and is_no_worse(@trip, visit.route, next.route)
  proof outdone_by_a_settled_route(self, graph, next)
  if @is_outdone(next) { return }
  graph.prefetch_moves(next.state)
  @queue.push(next, is_better)
}

// Breaking ties by length keeps pointless loops of free edges out of a route.
fn is_better(a: Visit, b: Visit) -> Bool { (a.price, a.edge_count) < (b.price, b.edge_count) }

// Returns the zones that a route has entered once it takes this edge, or none if it may not.
fn Search.cross_border(
  edit self,
  network: Network,
  entered: ZoneSetId,
  edge: EdgeId,
  finish: NodeId,
  route: ProofOnly<List<EdgeId>>,
) -> ZoneSetId? {
  proved require identical(@trip.network, network) and @trip.finish == finish
  proved require network.has_node(finish)
  proved require network.edges.get(Int(edge))?.from == end_of(network, @trip.start, route)
  proved require @zone_sets.get(Int(entered)) is some(zones) and lists_entered(@trip, route, zones)
  claim (result is not none) == @trip.zones_allow(route, edge)
  claim if result is some(id) {
    @zone_sets.get(Int(id)) is some(zones) and lists_entered(@trip, route + [edge], zones)
  }

  claim (old @zone_sets).is_prefix_of(@zone_sets)

  proof entered_with_one_more(@trip, route, edge)
  prove every zone: ZoneId {
    network.nodes[network.edges[edge].to].zones.has(zone)
      == is_in(network, zone, network.edges[edge].to)
  }

  if not is_subset(@zone_sets[entered], edge.to.zones) { return none }
  entering = difference(edge.to.zones, edge.from.zones)
  prove every zone: ZoneId {
    entering.has(zone)
      == (is_in(network, zone, network.edges[edge].to)
        and not is_in(network, zone, network.edges[edge].from))
  }

  if entering.is_empty() { return entered }
  if not is_subset(entering, finish.zones) { return none }

  never_left = difference(edge.from.zones, @zone_sets[entered])
  wider = ZoneSetId(@zone_sets.size)
  @zone_sets.push(difference(edge.to.zones, never_left))
  wider
}

// Whether a settled visit, which can't have cost more, may go everywhere that this one may.
fn Search.is_outdone(self, visit: Visit) -> Bool {
  proved require Int(visit.state) < @is_settled_free.items.size and @indexes_only_settled_visits()
  proved require Int(visit.entered) < @zone_sets.size
  proved require every settled in @visits { Int(settled.entered) < @zone_sets.size }
  claim result == any settled in @visits { @is_as_free(settled, visit) }

  if @is_settled_free[visit.state] { return true }
  if visit.entered == no_zones { return false }
  rivals = @confinements.get(visit.state) else return false
  rivals.any(rival => is_subset(@zone_sets[rival], @zone_sets[visit.entered]))
}

fn Search.settle(edit self, graph: ProofOnly<StateGraph>, visit: Visit) -> VisitId {
  proved require @is_sound(graph) and @is_in_order()
  proved require @describes(graph, visit) and @has_just_taken(visit)
  proved require not any settled in @visits { @is_as_free(settled, visit) }
  claim Int(result) == old @visits.size and identical(@visits, old @visits + [visit])
  claim @indexes_only_settled_visits()
  claim @is_sound(graph)
  claim @is_in_order() and @has_settled_none_worse_than(visit)
  claim @is_extending(visit)
  claim @labels_left() < (old self).labels_left()

  proof label_is_new(self, graph, visit)
  if visit.entered == no_zones {
    @is_settled_free[visit.state] = true
  } else {
    @confinements.get_or_insert(visit.state, []).push(visit.entered)
  }

  id = VisitId(@visits.size)
  @visits.push(visit)
  proof settling_keeps_cover(old self, self, visit)
  proof labels_are_enough(@trip, @visits, @is_settled_free.items.size)
  id
}

fn Search.edges_to(self, last: Visit) -> List<EdgeId> {
  proved require last.is_linked(@visits) and every visit in @visits { visit.is_linked(@visits) }
  claim result == last.route

  spec size = last.route.size
  var edges = List<EdgeId>(), visit = last
  while visit.arrival is some(arrival) {
    invariant visit.is_linked(@visits) and visit.route + edges.reversed() == last.route
    decreases size - edges.size

    edges.push(arrival.edge)
    visit = @visits[arrival.previous]
  }

  edges.reverse()
  edges
}
