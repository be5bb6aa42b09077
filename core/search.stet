// Dijkstra's algorithm over states, for one leg at a time. A node may have several states, so a
// route may pass it twice.
//
// Zones aren't part of a state, since what they allow depends on where the leg ends. Instead, each
// visit remembers the zones that its leg has entered, and so may no longer leave.
//
// A leg begins from each state in which the one before may have ended, so a stop wipes no history.
// A trip that's under way begins from the state that its driven edges lead to. So it keeps their
// history, and the zones that they've entered.

import ./approaches { Approaches }
import ./networks { EdgeId, Network, NodeId, ZoneId, are_in_order }
import ./routes { is_in }
import ./states { Move, Price, StateGraph, StateId, add_prices, fresh_state }
import ./zone_lists { difference, is_subset }

// One way to begin a leg. It's all that's kept of the search of the leg before.
pub data Departure {
  state: StateId,
  entered: List<ZoneId> = [],  // A stop opens its zones, so only the first leg can have any.
  price: Price,
  edge_count: u32 = 0,  // This leaves out those that were driven before the search.
  past: Past,
}

// Either the way here has been found, or it rests on a guess that was made at the end of some leg.
pub type Past = known(Trail) | guessed(leg: Size)

// A leg's edges, and which of its departures they lead on from.
pub data Trail { departure: u32 = 0, edges: List<EdgeId> = [] }

// How much work a leg may do, in looking for more ways into its stop.
pub type Effort = Int where 1 <= it <= endless_effort

// No leg can do this much, so one that may never has to guess.
pub const endless_effort = 1 << 57

type VisitId = index of Search.visits
type ZoneSetId = index of Search.zone_sets

const no_zones = ZoneSetId(0)

// All that decides how a leg may go on.
type Place { state: StateId, entered: ZoneSetId = no_zones }

// One way to reach a place.
type Visit {
  place: Place,
  price: Price,
  edge_count: u32,
  departure: u32,

  // This means nothing at a departure. An optional would make the queue larger and slower.
  arrival: Arrival = Arrival { previous: VisitId(0), edge: EdgeId(0) },
}

type Arrival { previous: VisitId, edge: EdgeId }

// All the legs of a round share one, since a new table for each would cost the whole map.
pub type Search {
  queue: Heap<Visit> = Heap(),
  visits: List<Visit> = [],  // Those that are known to be the best.
  zone_sets: List<List<ZoneId>> = [[]],
  edges_traced: u32 = 0,

  // Whether each state has a settled visit that has entered no zone. No later visit can beat that.
  is_settled_free: SideTable<StateId, Bool>,

  // The zones that each of a state's other settled visits is confined to.
  confinements: Map<StateId, List<ZoneSetId>> = Map(),
}
  claim every id, zones in @zone_sets { are_in_order(zones) and (zones.size == 0) == (id == 0) }

pub fn Search.new(graph: StateGraph) -> Search {
  Search { is_settled_free: SideTable.filled(graph.states, false) }
}

// Returns where the driven edges lead, or none if a leg to `target` can't begin so.
pub fn Search.retrace(
  edit self,
  network: Network,
  graph: StateGraph,
  start: NodeId,
  driven: [EdgeId],
  target: NodeId,
) -> Departure? {
  var place = Place { state: fresh_state(start) }, price: Price = 0
  for edge in driven {
    move = try graph.find_move(proof_only(network), place.state, edge)
    place = try @place_after(network, place, move, target)
    price = add_prices(price, move.price)
  }

  Departure {
    state: place.state,
    entered: @zone_sets[place.entered],
    price,
    past: :known(Trail {}),
  }
}

// Forgets the last leg, and begins one from these departures.
pub fn Search.begin(edit self, departures: [Departure]) {
  for visit in @visits { @is_settled_free[visit.place.state] = false }
  @visits.clear()
  @queue.clear()
  @zone_sets.truncate(1)
  @confinements = Map()
  @edges_traced = 0
  for number, Departure { state, entered, price, edge_count, .. } in departures {
    var place = Place { state }
    if not entered.is_empty() {
      place.entered = ZoneSetId(@zone_sets.size)
      @zone_sets.push(entered)
    }

    departure = u32.of(number) else panic("a leg has under 2^32 departures")
    @queue.push(Visit { place, price, edge_count, departure }, is_better)
  }
}

// What this leg's search has cost so far.
pub fn Search.work(self) -> Int { @visits.size + @edges_traced }

// Returns the best way to end the leg, or none if there's no way.
pub fn Search.first_arrival(
  edit self,
  network: Network,
  graph: StateGraph,
  departures: [Departure],
  target: NodeId,
) -> Departure? {
  @trace(departures, try @next_arrival(network, graph, target, Int.max_value()))
}

// Goes on from the first arrival, and returns the next leg's departures. It guesses at those that
// it hasn't found within the effort, or within as much work again as the first took.
pub fn Search.all_arrivals(
  edit self,
  network: Network,
  graph: StateGraph,
  approaches: Approaches,
  departures: [Departure],
  leg: Size,
  target: NodeId,
  take first: Departure,
  effort: Effort,
) -> List<Departure> {
  var missing = Set.of(approaches.to(proof_only(network), proof_only(graph), target))
  if first.edge_count == 0 { missing.add(fresh_state(target)) }
  missing.swap_remove(first.state)

  limit = max(effort, 2 * @work())
  var found: List<Departure> = [first]
  while not missing.is_empty() {
    visit = @next_arrival(network, graph, target, limit) else break
    missing.swap_remove(visit.place.state)
    found.push(@trace(departures, visit))
  }

  next = @queue.peek() else return found
  for state in missing {
    found.push(Departure {
      state,
      price: next.price,
      edge_count: next.edge_count,
      past: :guessed(leg),
    })
  }

  found
}

// Settles visits until one is at the target, unless the queue runs out or the work reaches `limit`.
fn Search.next_arrival(
  edit self,
  network: Network,
  graph: StateGraph,
  target: NodeId,
  limit: Int,
) -> Visit? {
  while @work() < limit {
    visit = try @queue.pop(is_better)
    if @is_outdone(visit.place) { continue }
    previous = @settle(visit)

    // A round may also drive past its stop, and serve it later.
    for move in graph.moves_from(visit.place.state) {
      @try_move(network, graph, visit, previous, move, target)
    }

    if graph.states[visit.place.state].node == target { return visit }
  }

  none
}

// Queues the visit that this move leads to, unless it's illegal or can't be the best.
inline fn Search.try_move(
  edit self,
  network: Network,
  graph: StateGraph,
  visit: Visit,
  previous: VisitId,
  move: Move,
  target: NodeId,
) {
  place = @place_after(network, visit.place, move, target) else return
  next = Visit {
    place,
    price: add_prices(visit.price, move.price),
    edge_count: visit.edge_count.checked_add(1) else panic("a route has under 2^32 edges"),
    departure: visit.departure,
    arrival: Arrival { previous, edge: move.edge },
  }

  if @is_outdone(place) { return }
  graph.prefetch_moves(place.state)
  @queue.push(next, is_better)
}

// Breaking ties by length keeps pointless loops of free edges out of a route.
fn is_better(a: Visit, b: Visit) -> Bool { (a.price, a.edge_count) < (b.price, b.edge_count) }

// Returns where this move leads, or none if it's illegal in a leg that ends at `target`.
inline fn Search.place_after(
  edit self,
  network: Network,
  place: Place,
  move: Move,
  target: NodeId,
) -> Place? {
  if move.is_banned { return none }
  var entered = place.entered
  if move.crosses_border {
    entered = try @cross_border(network, entered, move.edge, target)
  }

  Place { state: move.target, entered }
}

// Returns the zones that a leg has entered once it takes this edge, or none if it may not.
fn Search.cross_border(
  edit self,
  network: Network,
  entered: ZoneSetId,
  edge: EdgeId,
  target: NodeId,
) -> ZoneSetId? {
  proved require network.has_node(target) and network.has_edge(edge)
  proved require Int(entered) < @zone_sets.size

  spec before = (old @zone_sets)[Int(entered)]
  spec from = network.edges[edge].from
  spec to = network.edges[edge].to

  claim (result is not none) == every zone: ZoneId {
    if is_in(network, zone, to) {
      is_in(network, zone, from) or is_in(network, zone, target)
    } else {
      not before.has(zone)
    }
  }

  claim if result is some(id) {
    @zone_sets.get(Int(id)) is some(zones) and every zone: ZoneId {
      zones.has(zone)
        == (is_in(network, zone, to) and (before.has(zone) or not is_in(network, zone, from)))
    }
  }

  claim (old @zone_sets).is_prefix_of(@zone_sets)

  if not is_subset(@zone_sets[entered], edge.to.zones) { return none }
  entering = difference(edge.to.zones, edge.from.zones)

  if entering.is_empty() { return entered }
  if not is_subset(entering, target.zones) { return none }

  never_left = difference(edge.from.zones, @zone_sets[entered])
  wider = ZoneSetId(@zone_sets.size)
  @zone_sets.push(difference(edge.to.zones, never_left))
  wider
}

// Whether a settled visit, which can't have cost more, may go everywhere that one at `place` may.
fn Search.is_outdone(self, place: Place) -> Bool {
  if @is_settled_free[place.state] { return true }
  if place.entered == no_zones { return false }
  rivals = @confinements.get(place.state) else return false
  rivals.any(rival => is_subset(@zone_sets[rival], @zone_sets[place.entered]))
}

fn Search.settle(edit self, visit: Visit) -> VisitId {
  Place { state, entered } = visit.place
  if entered == no_zones {
    @is_settled_free[state] = true
  } else {
    @confinements.get_or_insert(state, []).push(entered)
  }

  id = VisitId(@visits.size)
  @visits.push(visit)
  id
}

// Returns the departure that the next leg could make from this visit.
fn Search.trace(edit self, departures: [Departure], visit: Visit) -> Departure {
  began = departures[visit.departure]
  past: Past = match began.past {
    :guessed(leg) => :guessed(leg)
    :known(_) => {
      // This counts as work, since a rule that loops at a stop can give it very many long ways in.
      @edges_traced = @edges_traced.checked_add(visit.edge_count - began.edge_count)
        else panic("a search keeps under 2^32 edges")
      :known(Trail { departure: visit.departure, edges: @edges_to(visit, began.edge_count) })
    }
  }

  Departure { state: visit.place.state, price: visit.price, edge_count: visit.edge_count, past }
}

// Returns the edges that lead to this visit, but for the first `skipped`.
fn Search.edges_to(self, last: Visit, skipped: u32) -> List<EdgeId> {
  var edges = List<EdgeId>(), visit = last
  while visit.edge_count > skipped {
    edges.push(visit.arrival.edge)
    visit = @visits[visit.arrival.previous]
  }

  edges.reverse()
  edges
}
