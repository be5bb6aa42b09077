// Dijkstra's algorithm over states. A node may have several states, so a route may pass it twice.
//
// Zones aren't part of a state, since what they allow depends on the finish. Instead, each visit
// remembers the zones that it has entered, and so may no longer leave.

import ./networks { EdgeId, Network, NodeId, ZoneId }
import ./states { Price, StateGraph, StateId, add_prices, fresh_state }

type VisitId = index of Search.visits
type ZoneSetId = index of Search.zone_sets

const no_zones = ZoneSetId(0)

// One way to reach a state.
type Visit {
  state: StateId,
  price: Price = 0,
  edge_count: u32 = 0,
  entered: ZoneSetId = no_zones,
  arrival: Arrival? = none,
}

type Arrival { previous: VisitId, edge: EdgeId }

type Search {
  queue: Heap<Visit> = Heap(),
  visits: List<Visit> = [],  // Those that are known to be the best.
  zone_sets: List<List<ZoneId>> = [[]],

  // Whether each state has a settled visit that has entered no zone. No later visit can beat that.
  is_settled_free: SideTable<StateId, Bool>,

  // The zones that each of a state's other settled visits is confined to.
  confinements: Map<StateId, List<ZoneSetId>> = Map(),
}

// Returns the edges of a cheapest legal route, if there is one.
pub fn cheapest_edges(
  network: Network,
  graph: StateGraph,
  start: NodeId,
  finish: NodeId,
) -> List<EdgeId>? {
  var search = Search { is_settled_free: SideTable.filled(graph.states, false) }
  search.queue.push(Visit { state: fresh_state(start) }, is_better)
  while search.queue.pop(is_better) is some(visit) {
    if search.is_outdone(visit) { continue }
    if graph.states[visit.state].node == finish { return search.edges_to(visit) }

    previous = search.settle(visit)
    for move in graph.moves_from(visit.state) {
      if move.is_banned { continue }
      var entered = visit.entered
      if move.crosses_border {
        entered = search.cross_border(network, entered, move.edge, finish) else continue
      }

      next = Visit {
        state: move.target,
        price: add_prices(visit.price, move.price),
        edge_count: visit.edge_count + 1,
        entered,
        arrival: Arrival { previous, edge: move.edge },
      }

      if search.is_outdone(next) { continue }
      graph.prefetch_moves(next.state)
      search.queue.push(next, is_better)
    }
  }

  none
}

// Breaking ties by length keeps pointless loops of free edges out of a route.
fn is_better(a: Visit, b: Visit) -> Bool { (a.price, a.edge_count) < (b.price, b.edge_count) }

// Returns the zones that a route has entered once it takes this edge, or none if it may not.
fn Search.cross_border(
  edit self,
  network: Network,
  entered: ZoneSetId,
  edge: EdgeId,
  finish: NodeId,
) -> ZoneSetId? {
  if not is_subset(@zone_sets[entered], edge.to.zones) { return none }
  entering = edge.to.zones.filter(zone => not edge.from.zones.has(zone))
  if entering.is_empty() { return entered }
  if not is_subset(entering, finish.zones) { return none }

  @zone_sets.push(@zone_sets[entered] + entering)
  ZoneSetId(@zone_sets.size - 1)
}

fn is_subset(part: [ZoneId], whole: [ZoneId]) -> Bool { part.all(zone => whole.has(zone)) }

// Whether a settled visit, which can't have cost more, may go everywhere that this one may.
fn Search.is_outdone(self, visit: Visit) -> Bool {
  if @is_settled_free[visit.state] { return true }
  if visit.entered == no_zones { return false }
  rivals = @confinements.get(visit.state) else return false
  rivals.any(rival => is_subset(@zone_sets[rival], @zone_sets[visit.entered]))
}

fn Search.settle(edit self, visit: Visit) -> VisitId {
  if visit.entered == no_zones {
    @is_settled_free[visit.state] = true
  } else {
    @confinements.get_or_insert(visit.state, []).push(visit.entered)
  }

  @visits.push(visit)
  VisitId(@visits.size - 1)
}

fn Search.edges_to(self, last: Visit) -> List<EdgeId> {
  var edges = List<EdgeId>(), visit = last
  while visit.arrival is some(arrival) {
    edges.push(arrival.edge)
    visit = @visits[arrival.previous]
  }

  edges.reverse()
  edges
}
