// Dijkstra's algorithm over states. A node may have several states, so a route may pass it twice.

import ./networks { EdgeId, NodeId }
import ./states { Price, StateGraph, StateId, add_prices, fresh_state }

type VisitId = index of Search.visits

// One way to reach a state.
type Visit { state: StateId, price: Price = 0, edge_count: u32 = 0, arrival: Arrival? = none }

type Arrival { previous: VisitId, edge: EdgeId }

type Search {
  queue: Heap<Visit> = Heap(),
  visits: List<Visit> = [],  // Those that are known to be the best.
  is_settled: SideTable<StateId, Bool>,
}

// Returns the edges of a cheapest legal route, if there is one.
pub fn cheapest_edges(graph: StateGraph, start: NodeId, finish: NodeId) -> List<EdgeId>? {
  var search = Search { is_settled: SideTable.filled(graph.states, false) }
  search.queue.push(Visit { state: fresh_state(start) }, is_better)
  while search.queue.pop(is_better) is some(visit) {
    if search.is_outdone(visit) { continue }
    if graph.states[visit.state].node == finish { return search.edges_to(visit) }

    previous = search.settle(visit)
    for move in graph.moves_from(visit.state) {
      if move.is_banned { continue }
      next = Visit {
        state: move.target,
        price: add_prices(visit.price, move.price),
        edge_count: visit.edge_count + 1,
        arrival: Arrival { previous, edge: move.edge },
      }

      if not search.is_outdone(next) { search.queue.push(next, is_better) }
    }
  }

  none
}

// Breaking ties by length keeps pointless loops of free edges out of a route.
fn is_better(a: Visit, b: Visit) -> Bool { (a.price, a.edge_count) < (b.price, b.edge_count) }

// Whether a settled visit, which can't have cost more, makes this one needless.
fn Search.is_outdone(self, visit: Visit) -> Bool { @is_settled[visit.state] }

fn Search.settle(edit self, visit: Visit) -> VisitId {
  @is_settled[visit.state] = true
  @visits.push(visit)
  VisitId(@visits.size - 1)
}

fn Search.edges_to(self, last: Visit) -> List<EdgeId> {
  var edges = List<EdgeId>(), visit = last
  while visit.arrival is some(arrival) {
    edges.push(arrival.edge)
    visit = @visits[arrival.previous]
  }

  edges.reverse()
  edges
}
