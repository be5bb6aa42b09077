// Why Dijkstra's algorithm finds a cheapest route here, in terms of routes alone.

import ../networks { EdgeId, ZoneId }
import ../routes { cost_of, end_of }
import ../states { capped }
import ./histories { are_alike, stay_alike }
import ./trips { Trip, entered_with_one_more, viable_with_one_more }

// `a` costs less than `b`, or as much with no more edges. Routes whose prices have both reached the
// limit count as equal, since adding one edge to each could otherwise reverse their order.
pub spec fn is_no_worse(trip: Trip, a: [EdgeId], b: [EdgeId]) -> Bool {
  (price, other) = (capped(cost_of(trip.network, a)), capped(cost_of(trip.network, b)))
  price < other or (price == other and (a.size <= b.size or price == u64.max_value()))
}

// `a` is no worse than `b`, and may go on in every way that `b` may, at the same extra cost.
pub spec fn outdoes(trip: Trip, a: [EdgeId], b: [EdgeId]) -> Bool {
  opaque

  claim if a == b { result }
  claim if result {
    is_no_worse(trip, a, b)
      and end_of(trip.network, trip.start, a) == end_of(trip.network, trip.start, b)
  }

  is_no_worse(trip, a, b)
    and end_of(trip.network, trip.start, a) == end_of(trip.network, trip.start, b)
    and are_alike(trip.network, a, b)
    and every zone: ZoneId {
      if trip.has_entered(a, zone) { trip.has_entered(b, zone) }
    }
}

// The routes that a search has finished with, and those that it has yet to extend.
pub spec data Frontier { trip: Trip, settled: List<List<EdgeId>>, waiting: List<List<EdgeId>> }

pub spec fn Frontier.has_outdone(self, route: [EdgeId]) -> Bool {
  any known in @settled { outdoes(@trip, known, route) }
}

pub spec fn Frontier.covers(self, route: [EdgeId]) -> Bool {
  if @trip.is_viable(route) { @has_outdone(route) or @waiting.has(route) }
}

// No settled route has reached the finish, and no way to begin or to extend one has been missed.
pub spec fn Frontier.is_closed(self) -> Bool {
  @covers([]) and every known in @settled { @has_extended(known) }
}

pub spec fn Frontier.has_extended(self, route: [EdgeId]) -> Bool {
  @trip.is_viable(route)
    and end_of(@trip.network, @trip.start, route) != @trip.finish
    and every edge: EdgeId { @covers(route + [edge]) }
}

// So the best waiting route is as good as any that makes the trip, and if none waits, none makes
// it.
pub proof fn some_waiting_route_is_no_worse(frontier: Frontier, route: [EdgeId]) {
  require frontier.is_closed(), frontier.trip.is_made_by(route)

  claim any waiting in frontier.waiting { is_no_worse(frontier.trip, waiting, route) }

  is_outdone_or_behind(frontier, route)
}

proof fn is_outdone_or_behind(frontier: Frontier, route: [EdgeId]) {
  spec trip = frontier.trip

  require frontier.is_closed(), trip.is_viable(route)
  decreases route.size

  claim frontier.has_outdone(route)
    or any waiting in frontier.waiting { is_no_worse(trip, waiting, route) }

  if route.last() is some(edge) {
    shorter = route[..route.size - 1]
    prove route == shorter + [edge]
    viable_with_one_more(trip, shorter, edge)
    is_outdone_or_behind(frontier, shorter)
    prove is_no_worse(trip, shorter, route)
    if frontier.settled.first_where(known => outdoes(trip, known, shorter)) is some(known) {
      outdoes_with_one_more(trip, known, shorter, edge)
      prove frontier.covers(known + [edge])
      if frontier.settled.first_where(next => outdoes(trip, next, known + [edge])) is some(next) {
        outdoing_is_transitive(trip, next, known + [edge], route)
      }
    }
  }
}

proof fn outdoes_with_one_more(trip: Trip, a: [EdgeId], b: [EdgeId], edge: EdgeId) {
  require outdoes(trip, a, b), trip.is_viable(a), trip.is_viable(b + [edge])

  claim trip.is_viable(a + [edge]) and outdoes(trip, a + [edge], b + [edge])

  unfold outdoes(trip, a + [edge], b + [edge])
  stay_alike(trip.network, a, b, edge)
  viable_with_one_more(trip, a, edge)
  viable_with_one_more(trip, b, edge)
  entered_with_one_more(trip, b, edge)
}

proof fn outdoing_is_transitive(trip: Trip, a: [EdgeId], b: [EdgeId], c: [EdgeId]) {
  require outdoes(trip, a, b), outdoes(trip, b, c)

  claim outdoes(trip, a, c)
}
