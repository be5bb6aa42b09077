// Why Dijkstra's algorithm finds a cheapest round here, in terms of plans alone.

import ../routes { Plan, cost_of, is_one_step_longer }
import ../states { capped }
import ./histories { are_alike, stay_alike }
import ./trips { Trip, entered_with_one_more, viable_with_a_stop, viable_with_one_more }

// `a` costs less than `b`, or as much with no more edges. Plans whose prices have both reached the
// limit count as equal, since adding one edge to each could otherwise reverse their order.
pub spec fn is_no_worse(trip: Trip, a: Plan, b: Plan) -> Bool {
  (price, other) = (capped(cost_of(trip.network, a.edges)), capped(cost_of(trip.network, b.edges)))
  price < other or (price == other and (a.edges.size <= b.edges.size or price == u64.max_value()))
}

pub proof fn shorter_is_viable(trip: Trip, plan: Plan) {
  require trip.is_viable(plan), plan.step_count() > 0

  claim trip.is_viable(plan.shorter()) and is_no_worse(trip, plan.shorter(), plan)

  viable_with_a_stop(trip, plan.shorter())
  if plan.edges.last() is some(edge) { viable_with_one_more(trip, plan.shorter(), edge) }
}

// So driven edges that aren't viable can't be mended by going on.
pub proof fn beginning_is_viable(trip: Trip, plan: Plan, count: Int) {
  require trip.is_viable(plan), trip.is_resumed_by(plan), 0 <= count <= trip.driven.size
  decreases plan.step_count() + trip.driven.size - count

  claim trip.is_viable(trip.after(count))

  if plan != trip.so_far() {
    shorter_is_viable(trip, plan)
    beginning_is_viable(trip, plan.shorter(), count)
  } else if count < trip.driven.size {
    beginning_is_viable(trip, plan, count + 1)
  }
}
