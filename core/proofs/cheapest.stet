// Why Dijkstra's algorithm finds a cheapest round here, in terms of plans alone.

import ../networks { EdgeId, ZoneId }
import ../routes { Plan, cost_of, is_one_step_longer }
import ../states { capped }
import ./histories { are_alike, stay_alike }
import ./trips { Trip, entered_with_one_more, viable_with_a_stop, viable_with_one_more }

// `a` costs less than `b`, or as much with no more edges. Plans whose prices have both reached the
// limit count as equal, since adding one edge to each could otherwise reverse their order.
pub spec fn is_no_worse(trip: Trip, a: Plan, b: Plan) -> Bool {
  (price, other) = (capped(cost_of(trip.network, a.edges)), capped(cost_of(trip.network, b.edges)))
  price < other or (price == other and (a.edges.size <= b.edges.size or price == u64.max_value()))
}

// `a` is no worse than `b`, and may go on in every way that `b` may, at the same extra cost.
pub spec fn outdoes(trip: Trip, a: Plan, b: Plan) -> Bool {
  opaque

  claim if a == b { result }
  claim if result {
    is_no_worse(trip, a, b) and a.leg() == b.leg() and trip.end(a) == trip.end(b)
  }

  is_no_worse(trip, a, b)
    and a.leg() == b.leg()
    and trip.end(a) == trip.end(b)
    and are_alike(trip.network, a.edges, b.edges)
    and every zone: ZoneId {
      if trip.has_entered(a, zone) { trip.has_entered(b, zone) }
    }
}

// Every plan that gets to the end of this leg is outdone, somewhere on the way, by one of the
// gates.
pub spec fn is_fence(trip: Trip, leg: Int, gates: [Plan]) -> Bool {
  opaque

  every plan: Plan {
    if has_driven(trip, plan, leg) { passes_a_gate(trip, leg, gates, plan) }
  }
}

pub spec fn has_driven(trip: Trip, plan: Plan, leg: Int) -> Bool {
  trip.is_resumed_by(plan)
    and trip.is_viable(plan)
    and (plan.leg() > leg or (plan.leg() == leg and trip.is_at_target(plan)))
}

pub spec fn passes_a_gate(trip: Trip, leg: Int, gates: [Plan], plan: Plan) -> Bool {
  decreases plan.step_count()

  if plan.leg() < leg { return false }
  if any gate in gates { outdoes(trip, gate, plan) } { return true }
  plan.step_count() > 0 and passes_a_gate(trip, leg, gates, plan.shorter())
}

pub proof fn the_start_is_a_fence(trip: Trip) {
  claim is_fence(trip, 0, [trip.so_far()])

  prove every plan: Plan {
    if has_driven(trip, plan, 0) { passes_a_gate(trip, 0, [trip.so_far()], plan) }
  } by {
    passes_the_start(trip, plan)
  }
}

proof fn passes_the_start(trip: Trip, plan: Plan) {
  require plan.is_placed(), trip.is_resumed_by(plan)
  decreases plan.step_count()

  claim passes_a_gate(trip, 0, [trip.so_far()], plan)

  if plan != trip.so_far() { passes_the_start(trip, plan.shorter()) }
}

// The plans that a search has finished with, and those that it has yet to extend. It ignores
// the legs before `first_leg`, and begins that one from its `gates`.
pub spec data Frontier {
  trip: Trip,
  first_leg: Int,
  gates: List<Plan>,
  settled: List<Plan>,
  waiting: List<Plan>,
}

pub spec fn Frontier.has_outdone(self, plan: Plan) -> Bool {
  any known in @settled { outdoes(@trip, known, plan) }
}

pub spec fn Frontier.is_ahead_of(self, plan: Plan) -> Bool {
  any waiting in @waiting { is_no_worse(@trip, waiting, plan) }
}

pub spec fn Frontier.covers(self, plan: Plan) -> Bool {
  if @trip.is_viable(plan) and plan.leg() >= @first_leg { @has_outdone(plan) or @waiting.has(plan) }
}

// No settled plan has made the trip, and no way to begin or to extend one has been missed.
pub spec fn Frontier.is_closed(self) -> Bool {
  @has_begun() and every known in @settled { @has_extended(known) }
}

pub spec fn Frontier.has_begun(self) -> Bool {
  @first_leg <= @trip.stops.size
    and is_fence(@trip, @first_leg, @gates)
    and every gate in @gates { @trip.is_viable(gate) and @covers(gate) }
}

pub spec fn Frontier.has_extended(self, plan: Plan) -> Bool {
  @trip.is_resumed_by(plan)
    and @trip.is_viable(plan)
    and not @trip.is_made_by(plan)
    and @covers(plan.with_stop())
    and every edge: EdgeId { @covers(plan.with_edge(edge)) }
}

// So the best waiting plan is as good as any that makes the trip, and if none waits, none makes it.
pub proof fn some_waiting_plan_is_no_worse(frontier: Frontier, plan: Plan) {
  require frontier.is_closed(), frontier.trip.is_made_by(plan)

  claim frontier.is_ahead_of(plan)

  is_outdone_or_behind(frontier, plan)
}

// If no plan waits, the search has got past every leg that can be driven.
pub proof fn has_passed_the_leg(frontier: Frontier, plan: Plan) {
  require frontier.is_closed(), frontier.waiting.size == 0, frontier.trip.ends_a_leg(plan)

  claim plan.leg() < frontier.first_leg
    or any known in frontier.settled { known.leg() > plan.leg() }

  if plan.leg() >= frontier.first_leg { is_outdone_or_behind(frontier, plan) }
  if frontier.settled.first_where(known => outdoes(frontier.trip, known, plan)) is some(known) {
    viable_with_a_stop(frontier.trip, known)
  }
}

pub proof fn is_outdone_or_behind(frontier: Frontier, plan: Plan) {
  spec trip = frontier.trip

  require frontier.is_closed(), trip.is_viable(plan)
  require passes_a_gate(trip, frontier.first_leg, frontier.gates, plan)
  decreases plan.step_count()

  claim frontier.has_outdone(plan) or frontier.is_ahead_of(plan)

  if frontier.gates.first_where(gate => outdoes(trip, gate, plan)) is some(gate) {
    cover_carries_over(frontier, gate, plan)
  } else {
    shorter = plan.shorter()
    shorter_is_viable(trip, plan)
    is_outdone_or_behind(frontier, shorter)
    if frontier.settled.first_where(known => outdoes(trip, known, shorter)) is some(known) {
      is_one_step_longer(plan)
      if plan.has_just_stopped() {
        outdoes_with_a_stop(trip, known, shorter)
      } else if plan.edges.last() is some(edge) {
        outdoes_with_one_more(trip, known, shorter, edge)
      }
    }
  }
}

pub proof fn shorter_is_viable(trip: Trip, plan: Plan) {
  require trip.is_viable(plan), plan.step_count() > 0

  claim trip.is_viable(plan.shorter()) and is_no_worse(trip, plan.shorter(), plan)

  viable_with_a_stop(trip, plan.shorter())
  if plan.edges.last() is some(edge) { viable_with_one_more(trip, plan.shorter(), edge) }
}

// So driven edges that aren't viable can't be mended by going on.
pub proof fn beginning_is_viable(trip: Trip, plan: Plan, count: Int) {
  require trip.is_viable(plan), trip.is_resumed_by(plan), 0 <= count <= trip.driven.size
  decreases plan.step_count() + trip.driven.size - count

  claim trip.is_viable(trip.after(count))

  if plan != trip.so_far() {
    shorter_is_viable(trip, plan)
    beginning_is_viable(trip, plan.shorter(), count)
  } else if count < trip.driven.size {
    beginning_is_viable(trip, plan, count + 1)
  }
}

proof fn cover_carries_over(frontier: Frontier, a: Plan, b: Plan) {
  spec trip = frontier.trip

  require trip.is_viable(a), frontier.covers(a), outdoes(trip, a, b), b.leg() >= frontier.first_leg

  claim frontier.has_outdone(b) or frontier.is_ahead_of(b)

  if frontier.settled.first_where(known => outdoes(trip, known, a)) is some(known) {
    outdoing_is_transitive(trip, known, a, b)
  }
}

proof fn outdoes_with_one_more(trip: Trip, a: Plan, b: Plan, edge: EdgeId) {
  require outdoes(trip, a, b), trip.is_viable(a), b.is_placed(), trip.is_viable(b.with_edge(edge))

  claim trip.is_viable(a.with_edge(edge)) and outdoes(trip, a.with_edge(edge), b.with_edge(edge))

  stay_alike(trip.network, a.edges, b.edges, edge)
  viable_with_one_more(trip, a, edge)
  viable_with_one_more(trip, b, edge)
  entered_with_one_more(trip, a, edge)
  entered_with_one_more(trip, b, edge)
}

proof fn outdoes_with_a_stop(trip: Trip, a: Plan, b: Plan) {
  require outdoes(trip, a, b), trip.is_viable(a), b.is_placed(), trip.is_viable(b.with_stop())

  claim trip.is_viable(a.with_stop()) and outdoes(trip, a.with_stop(), b.with_stop())

  viable_with_a_stop(trip, a)
}

proof fn outdoing_is_transitive(trip: Trip, a: Plan, b: Plan, c: Plan) {
  require outdoes(trip, a, b), outdoes(trip, b, c)

  claim outdoes(trip, a, c)
}

pub proof fn dropping_keeps_cover(frontier: Frontier, leg: Int) {
  require frontier.is_closed(), frontier.first_leg <= leg <= frontier.trip.stops.size
  require is_fence(frontier.trip, leg, frontier.settled)

  claim Frontier { ..frontier, first_leg: leg, gates: frontier.settled }.is_closed()
}
