// Why Dijkstra's algorithm finds the cheapest ways to end a leg, in terms of plans and of lower
// bounds on them. A bound needn't be met by any plan, since it may rest on a guess.

import ../networks { EdgeId, ZoneId }
import ../routes { Plan, cost_of, is_one_step_longer }
import ../states { Move, StateGraph, StateId, capped, fresh_state }
import ./trips { Trip, viable_with_a_stop, viable_with_one_more }

// A price, and a number of edges that leaves out the driven ones.
pub spec data Score { price: Int, edge_count: Int }

// Scores whose prices have both reached the limit count as equal, since adding one edge to each
// could otherwise reverse their order.
pub spec fn Score.is_at_most(self, other: Score) -> Bool {
  @price < other.price
    or (@price == other.price and (@edge_count <= other.edge_count or @price == u64.max_value()))
}

pub spec fn score_of(trip: Trip, plan: Plan) -> Score {
  Score {
    price: capped(cost_of(trip.network, plan.edges)),
    edge_count: plan.edges.size - trip.driven.size,
  }
}

// `a` costs less than `b`, or as much with no more edges.
pub spec fn is_no_worse(trip: Trip, a: Plan, b: Plan) -> Bool {
  score_of(trip, a).is_at_most(score_of(trip, b))
}

// One leg of a trip, and the graph that stands for the trip's network.
pub spec data Leg { trip: Trip, graph: StateGraph, number: Int }

pub spec fn Leg.has(self, plan: Plan) -> Bool {
  @trip.is_resumed_by(plan) and @trip.is_viable(plan) and plan.leg() == @number
}

pub spec fn Leg.is_begun_by(self, plan: Plan) -> Bool {
  @has(plan) and if @number == 0 { plan == @trip.so_far() } else { plan.has_just_stopped() }
}

pub spec fn Leg.is_ended_by(self, plan: Plan) -> Bool { @has(plan) and @trip.is_at_target(plan) }

pub spec fn Leg.is_at(self, state: StateId, plan: Plan) -> Bool {
  @graph.stands_for(@trip.network, state, @trip.start, plan.edges)
}

pub spec fn Leg.ends_at(self, state: StateId) -> Bool {
  @graph.states.get(Int(state))?.node == @trip.target(@number)
}

pub spec fn Leg.can_try(self, plan: Plan, move: Move) -> Bool {
  @graph.is_right_after(@trip.network, move, @trip.start, plan.edges)
    and @trip.network.edges.get(Int(move.edge))?.from == @trip.end(plan)
}

pub spec fn lists_entered(trip: Trip, plan: Plan, zones: [ZoneId]) -> Bool {
  every zone: ZoneId { zones.has(zone) == trip.has_entered(plan, zone) }
}

pub spec fn has_entered_all(trip: Trip, plan: Plan, zones: [ZoneId]) -> Bool {
  every zone: ZoneId {
    if zones.has(zone) { trip.has_entered(plan, zone) }
  }
}

pub spec data Bound { state: StateId, zones: List<ZoneId>, score: Score }

// The plan is at the bound's state, is no freer to leave zones, and is no better.
pub spec fn Bound.holds_for(self, leg: Leg, plan: Plan) -> Bool {
  opaque

  claim if result {
    leg.is_at(@state, plan) and @score.is_at_most(score_of(leg.trip, plan))
  }

  leg.is_at(@state, plan)
    and has_entered_all(leg.trip, plan, @zones)
    and @score.is_at_most(score_of(leg.trip, plan))
}

pub spec fn Bound.is_met_by(self, leg: Leg, plan: Plan) -> Bool {
  opaque

  claim if result {
    leg.has(plan) and leg.is_at(@state, plan) and @score == score_of(leg.trip, plan)
  }

  leg.has(plan)
    and leg.is_at(@state, plan)
    and lists_entered(leg.trip, plan, @zones)
    and @score == score_of(leg.trip, plan)
}

pub spec fn Bound.outdoes(self, other: Bound) -> Bool {
  opaque

  claim if self == other { result }

  @state == other.state
    and (every zone in @zones { other.zones.has(zone) })
    and @score.is_at_most(other.score)
}

// The bounds that a search has finished with, and those that it has yet to extend.
pub spec data Frontier { leg: Leg, settled: List<Bound>, waiting: List<Bound> }

pub spec fn Frontier.has_settled(self, plan: Plan) -> Bool {
  any bound in @settled { bound.holds_for(@leg, plan) }
}

pub spec fn Frontier.is_ahead_of(self, plan: Plan) -> Bool {
  any bound in @waiting { bound.score.is_at_most(score_of(@leg.trip, plan)) }
}

pub spec fn Frontier.covers(self, plan: Plan) -> Bool {
  @has_settled(plan) or any bound in @waiting { bound.holds_for(@leg, plan) }
}

// No way to begin the leg, or to extend a settled bound, has been missed.
pub spec fn Frontier.is_closed(self) -> Bool {
  @has_begun() and every bound in @settled { @has_extended(bound) }
}

pub spec fn Frontier.has_begun(self) -> Bool {
  opaque

  every plan: Plan {
    if @leg.is_begun_by(plan) { @covers(plan) }
  }
}

pub spec fn Frontier.has_extended(self, bound: Bound) -> Bool {
  opaque

  every edge: EdgeId { @has_tried(bound, edge) }
}

pub spec fn Frontier.has_tried(self, bound: Bound, edge: EdgeId) -> Bool {
  opaque

  every plan: Plan {
    if @leg.has(plan)
        and bound.holds_for(@leg, plan)
        and @leg.trip.is_viable(plan.with_edge(edge)) {
      @covers(plan.with_edge(edge))
    }
  }
}

// The bound is waiting, or needn't wait.
pub spec fn Frontier.has_kept(self, bound: Bound) -> Bool {
  @waiting.has(bound) or any known in @settled { known.outdoes(bound) }
}

pub proof fn kept_bound_covers(frontier: Frontier, bound: Bound, plan: Plan) {
  require frontier.has_kept(bound), bound.holds_for(frontier.leg, plan)

  claim frontier.covers(plan)
}

pub proof fn keeps_cover(was: Frontier, now: Frontier) {
  require identical(was.leg, now.leg), was.settled.is_prefix_of(now.settled)
  require every bound in was.waiting { now.has_kept(bound) }

  claim if was.has_begun() { now.has_begun() }
  claim every bound: Bound {
    every edge: EdgeId {
      if was.has_tried(bound, edge) { now.has_tried(bound, edge) }
    }
  }

  claim every bound: Bound {
    if was.has_extended(bound) { now.has_extended(bound) }
  }

  prove every plan: Plan {
    if was.covers(plan) { now.covers(plan) }
  }
}

// Only the exits of its node can extend a plan.
pub proof fn moves_extend(frontier: Frontier, bound: Bound) {
  spec leg = frontier.leg

  require leg.graph.agrees_with(leg.trip.network), Int(bound.state) < leg.graph.states.size
  require every move in leg.graph.moves_from(bound.state) { frontier.has_tried(bound, move.edge) }

  claim frontier.has_extended(bound)
}

pub proof fn can_try_each_move(leg: Leg, state: StateId, move: Move) {
  require leg.graph.agrees_with(leg.trip.network), Int(state) < leg.graph.states.size
  require any listed in leg.graph.moves_from(state) { identical(listed, move) }

  claim every plan: Plan {
    if leg.is_at(state, plan) { leg.can_try(plan, move) }
  } by {
    states.moves_are_right(leg.graph, leg.trip.network, state, leg.trip.start, plan.edges)
  }
}

// So the best waiting bound is as good as any plan that the search hasn't yet settled.
pub proof fn is_settled_or_behind(frontier: Frontier, plan: Plan) {
  spec leg = frontier.leg

  require frontier.is_closed(), leg.has(plan)
  decreases plan.step_count()

  claim frontier.has_settled(plan) or frontier.is_ahead_of(plan)

  if not leg.is_begun_by(plan) {
    shorter = plan.shorter()
    is_one_step_longer(plan)
    shorter_is_viable(leg.trip, plan)
    is_settled_or_behind(frontier, shorter)
  }
}

// A plan that has got past a leg began with one that ended it.
pub proof fn has_ended_earlier_legs(leg: Leg, plan: Plan) {
  require leg.trip.is_resumed_by(plan), leg.trip.is_viable(plan), 0 <= leg.number < plan.leg()
  decreases plan.step_count()

  claim any earlier: Plan { leg.is_ended_by(earlier) }

  shorter = plan.shorter()
  shorter_is_viable(leg.trip, plan)
  if shorter.leg() > leg.number { has_ended_earlier_legs(leg, shorter) }
}

pub proof fn shorter_is_viable(trip: Trip, plan: Plan) {
  require trip.is_viable(plan), plan.step_count() > 0

  claim trip.is_viable(plan.shorter()) and is_no_worse(trip, plan.shorter(), plan)

  viable_with_a_stop(trip, plan.shorter())
  if plan.edges.last() is some(edge) { viable_with_one_more(trip, plan.shorter(), edge) }
}

// So driven edges that aren't viable can't be mended by going on.
pub proof fn beginning_is_viable(trip: Trip, plan: Plan, count: Int) {
  require trip.is_viable(plan), trip.is_resumed_by(plan), 0 <= count <= trip.driven.size
  decreases plan.step_count() + trip.driven.size - count

  claim trip.is_viable(trip.after(count))

  if plan != trip.so_far() {
    shorter_is_viable(trip, plan)
    beginning_is_viable(trip, plan.shorter(), count)
  } else if count < trip.driven.size {
    beginning_is_viable(trip, plan, count + 1)
  }
}

pub spec fn is_state_of(trip: Trip, graph: StateGraph, state: StateId, edges: [EdgeId]) -> Bool {
  graph.stands_for(trip.network, state, trip.start, edges)
    and if edges.size == 0 { state == fresh_state(trip.start) } else { graph.is_way_in(Int(state)) }
}

pub proof fn has_a_state(trip: Trip, graph: StateGraph, plan: Plan) {
  require graph.agrees_with(trip.network), trip.is_viable(plan)
  decreases plan.step_count()

  claim any state: StateId { is_state_of(trip, graph, state, plan.edges) }

  if plan.edges.last() is some(edge) {
    shorter = plan.shorter()
    is_one_step_longer(plan)
    shorter_is_viable(trip, plan)
    has_a_state(trip, graph, shorter)
    if not plan.has_just_stopped() {
      viable_with_one_more(trip, shorter, edge)
      prove every state: StateId {
        if is_state_of(trip, graph, state, shorter.edges) {
          any next: StateId { is_state_of(trip, graph, next, plan.edges) }
        }
      } by {
        states.moves_are_right(graph, trip.network, state, trip.start, shorter.edges)
      }
    }
  } else {
    states.fresh_state_is_right(graph, trip.network, trip.start)
  }
}
