// Which plans belong to one leg of a trip, and which states and moves stand for them.

import ../networks { EdgeId }
import ../routes { Plan, is_one_step_longer }
import ../states { Move, StateGraph, StateId, fresh_state }
import ./trips { Trip, shorter_is_viable, viable_with_one_more }

// One leg of a trip, and the graph that stands for the trip's network.
pub spec data Leg { trip: Trip, graph: StateGraph, number: Int }

pub spec fn Leg.has(self, plan: Plan) -> Bool {
  @trip.is_resumed_by(plan) and @trip.is_viable(plan) and plan.leg() == @number
}

pub spec fn Leg.is_begun_by(self, plan: Plan) -> Bool {
  @has(plan) and if @number == 0 { plan == @trip.so_far() } else { plan.has_just_stopped() }
}

pub spec fn Leg.is_ended_by(self, plan: Plan) -> Bool { @has(plan) and @trip.is_at_target(plan) }

pub spec fn Leg.is_at(self, state: StateId, plan: Plan) -> Bool {
  @graph.stands_for(@trip.network, state, @trip.start, plan.edges)
}

pub spec fn Leg.ends_at(self, state: StateId) -> Bool {
  @graph.states.get(Int(state))?.node == @trip.target(@number)
}

pub spec fn Leg.can_try(self, plan: Plan, move: Move) -> Bool {
  @graph.is_right_after(@trip.network, move, @trip.start, plan.edges)
    and @trip.network.edges.get(Int(move.edge))?.from == @trip.end(plan)
}

pub proof fn can_try_each_move(leg: Leg, state: StateId, move: Move) {
  require leg.graph.agrees_with(leg.trip.network), Int(state) < leg.graph.states.size
  require any listed in leg.graph.moves_from(state) { identical(listed, move) }

  claim every plan: Plan {
    if leg.is_at(state, plan) { leg.can_try(plan, move) }
  } by {
    states.moves_are_right(leg.graph, leg.trip.network, state, leg.trip.start, plan.edges)
  }
}

// A plan that has got past a leg began with one that ended it.
pub proof fn has_ended_earlier_legs(leg: Leg, plan: Plan) {
  require leg.trip.is_resumed_by(plan), leg.trip.is_viable(plan), 0 <= leg.number < plan.leg()
  decreases plan.step_count()

  claim any earlier: Plan { leg.is_ended_by(earlier) }

  shorter = plan.shorter()
  shorter_is_viable(leg.trip, plan)
  if shorter.leg() > leg.number { has_ended_earlier_legs(leg, shorter) }
}

pub spec fn is_state_of(trip: Trip, graph: StateGraph, state: StateId, edges: [EdgeId]) -> Bool {
  graph.stands_for(trip.network, state, trip.start, edges)
    and if edges.size == 0 { state == fresh_state(trip.start) } else { graph.is_way_in(Int(state)) }
}

pub proof fn has_a_state(trip: Trip, graph: StateGraph, plan: Plan) {
  require graph.agrees_with(trip.network), trip.is_viable(plan)
  decreases plan.step_count()

  claim any state: StateId { is_state_of(trip, graph, state, plan.edges) }

  if plan.edges.last() is some(edge) {
    shorter = plan.shorter()
    is_one_step_longer(plan)
    shorter_is_viable(trip, plan)
    has_a_state(trip, graph, shorter)
    if not plan.has_just_stopped() {
      viable_with_one_more(trip, shorter, edge)
      prove every state: StateId {
        if is_state_of(trip, graph, state, shorter.edges) {
          any next: StateId { is_state_of(trip, graph, next, plan.edges) }
        }
      } by {
        states.moves_are_right(graph, trip.network, state, trip.start, shorter.edges)
      }
    }
  } else {
    states.fresh_state_is_right(graph, trip.network, trip.start)
  }
}
