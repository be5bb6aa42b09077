// Why Dijkstra's algorithm finds the cheapest ways to end a leg, in terms of plans and of lower
// bounds on them. A bound needn't be met by any plan, since it may rest on a guess.

import ../networks { EdgeId, ZoneId }
import ../routes { Plan, is_one_step_longer }
import ../states { StateId }
import ./one_leg { Leg }
import ./trips { Score, has_entered_all, lists_entered, score_of, shorter_is_viable }

pub spec data Bound { state: StateId, zones: List<ZoneId>, score: Score }

// The plan is at the bound's state, is no freer to leave zones, and is no better.
pub spec fn Bound.holds_for(self, leg: Leg, plan: Plan) -> Bool {
  opaque

  claim if result {
    leg.is_at(@state, plan) and @score.is_at_most(score_of(leg.trip, plan))
  }

  leg.is_at(@state, plan)
    and has_entered_all(leg.trip, plan, @zones)
    and @score.is_at_most(score_of(leg.trip, plan))
}

pub spec fn Bound.is_met_by(self, leg: Leg, plan: Plan) -> Bool {
  opaque

  claim if result {
    leg.has(plan) and leg.is_at(@state, plan) and @score == score_of(leg.trip, plan)
  }

  leg.has(plan)
    and leg.is_at(@state, plan)
    and lists_entered(leg.trip, plan, @zones)
    and @score == score_of(leg.trip, plan)
}

pub spec fn Bound.outdoes(self, other: Bound) -> Bool {
  opaque

  claim if self == other { result }

  @state == other.state
    and (every zone in @zones { other.zones.has(zone) })
    and @score.is_at_most(other.score)
}

// The bounds that a search has finished with, and those that it has yet to extend.
pub spec data Frontier { leg: Leg, settled: List<Bound>, waiting: List<Bound> }

pub spec fn Frontier.has_settled(self, plan: Plan) -> Bool {
  any bound in @settled { bound.holds_for(@leg, plan) }
}

pub spec fn Frontier.is_ahead_of(self, plan: Plan) -> Bool {
  any bound in @waiting { bound.score.is_at_most(score_of(@leg.trip, plan)) }
}

pub spec fn Frontier.covers(self, plan: Plan) -> Bool {
  @has_settled(plan) or any bound in @waiting { bound.holds_for(@leg, plan) }
}

// No way to begin the leg, or to extend a settled bound, has been missed.
pub spec fn Frontier.is_closed(self) -> Bool {
  @covers_beginnings() and every bound in @settled { @has_extended(bound) }
}

pub spec fn Frontier.covers_beginnings(self) -> Bool {
  opaque

  every plan: Plan {
    if @leg.is_begun_by(plan) { @covers(plan) }
  }
}

pub spec fn Frontier.has_extended(self, bound: Bound) -> Bool {
  opaque

  every edge: EdgeId { @has_tried(bound, edge) }
}

pub spec fn Frontier.has_tried(self, bound: Bound, edge: EdgeId) -> Bool {
  opaque

  every plan: Plan {
    if @leg.has(plan)
        and bound.holds_for(@leg, plan)
        and @leg.trip.is_viable(plan.with_edge(edge)) {
      @covers(plan.with_edge(edge))
    }
  }
}

// The bound is waiting, or needn't wait.
pub spec fn Frontier.has_kept(self, bound: Bound) -> Bool {
  @waiting.has(bound) or any known in @settled { known.outdoes(bound) }
}

pub proof fn kept_bound_covers(frontier: Frontier, bound: Bound, plan: Plan) {
  require frontier.has_kept(bound), bound.holds_for(frontier.leg, plan)

  claim frontier.covers(plan)
}

pub proof fn keeps_cover(was: Frontier, now: Frontier) {
  require identical(was.leg, now.leg), was.settled.is_prefix_of(now.settled)
  require every bound in was.waiting { now.has_kept(bound) }

  claim if was.covers_beginnings() { now.covers_beginnings() }
  claim every bound: Bound {
    every edge: EdgeId {
      if was.has_tried(bound, edge) { now.has_tried(bound, edge) }
    }
  }

  claim every bound: Bound {
    if was.has_extended(bound) { now.has_extended(bound) }
  }

  prove every plan: Plan {
    if was.covers(plan) { now.covers(plan) }
  }
}

// Only the exits of its node can extend a plan.
pub proof fn moves_extend(frontier: Frontier, bound: Bound) {
  spec leg = frontier.leg

  require leg.graph.agrees_with(leg.trip.network), Int(bound.state) < leg.graph.states.size
  require every move in leg.graph.moves_from(bound.state) { frontier.has_tried(bound, move.edge) }

  claim frontier.has_extended(bound)
}

// So the best waiting bound is as good as any plan that the search hasn't yet settled.
pub proof fn is_settled_or_behind(frontier: Frontier, plan: Plan) {
  spec leg = frontier.leg

  require frontier.is_closed(), leg.has(plan)
  decreases plan.step_count()

  claim frontier.has_settled(plan) or frontier.is_ahead_of(plan)

  if not leg.is_begun_by(plan) {
    shorter = plan.shorter()
    is_one_step_longer(plan)
    shorter_is_viable(leg.trip, plan)
    is_settled_or_behind(frontier, shorter)
  }
}
