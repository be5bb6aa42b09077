// Tracks the zones that a leg has entered, and so may no longer leave. They aren't part of a state,
// since what they allow depends on where the leg ends.

import ./networks { EdgeId, Network, NodeId, ZoneId, are_in_order }
import ./proofs/one_leg { Leg }
import ./proofs/trips {
  entered_with_one_more, has_entered_all, lists_entered, viable_with_one_more,
}
import ./routes { Plan, is_in }
import ./states { Move, StateId }
import ./zone_lists { difference, is_subset }

// All that decides how a leg may go on.
pub data Place { state: StateId, entered: ZoneSetId = no_zones }

pub type ZoneSetId = index of ZoneSets.lists

pub const no_zones = ZoneSetId(0)

// The sets of entered zones that have come up so far. A place holds only a set's id, to stay small.
pub type ZoneSets {
  pub readonly lists: List<List<ZoneId>> = [[]],
  pub readonly zone_count: ProofOnly<Int>,
}
  claim @lists.size > 0
  claim every id, zones in @lists { are_in_order(zones) and (zones.size == 0) == (id == 0) }
  claim every zones in @lists {
    every zone in zones { Int(zone) < @zone_count }
  }

pub fn ZoneSets.new(network: Network) -> ZoneSets {
  claim result.zone_count == network.zones.size

  ZoneSets { zone_count: proof_only(network.zones.size) }
}

pub fn ZoneSets.clear(edit self) {
  claim @zone_count == old @zone_count

  @lists.truncate(1)
}

pub fn ZoneSets.add(edit self, zones: [ZoneId]) -> ZoneSetId {
  proved require are_in_order(zones) and every zone in zones { Int(zone) < @zone_count }
  claim @has_grown_from(old self) and @lists.get(Int(result)) == zones

  if zones.is_empty() { return no_zones }
  id = ZoneSetId(@lists.size)
  @lists.push(zones)
  id
}

// Returns where this move leads, or none if it's illegal in a leg that ends at `target`.
pub inline fn ZoneSets.place_after(
  edit self,
  network: Network,
  leg: ProofOnly<Leg>,
  place: Place,
  move: Move,
  target: NodeId,
) -> Place? {
  spec trip = leg.trip

  proved require identical(trip.network, network) and trip.target(leg.number) == target
  proved require network.has_node(target) and network.has_edge(move.edge)
  proved require network.zones.size == @zone_count and Int(place.entered) < @lists.size
  claim @has_grown_from(old self)
  claim if result is some(next) { next.state == move.to and Int(next.entered) < @lists.size }

  claim every plan: Plan {
    if (old self).is_at(leg, place, plan) and leg.can_try(plan, move) {
      if result is some(next) {
        @is_at(leg, next, plan.with_edge(move.edge))
      } else {
        not trip.is_viable(plan.with_edge(move.edge))
      }
    }
  } by {
    viable_with_one_more(trip, plan, move.edge)
    entered_with_one_more(trip, plan, move.edge)
  }

  // A plan that has entered more zones may go no further, and stays in more zones.
  claim every plan: Plan {
    if leg.has(plan)
        and has_entered_all(trip, plan, (old @lists)[Int(place.entered)])
        and leg.can_try(plan, move)
        and trip.is_viable(plan.with_edge(move.edge)) {
      result is some(next)
        and has_entered_all(trip, plan.with_edge(move.edge), @lists[next.entered])
    }
  } by {
    viable_with_one_more(trip, plan, move.edge)
  }

  if move.is_banned { return none }
  var entered = place.entered
  if move.crosses_border {
    entered = try @cross_border(network, entered, move.edge, target)
  }

  Place { state: move.to, entered }
}

// Returns the zones that a leg has entered once it takes this edge, or none if it may not.
fn ZoneSets.cross_border(
  edit self,
  network: Network,
  entered: ZoneSetId,
  edge: EdgeId,
  target: NodeId,
) -> ZoneSetId? {
  proved require network.has_node(target) and network.has_edge(edge)
  proved require network.zones.size == @zone_count and Int(entered) < @lists.size

  spec before = (old @lists)[Int(entered)]
  spec from = network.edges[edge].from
  spec to = network.edges[edge].to

  claim (result is not none) == every zone: ZoneId {
    if is_in(network, zone, to) {
      is_in(network, zone, from) or is_in(network, zone, target)
    } else {
      not before.has(zone)
    }
  }

  claim if result is some(id) {
    @lists.get(Int(id)) is some(zones) and every zone: ZoneId {
      zones.has(zone)
        == (is_in(network, zone, to) and (before.has(zone) or not is_in(network, zone, from)))
    }
  }

  claim @has_grown_from(old self)

  if not is_subset(@lists[entered], edge.to.zones) { return none }
  entering = difference(edge.to.zones, edge.from.zones)

  if entering.is_empty() { return entered }
  if not is_subset(entering, target.zones) { return none }

  never_left = difference(edge.from.zones, @lists[entered])
  wider = ZoneSetId(@lists.size)
  @lists.push(difference(edge.to.zones, never_left))
  wider
}

pub spec fn ZoneSets.has_grown_from(self, earlier: ZoneSets) -> Bool {
  earlier.lists.is_prefix_of(@lists) and @zone_count == earlier.zone_count
}

// The plan is viable, and the place has its state and just the zones that it has entered.
pub spec fn ZoneSets.is_at(self, leg: Leg, place: Place, plan: Plan) -> Bool {
  leg.trip.is_viable(plan)
    and plan.leg() == leg.number
    and leg.is_at(place.state, plan)
    and @lists.get(Int(place.entered)) is some(zones)
    and lists_entered(leg.trip, plan, zones)
}
