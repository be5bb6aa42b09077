// Why a search ends. A visit's label is a number for its leg, its state and the zones that it has
// entered. There are only so many labels, and no two settled visits have the same one.

import ../networks { ZoneId }
import ../routes { Plan }
import ./trips { Trip }

// Gives each leg its own numbers for the states.
pub spec fn state_number(state_count: Int, leg: Int, state: Int) -> Int {
  opaque

  leg * state_count + state
}

// The state's number, followed by a binary digit for each of the first `zone_count` zones.
pub spec fn label(trip: Trip, state: Int, plan: Plan, zone_count: Int) -> Int {
  if zone_count <= 0 { return state }
  is_entered = any zone: ZoneId { Int(zone) == zone_count - 1 and trip.has_entered(plan, zone) }

  2 * label(trip, state, plan, zone_count - 1) + if is_entered { 1 } else { 0 }
}

pub spec fn label_count(state_count: Int, zone_count: Int) -> Int {
  if zone_count <= 0 { state_count } else { 2 * label_count(state_count, zone_count - 1) }
}

pub proof fn label_is_in_range(
  trip: Trip,
  state: Int,
  plan: Plan,
  state_count: Int,
  zone_count: Int,
) {
  require 0 <= state < state_count, 0 <= zone_count
  decreases zone_count

  claim 0 <= label(trip, state, plan, zone_count) < label_count(state_count, zone_count)

  if zone_count > 0 {
    label_is_in_range(trip, state, plan, state_count, zone_count - 1)
  }
}

pub proof fn equal_labels_agree(
  trip: Trip,
  state: Int,
  plan: Plan,
  other_state: Int,
  other: Plan,
  zone_count: Int,
) {
  require 0 <= zone_count
  decreases zone_count

  claim if label(trip, state, plan, zone_count) == label(trip, other_state, other, zone_count) {
    state == other_state and every zone: ZoneId {
      if Int(zone) < zone_count {
        trip.has_entered(plan, zone) == trip.has_entered(other, zone)
      }
    }
  }

  if zone_count > 0 {
    equal_labels_agree(trip, state, plan, other_state, other, zone_count - 1)
  }
}
