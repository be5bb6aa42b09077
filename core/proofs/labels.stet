// Why a search ends. A visit's label is a number for its state and the zones that it has entered.
// There are only so many labels, and no two settled visits have the same one.

import ../networks { EdgeId, ZoneId }
import ./trips { Trip }

// The state's number, followed by a binary digit for each of the first `zone_count` zones.
pub spec fn label(trip: Trip, state: Int, route: [EdgeId], zone_count: Int) -> Int {
  if zone_count <= 0 { return state }
  is_entered = any zone: ZoneId {
    Int(zone) == zone_count - 1 and trip.has_entered(route, zone)
  }

  2 * label(trip, state, route, zone_count - 1) + if is_entered { 1 } else { 0 }
}

pub spec fn label_count(state_count: Int, zone_count: Int) -> Int {
  if zone_count <= 0 { state_count } else { 2 * label_count(state_count, zone_count - 1) }
}

pub proof fn label_is_in_range(
  trip: Trip,
  state: Int,
  route: [EdgeId],
  state_count: Int,
  zone_count: Int,
) {
  require 0 <= state < state_count, 0 <= zone_count
  decreases zone_count

  claim 0 <= label(trip, state, route, zone_count) < label_count(state_count, zone_count)

  if zone_count > 0 {
    label_is_in_range(trip, state, route, state_count, zone_count - 1)
  }
}

pub proof fn equal_labels_agree(
  trip: Trip,
  state: Int,
  route: [EdgeId],
  other_state: Int,
  other: [EdgeId],
  zone_count: Int,
) {
  require 0 <= zone_count
  decreases zone_count

  claim if label(trip, state, route, zone_count) == label(trip, other_state, other, zone_count) {
    state == other_state and every zone: ZoneId {
      if Int(zone) < zone_count {
        trip.has_entered(route, zone) == trip.has_entered(other, zone)
      }
    }
  }

  if zone_count > 0 {
    equal_labels_agree(trip, state, route, other_state, other, zone_count - 1)
  }
}
