// Why a leg's search ends. A visit's label is a number for its state and the zones that it has
// entered. There are only so many labels, and no two settled visits have the same one.

import ../networks { ZoneId }

// The state's number, followed by a binary digit for each of the first `zone_count` zones.
pub spec fn label(state: Int, zones: [ZoneId], zone_count: Int) -> Int {
  if zone_count <= 0 { return state }
  is_entered = any zone in zones { Int(zone) == zone_count - 1 }

  2 * label(state, zones, zone_count - 1) + if is_entered { 1 } else { 0 }
}

pub spec fn label_count(state_count: Int, zone_count: Int) -> Int {
  if zone_count <= 0 { state_count } else { 2 * label_count(state_count, zone_count - 1) }
}

pub proof fn label_is_in_range(state: Int, zones: [ZoneId], state_count: Int, zone_count: Int) {
  require 0 <= state < state_count, 0 <= zone_count
  decreases zone_count

  claim 0 <= label(state, zones, zone_count) < label_count(state_count, zone_count)

  if zone_count > 0 { label_is_in_range(state, zones, state_count, zone_count - 1) }
}

pub proof fn equal_labels_agree(
  state: Int,
  zones: [ZoneId],
  other_state: Int,
  others: [ZoneId],
  zone_count: Int,
) {
  require 0 <= zone_count
  decreases zone_count

  claim if label(state, zones, zone_count) == label(other_state, others, zone_count) {
    state == other_state and every zone in zones {
      if Int(zone) < zone_count { others.has(zone) }
    }
  }

  if zone_count > 0 {
    equal_labels_agree(state, zones, other_state, others, zone_count - 1)
  }
}
