// Sets of zones, kept as lists that are in order. A node may be in thousands of zones, so nothing
// here goes through one list for each item of another.

import ./networks { ZoneId, are_in_order }

pub fn is_subset(part: [ZoneId], whole: [ZoneId]) -> Bool {
  proved require are_in_order(part) and are_in_order(whole)
  claim result == every zone in part { whole.has(zone) }

  // Where zones nest, this alone dismisses each rival that doesn't outdo a visit.
  if part.size > whole.size {
    prove not every zone in part { whole.has(zone) } by {
      if every zone in part { whole.has(zone) } { pigeonhole(part, zone => zone, whole) }
    }

    return false
  }

  var at = 0
  for zone in part {
    while at < whole.size and whole[at] < zone { at += 1 }
    if whole.get(at) != zone { return false }
  }

  true
}

// Returns the zones that aren't among `others`, in the order that they were given.
pub fn difference(zones: [ZoneId], others: [ZoneId]) -> List<ZoneId> {
  proved require are_in_order(others)
  claim every zone: ZoneId {
    result.has(zone) == (zones.has(zone) and not others.has(zone))
  }

  claim if are_in_order(zones) { are_in_order(result) }

  zones.filter(zone => others.get(others.partition_point(other => other < zone)) != zone)
}
