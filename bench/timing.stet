// Times a round, and prints a line about it. The time is always in milliseconds, and ends the line,
// so that the scripts in test/ can compare it with a limit.

import turnwise { NodeId, Router }
import ./errands { Errand }

pub fn time_round(title: Str, router: Router, start: NodeId, stops: [NodeId], finish: NodeId) {
  began = Clock.monotonic()
  route = router.cheapest_round(start, stops, finish).route
  took = (1000.0 * (Clock.monotonic() - began).float_seconds()).to_fixed(1)
  Console.print("{title}: {route.edges.size} edges, costing {route.cost}, in {took} ms")
}

// Preparing the router isn't part of the time.
pub fn time_errand(title: Str, take errand: Errand) {
  time_round(title, Router.new(take errand.network), errand.start, errand.stops, errand.finish)
}
