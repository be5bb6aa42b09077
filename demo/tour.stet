// Finds a route, plans a round and reroutes a trip. README.md shows this in three pieces.

import turnwise { Network, Router }

fn main() {
  var network = Network.new()
  (home, junction) = (network.add_node(), network.add_node())
  (roundabout, shop) = (network.add_node(), network.add_node())
  approach = network.add_edge(home, junction, 10)
  side_street = network.add_edge(junction, shop, 10)
  onward = network.add_edge(junction, roundabout, 5)
  back = network.add_edge(roundabout, junction, 5)

  network.ban([approach, side_street])  // No left turn.
  network.penalize([onward, back], 3)   // Turning around takes time.

  router = Router.new(network)
  route = router.cheapest(home, shop) else {
    Console.print("no legal route")
    return
  }

  Console.print("edges {route.edges.map(edge => Int(edge))} cost {route.cost}")
  for penalty in route.penalties {
    Console.print("including {penalty.cost} for rule {Int(penalty.rule)} at step {penalty.step}")
  }

  stops = [roundabout, junction]
  round = router.cheapest_round(home, stops, shop) catch turnwise.NoRound(failure) {
    Console.print("leg {failure.leg} can't be driven")
    return
  }

  Console.print("positions {round.positions} legs {round.leg_costs} cost {round.route.cost}")

  whole = router.reroute(home, [approach, onward], shop) else {
    Console.print("no legal way on")
    return
  }

  Console.print("edges {whole.edges.map(edge => Int(edge))} cost {whole.cost}")
}
