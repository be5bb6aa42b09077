// Plans rounds that stop at every junction of the cheapest route, on drawn maps of cities, long
// roads, dear streets and long rules. It's Stet's limit on a test's time that catches a search of
// the whole map for each stop, so don't lift that with `set_time_limit`.

import random { Rng }
import turnwise { Network, NodeId, Router }
import ../../bench/grid { Grid, Streets, add_city, add_road, add_street, edges_through }

const side = 150

fn any_junction(city: Grid, edit rng: Rng) -> NodeId {
  city.junction(rng.below(side), rng.below(side))
}

// Bans or penalizes some long stretches of the city's avenues.
fn add_long_rules(edit network: Network, city: Grid, edit rng: Rng) {
  for row in 0..side {
    from = rng.below(side / 4)
    var avenue = List.filled_by(side - from, at => city.junction(row, from + at))
    if rng.below(2) == 0 { avenue.reverse() }
    edges = edges_through(network, avenue)
    if rng.below(2) == 0 { network.ban(edges) } else { network.penalize(edges, rng.below(200)) }
  }
}

// Returns a map, and two junctions that are far apart on it.
fn drawn_trip(seed: u64) -> (Router, NodeId, NodeId) {
  var network = Network.new(), rng = random.new(seed)
  streets = Streets.all[rng.below(2)]
  west = add_city(edit network, side, streets, edit rng)
  east = add_city(edit network, side, streets, edit rng)
  for _ in 0..1 + rng.below(3) {
    (from, to) = (any_junction(west, edit rng), any_junction(east, edit rng))
    _ = add_road(edit network, from, to, 100 + rng.below(400), streets, edit rng)
  }

  for _ in 0..rng.below(3) {
    (from, to) = (any_junction(west, edit rng), any_junction(east, edit rng))
    add_street(edit network, from, to, 100_000)
  }

  for city in [west, east] {
    if rng.below(2) == 0 { add_long_rules(edit network, city, edit rng) }
  }

  (Router.new(network), any_junction(west, edit rng), any_junction(east, edit rng))
}

test "stops that lie along the cheapest route add nothing to its cost, and little to its time" {
  for seed in 0..u64(12) {
    (router, start, finish) = drawn_trip(seed)
    route = router.cheapest(start, finish) else panic("a road joins the cities")
    round = router.cheapest_round(start, route.nodes, finish)
    expect round.route.cost == route.cost and round.route.edges.size == route.edges.size
  }
}
