// Plans rounds of long legs, under a limit on the memory that the call may add to the router's.

import random { Rng }
import tasks
import turnwise { Network, NodeId, Route, Router }
import ../bench/errands { Errand, all_over_a_city, between_two_yards }
import ../bench/grid { Streets, add_city }

fn plan_within(megabytes: Int, errand: Errand) -> Route {
  router = Router.new(errand.network)
  tasks.isolated(limits: tasks.Limits { memory: megabytes << 20 }, () => {
    router.cheapest_round(errand.start, errand.stops, errand.finish).route
  })
}

test "100 stops at opposite corners by turns" {
  var network = Network.new(), rng = random.new(1)
  city = add_city(edit network, 100, :even, edit rng)
  (start, finish) = (city.junction(0, 0), city.junction(99, 99))
  stops = List.filled_by(100, at => if at % 2 == 0 { finish } else { start })
  route = plan_within(20, Errand { network, start, stops, finish })
  expect route.edges.size == 19_998 and route.cost == 599_940
}

test "300 stops from all over a city" {
  expect plan_within(20, all_over_a_city(100, 300)).edges.size > 15_000
}

test "100 stops at two yards that are very dear to enter" {
  expect plan_within(20, between_two_yards(100, 100)).cost == 101 * 20_090
}

// Adds a stop at the junction or beside it, of a kind that's drawn.
fn add_stop(edit network: Network, junction: NodeId, edit rng: Rng) -> NodeId {
  if rng.below(2) == 0 { return junction }
  yard = network.add_node()
  way_in = network.add_edge(junction, yard, 1)
  way_out = network.add_edge(yard, junction, 1)
  if rng.below(2) == 0 { network.add_zone([yard]) }
  if rng.below(2) == 0 { network.penalize([way_in], rng.below(20_000)) }
  if rng.below(2) == 0 { network.penalize([way_in, way_out], rng.below(20_000)) }

  // Nothing can reach this way in.
  if rng.below(2) == 0 { network.add_edge(network.add_node(), yard, 1) }
  yard
}

test "200 stops need only the memory of one search of the map, whatever their legs are like" {
  var network = Network.new(), rng = random.new(u64(each(0..6)))
  city = add_city(edit network, 60, Streets.all[rng.below(2)], edit rng)
  stops = List.filled_by(200, _ => {
    add_stop(edit network, city.junction(1 + rng.below(58), 1 + rng.below(58)), edit rng)
  })

  route = plan_within(10, Errand { network, start: stops[199], stops, finish: stops[0] })
  expect stops.all(stop => route.nodes.has(stop))
}
