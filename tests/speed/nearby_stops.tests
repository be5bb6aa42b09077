// Plans rounds of many stops on a map that's far larger than any leg. It's Stet's limit on a test's
// time that catches a search of the whole map for each, so don't lift that with `set_time_limit`.

import random
import turnwise { Network, NoRound, NodeId, Round, Router }
import ../../bench/grid { Grid, add_city, add_street }

const city_grid = Grid { side: 200 }

fn city() -> Network {
  var network = Network.new(), rng = random.new(1)
  _ = add_city(edit network, city_grid.side, :uneven, edit rng)
  network
}

fn nearby_junctions() -> List<NodeId> {
  var rng = random.new(2)
  city_grid.wander(500, 4, edit rng)
}

// The round starts at its first stop, and finishes at its last.
fn plan(network: Network, stops: [NodeId]) -> Round {
  Router.new(network).cheapest_round(stops[0], stops, stops[stops.size - 1])
}

fn expect_served(network: Network, stops: [NodeId]) {
  round = plan(network, stops)
  expect round.positions.map(position => round.route.nodes[position]) == stops
}

test "nearby stops are quick" { expect_served(city(), nearby_junctions()) }

test "stops are quick though each has a way in that nothing can reach" {
  var network = city()
  stops = nearby_junctions()
  for stop in stops {
    (yard, lane) = (network.add_node(), network.add_node())
    add_street(edit network, yard, lane, 1)
    add_street(edit network, lane, stop, 1)
  }

  expect_served(network, stops)
}

test "stops are quick though each is a zone in which turning around is very dear" {
  var network = city(), stops = List<NodeId>()
  for junction in nearby_junctions() {
    yard = network.add_node()
    turn = [network.add_edge(junction, yard, 1), network.add_edge(yard, junction, 1)]
    network.penalize(turn, 1_000_000)
    network.add_zone([yard])
    stops.push(yard)
  }

  expect_served(network, stops)
}

test "a finish that can't be reached costs only one search of the map" {
  var network = city()
  island = network.add_node()
  expect plan(network, nearby_junctions() + [island]) fails NoRound { leg: 500 }
}

test "one stop may be repeated 20,000 times" {
  repeats = List.filled(20_000, city_grid.junction(50, 50))
  expect_served(city(), [city_grid.junction(45, 45)] + repeats + [city_grid.junction(90, 90)])
}
