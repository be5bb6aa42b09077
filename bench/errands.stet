// Rounds that are hard on a search, each with its map.

import random
import turnwise { Effect, Network, NodeId, Round, Router }
import ./grid { Streets, add_city, add_road, add_street, edges_through }

const city_side = 500

// How many junctions the road between two cities has.
pub const road_size = 500

pub data Errand { network: Network, start: NodeId, stops: List<NodeId>, finish: NodeId }

pub fn Errand.plan(self) -> Round { Router.new(@network).cheapest_round(@start, @stops, @finish) }

// The stops are on the one road between two cities, so to turn back means driving to a city.
pub fn between_two_cities(streets: Streets, stop_count: Int = 100) -> Errand {
  var network = Network.new(), rng = random.new(1)
  east = add_city(edit network, city_side, streets, edit rng)
  start = add_city(edit network, city_side, streets, edit rng).junction(0, 0)
  road = add_road(edit network, start, east.junction(250, 0), road_size, streets, edit rng)
  Errand { network, start, stops: road[..stop_count], finish: east.junction(250, 499) }
}

// The same road has a toll, on driving all of it. A way into a stop that hadn't come from the west
// city would save that, and it takes a long search to rule one out.
pub fn on_a_toll_road(toll: Int, stop_count: Int) -> Errand {
  var errand = between_two_cities(:even, road_size)
  errand.network.penalize(edges_through(errand.network, [errand.start] + errand.stops), toll)
  errand.stops.truncate(stop_count)
  errand
}

// The stops are along an avenue that has one rule, on driving all of it eastward.
pub fn along_an_avenue(streets: Streets, effect: Effect, first_column: Int) -> Errand {
  var network = Network.new(), rng = random.new(1)
  city = add_city(edit network, city_side, streets, edit rng)
  avenue = List.filled_by(city_side, column => city.junction(250, column))
  edges = edges_through(network, avenue)
  match effect {
    :ban => network.ban(edges)
    :penalty(cost) => network.penalize(edges, cost)
  }

  stops = List.filled_by(100, at => avenue[99 + 4 * at])
  Errand { network, start: avenue[first_column], stops, finish: avenue[499] }
}

pub fn Errand.reversed(take self) -> Errand {
  Errand { start: @finish, stops: @stops.reversed(), finish: @start, network: take @network }
}

// The stops are on a road from a depot to a city, which a very dear street also joins.
pub fn with_a_long_way_round(streets: Streets) -> Errand {
  var network = Network.new(), rng = random.new(1)
  city = add_city(edit network, city_side, streets, edit rng)
  start = network.add_node()
  road = add_road(edit network, start, city.junction(250, 0), 400, streets, edit rng)
  add_street(edit network, start, city.junction(0, 499), 100_000)
  Errand { network, start, stops: road[..100], finish: city.junction(250, 250) }
}

// Every stop is drawn from the whole of a city.
pub fn all_over_a_city(side: Int, stop_count: Int) -> Errand {
  var network = Network.new(), rng = random.new(1)
  city = add_city(edit network, side, :even, edit rng)
  stops = List.filled_by(stop_count, _ => city.junction(rng.below(side), rng.below(side)))
  Errand { network, start: city.junction(0, 0), stops, finish: city.junction(side - 1, side - 1) }
}

// The stops are two yards by turns. They're a block apart, but it's very dear to enter either.
pub fn between_two_yards(side: Int, stop_count: Int) -> Errand {
  var network = Network.new(), rng = random.new(1), yards = List<NodeId>()
  city = add_city(edit network, side, :even, edit rng)
  for column in side / 2..side / 2 + 2 {
    (gate, yard) = (city.junction(side / 2, column), network.add_node())
    network.penalize([network.add_edge(gate, yard, 30)], 20_000)
    network.add_edge(yard, gate, 30)
    yards.push(yard)
  }

  stops = List.filled_by(stop_count, at => yards[(at + 1) % 2])
  Errand { network, start: yards[0], stops, finish: yards[(stop_count + 1) % 2] }
}
