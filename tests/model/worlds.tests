// Draws small worlds that are crowded with rules and zones, and gives them to the package.

import random { Rng }
import turnwise { EdgeId, Network, NodeId, Router }
import ./model { Link, Sequence, World }

// What a stream of random numbers is drawn for.
pub type Purpose =
  | world
  | additions  // Rules or costs for a world that has been drawn already.
  | assessed_routes
  | assessed_rounds
  | waiting_stops
  | rounds
  | reroutes
  | guessing_rounds
  | ways_on

// One seed gives a world and all that's tried on it. Varying the seed keeps those later draws from
// repeating the ones that made the world. Any distinct values would do, but changing one changes
// the fixed cases that a test tries.
pub fn rng_for(purpose: Purpose, seed: u64) -> Rng {
  random.new(match purpose {
    // These walks do reuse the world's numbers, but their test checks that they're varied.
    :world | :assessed_routes => seed

    // The last two are tried only on worlds that have no additions.
    :additions | :assessed_rounds | :waiting_stops => ~seed
    :rounds => seed +% 1
    :reroutes => seed +% 2
    :guessing_rounds => seed +% 3
    :ways_on => seed +% 4
  })
}

pub fn crowded(seed: u64) -> World {
  var rng = rng_for(:world, seed)
  size = 2 + rng.below(7)
  var world = World { node_count: size }
  for _ in 0..size + rng.below(size + 4) {
    // Short links make for long routes.
    from = rng.below(size)
    to = (from + rng.below(4) - 1).floor_mod(size)
    world.links.push(Link { from, to, cost: rng.below(6) })
  }

  world.add_short_rules(edit rng)
  for _ in 0..rng.below(4) {
    world.zones.push(List.filled_by(rng.below(2 * size), _ => rng.below(size)))
  }

  world
}

// Each zone has all but a few nodes, so a route has to choose where to make its one trip outside.
pub fn with_wide_zones(seed: u64) -> World {
  var rng = rng_for(:world, seed)
  size = 12
  var world = World { node_count: size }
  for from in 0..size {
    for to in from + 1..min(from + 3, size) {
      world.links.push(Link { from, to, cost: rng.below(6) })
    }
  }

  for _ in 0..4 {
    world.zones.push(List.filled_by(size, node => node).filter(_ => rng.below(4) > 0))
  }

  world
}

pub fn with_wide_zones_and_rules(seed: u64) -> World {
  var world = with_wide_zones(seed), rng = rng_for(:additions, seed)
  world.add_short_rules(edit rng)
  world
}

// A ring with a few extra links. It has so few forks that routes often meet a long rule.
pub fn with_long_rules(seed: u64) -> World {
  var rng = rng_for(:world, seed)
  size = 6 + rng.below(8)
  var world = World { node_count: size }
  for from in 0..size {
    world.links.push(Link { from, to: (from + 1) % size, cost: rng.below(4) })
  }

  for _ in 0..3 {
    from = rng.below(size)
    world.links.push(Link {
      from,
      to: (from + 1 + rng.below(size - 2)) % size,
      cost: rng.below(12),
    })
  }

  for _ in 0..rng.below(40) { world.add_rule(edit rng, 3 + rng.below(10)) }
  world.zones.push(List.filled_by(rng.below(3), _ => rng.below(size)))
  world
}

// Sums of these costs fall on both sides of the largest Int, and of the largest u64.
pub fn with_huge_costs(seed: u64) -> World {
  var world = crowded(seed), rng = rng_for(:additions, seed)
  most = Int.max_value()
  costs = [0, 1, 2, most / 3, most / 2, most / 2 + 1, most - 1, most]
  for edit link in world.links { link.cost = costs[rng.below(costs.size)] }
  for edit rule in world.rules {
    if rule.penalty is not none { rule.penalty = costs[rng.below(costs.size)] }
  }

  world
}

// A tree of two-way streets. To get around a ban, a route has to turn back, often outside its zone.
pub fn with_dead_ends(seed: u64) -> World {
  var rng = rng_for(:world, seed), world = World { node_count: 7 }
  for node in 1..world.node_count {
    junction = rng.below(min(node, 2))
    world.links.push(Link { from: junction, to: node, cost: rng.below(9) })
    world.links.push(Link { from: node, to: junction, cost: rng.below(9) })
  }

  for first, link in world.links {
    for second in world.exits(link.to) {
      if world.links[second].to != link.from and rng.below(2) == 0 {
        world.rules.push(Sequence { links: [first, second], penalty: none })
      }
    }
  }

  world.zones.push(List.filled_by(7, _ => rng.below(world.node_count)))
  world
}

pub fn five_worlds(seed: u64) -> List<World> {
  [
    crowded(seed),
    with_wide_zones_and_rules(seed),
    with_long_rules(seed),
    with_huge_costs(seed),
    with_dead_ends(seed),
  ]
}

fn World.add_short_rules(edit self, edit rng: Rng) {
  for _ in 0..rng.below(20) { @add_rule(edit rng, 1 + max(rng.below(4), rng.below(3))) }
}

fn World.add_rule(edit self, edit rng: Rng, max_size: Int) {
  links = random_walk(self, edit rng, max_size)
  @rules.push(Sequence { links, penalty: if rng.below(3) == 0 { none } else { rng.below(20) } })
}

pub fn random_walk(world: World, edit rng: Rng, max_size: Int) -> List<Int> {
  var walk: List<Int> = [rng.below(world.links.size)]
  while walk.size < max_size {
    exits = world.exits(world.links[walk[walk.size - 1]].to)
    if exits.is_empty() { break }
    walk.push(exits[rng.below(exits.size)])
  }

  walk
}

pub fn router_for(world: World) -> Router {
  var network = Network.new()
  for _ in 0..world.node_count { _ = network.add_node() }
  for link in world.links {
    network.add_edge(NodeId(link.from), NodeId(link.to), link.cost)
  }

  for zone in world.zones { network.add_zone(zone.map(node => NodeId(node))) }
  for rule in world.rules {
    edges = rule.links.map(link => EdgeId(link))
    if rule.penalty is some(cost) { network.penalize(edges, cost) } else { network.ban(edges) }
  }

  Router.new(network)
}
