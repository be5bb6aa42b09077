// Times the package on a square grid of streets. Its argument is the number of junctions on a side.

import random { Rng }
import turnwise { EdgeId, Network, NodeId, Router }
import ./grid { Grid, add_grid }

const zone_side = 8
const zone_spacing = 25

// Adds a grid whose streets cost 10 to 99, a rule of two to five edges for every other junction,
// and zones that cover a tenth of it.
fn add_city_with_zones(edit network: Network, side: Int, edit rng: Rng) -> Grid {
  grid = add_grid(edit network, side, () => 10 + rng.below(90))
  for _ in 0..side * side / 2 {
    edges = random_walk(network, 2 + rng.below(4), edit rng)
    if rng.below(2) == 0 { network.ban(edges) } else { network.penalize(edges, rng.below(60)) }
  }

  for top in 0..side - zone_side by zone_spacing {
    for left in 0..side - zone_side by zone_spacing {
      network.add_zone(
        List.filled_by(
          zone_side * zone_side,
          at => grid.junction(top + at / zone_side, left + at % zone_side),
        )
      )
    }
  }

  grid
}

fn random_walk(network: Network, size: Int, edit rng: Rng) -> List<EdgeId> {
  var edges = List<EdgeId>(), node = NodeId(rng.below(network.nodes.size))
  for _ in 0..size {
    edge = node.exits[rng.below(node.exits.size)]
    edges.push(edge)
    node = edge.to
  }

  edges
}

// Times trips between junctions that are `blocks` apart in each direction.
fn time_trips(router: Router, grid: Grid, blocks: Int, count: Int, edit rng: Rng) {
  began = Clock.monotonic()
  var found = 0
  for _ in 0..count {
    (row, column) = (rng.below(grid.side - blocks), rng.below(grid.side - blocks))
    route =
      router.cheapest(grid.junction(row, column), grid.junction(row + blocks, column + blocks))
    if route is not none { found += 1 }
  }

  average = (Clock.monotonic() - began) / count
  Console.print("{blocks} blocks diagonally: {found} of {count} found, {average} each")
}

fn main() -> u8 {
  side = Env.args().first()?.to_int() else 0
  if side < 20 {
    Log.line("give the number of junctions on a side, which is at least 20")
    return 2
  }

  var network = Network.new(), rng = random.new(1)
  began = Clock.monotonic()
  grid = add_city_with_zones(edit network, side, edit rng)
  described = Clock.monotonic()
  Console.print(
    "{network.nodes.size} nodes, {network.edges.size} edges, {network.rules.size} rules"
  )
  router = Router.new(network)
  Console.print("added in {described - began}, and prepared in {Clock.monotonic() - described}")

  time_trips(router, grid, 10, 1000, edit rng)
  time_trips(router, grid, side - 5, 3, edit rng)
  0
}
