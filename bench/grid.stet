// Square cities and the roads between them, on which the package is timed and tested.

import random { Rng }
import turnwise { EdgeId, Network, NodeId }

// Its junctions are numbered row by row, from `first`.
pub data Grid { side: Int, first: Int = 0 }

// Even streets all cost 30. Uneven ones cost 10 to 60, and have a fifth of the left turns banned.
pub type Streets = even | uneven

pub fn Streets.cost(self, edit rng: Rng) -> Int {
  match self {
    :even => 30
    :uneven => 10 + rng.below(51)
  }
}

pub fn Grid.junction(self, row: Int, column: Int) -> NodeId {
  NodeId(@first + row * @side + column)
}

// Adds a grid of two-way streets, with every U-turn banned. It asks for each street's cost in turn.
pub fn add_grid(edit network: Network, side: Int, next_cost: fn() -> Int) -> Grid {
  grid = Grid { side, first: network.nodes.size }
  for _ in 0..side * side { _ = network.add_node() }
  for line in 0..side {
    for at in 1..side {
      (west, east) = (grid.junction(line, at - 1), grid.junction(line, at))
      (north, south) = (grid.junction(at - 1, line), grid.junction(at, line))
      add_street(edit network, west, east, next_cost())
      add_street(edit network, north, south, next_cost())
    }
  }

  grid
}

// Adds a grid with this kind of streets.
pub fn add_city(edit network: Network, side: Int, streets: Streets, edit rng: Rng) -> Grid {
  first_edge = network.edges.size
  grid = add_grid(edit network, side, () => streets.cost(edit rng))
  if streets is :even { return grid }
  for number in first_edge..network.edges.size {
    first = EdgeId(number)
    exits = network.nodes[network.edges[first].to].exits
    left = exits.first_where(second => grid.is_left_turn(network, first, second))
    if left is some(second) and rng.below(5) == 0 { network.ban([first, second]) }
  }

  grid
}

// Joins two junctions by a road that has `size` of its own, which are returned in order.
pub fn add_road(
  edit network: Network,
  from: NodeId,
  to: NodeId,
  size: Int,
  streets: Streets,
  edit rng: Rng,
) -> List<NodeId> {
  road = List.filled_by(size, _ => network.add_node())
  nodes = [from] + road + [to]
  for at in 1..nodes.size {
    add_street(edit network, nodes[at - 1], nodes[at], streets.cost(edit rng))
  }

  road
}

// Returns the edges that lead through these junctions.
pub fn edges_through(network: Network, nodes: [NodeId]) -> List<EdgeId> {
  List.filled_by(nodes.size - 1, at => {
    network.nodes[nodes[at]].exits.first_where(exit => network.edges[exit].to == nodes[at + 1])
      else panic("each junction is joined to the next")
  })
}

// Adds an edge in each direction, with no U-turn at either end.
pub fn add_street(edit network: Network, a: NodeId, b: NodeId, cost: Int) {
  (out, back) = (network.add_edge(a, b, cost), network.add_edge(b, a, cost))
  network.ban([out, back])
  network.ban([back, out])
}

fn Grid.is_left_turn(self, network: Network, first: EdgeId, second: EdgeId) -> Bool {
  (south, east) = @heading(network, first)
  @heading(network, second) == (-east, south)
}

fn Grid.heading(self, network: Network, edge: EdgeId) -> (Int, Int) {
  (from, to) = (Int(edge.from) - @first, Int(edge.to) - @first)
  (to / @side - from / @side, to % @side - from % @side)
}

// Returns junctions that are each within `blocks` of the last, in both directions.
pub fn Grid.wander(self, count: Int, blocks: Int, edit rng: Rng) -> List<NodeId> {
  var nodes = List<NodeId>(), row = @side / 2, column = @side / 2
  for _ in 0..count {
    nodes.push(@junction(row, column))
    row = (row + rng.below(2 * blocks + 1) - blocks).clamp(0, @side - 1)
    column = (column + rng.below(2 * blocks + 1) - blocks).clamp(0, @side - 1)
  }

  nodes
}
