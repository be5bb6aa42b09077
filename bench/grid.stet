// A square city, on which rounds are timed and tested.

import random { Rng }
import turnwise { EdgeId, Network, NodeId }

pub data Grid { side: Int }

pub fn Grid.junction(self, row: Int, column: Int) -> NodeId { NodeId(row * @side + column) }

// Two-way streets that cost 10 to 60, with every U-turn and a fifth of the left turns banned.
pub fn Grid.city(self, edit rng: Rng) -> Network {
  var network = Network.new()
  for _ in 0..@side * @side { _ = network.add_node() }
  for line in 0..@side {
    for at in 1..@side {
      add_street(edit network, @junction(line, at - 1), @junction(line, at), 10 + rng.below(51))
      add_street(edit network, @junction(at - 1, line), @junction(at, line), 10 + rng.below(51))
    }
  }

  for number, edge in copy network.edges {
    first = EdgeId(number)
    left = network.nodes[edge.to].exits.first_where(second => @is_left_turn(network, first, second))
    if left is some(second) and rng.below(5) == 0 { network.ban([first, second]) }
  }

  network
}

// Adds an edge in each direction, with no U-turn at either end.
pub fn add_street(edit network: Network, a: NodeId, b: NodeId, cost: Int) {
  (out, back) = (network.add_edge(a, b, cost), network.add_edge(b, a, cost))
  network.ban([out, back])
  network.ban([back, out])
}

fn Grid.is_left_turn(self, network: Network, first: EdgeId, second: EdgeId) -> Bool {
  (south, east) = @heading(network, first)
  @heading(network, second) == (-east, south)
}

fn Grid.heading(self, network: Network, edge: EdgeId) -> (Int, Int) {
  (from, to) = (Int(edge.from), Int(edge.to))
  (to / @side - from / @side, to % @side - from % @side)
}

// Returns junctions that are each within `blocks` of the last, in both directions.
pub fn Grid.wander(self, count: Int, blocks: Int, edit rng: Rng) -> List<NodeId> {
  var nodes = List<NodeId>(), row = @side / 2, column = @side / 2
  for _ in 0..count {
    nodes.push(@junction(row, column))
    row = (row + rng.below(2 * blocks + 1) - blocks).clamp(0, @side - 1)
    column = (column + rng.below(2 * blocks + 1) - blocks).clamp(0, @side - 1)
  }

  nodes
}
