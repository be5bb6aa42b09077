import ./helpers { edge_ids, network_of }
import ./routes { Violation, assess }

// With one node, any edges make a route, and with only two edges, sequences often overlap.
fn two_loops() -> Network { network_of(1, [(0, 0, 1), (0, 0, 2)]) }

// Returns none if a move is banned.
fn price_of(network: Network, edges: [Int]) -> Int? {
  graph = StateGraph.new(network)
  var state = fresh_state(NodeId(0)), total = 0
  for edge in edges {
    move = graph.moves_from(state)[edge]
    if move.is_banned { return none }
    total += Int(move.price)
    state = move.to
  }

  total
}

test "a ban is noticed when it begins inside a sequence that came to nothing" {
  var network = two_loops()
  network.ban(edge_ids([0, 0, 1, 1]))
  network.ban(edge_ids([0, 1, 0]))
  expect price_of(network, [0, 0, 1]) == 4
  expect price_of(network, [0, 0, 1, 0]) is none
  expect price_of(network, [0, 0, 0, 1, 1]) is none
}

test "only the distinct, unfinished beginnings of rules add states" {
  var network = two_loops()
  network.penalize(edge_ids([1]), 5)
  expect StateGraph.new(network).states.size == 1
  network.ban(edge_ids([0, 1, 0]))
  network.penalize(edge_ids([0, 1, 1]), 5)
  expect StateGraph.new(network).states.size == 3
}

test "a state has a move for each exit of its node, and for no other edge" {
  network = network_of(3, [(1, 0, 1), (0, 1, 1), (1, 2, 1), (0, 2, 1), (0, 0, 1), (1, 1, 1)])
  graph = StateGraph.new(network)
  (node, edge) = (NodeId(each(0..3)), EdgeId(each(0..8)))
  move = graph.find_move(proof_only(network), fresh_state(node), edge)
  expect move?.edge == if network.nodes[node].exits.has(edge) { edge } else { none }
}

// The binary digits after the leading 1, so that 2..2^(n + 1) covers all sequences of 1 to n edges.
fn sequence_numbered(number: Int) -> List<Int> {
  number.to_radix(2, 1).bytes[1..].map(digit => Int(digit - '0'))
}

type SequenceNumber = Int where 2 <= it < 64

test "every short route has the price that assessing it gives" (
  rules: List<(SequenceNumber, u8?)>,
) {
  var network = two_loops()
  for (number, penalty) in rules {
    sequence = edge_ids(sequence_numbered(number))
    if penalty is some(cost) { network.penalize(sequence, cost) } else { network.ban(sequence) }
  }

  for number in 2..256 {
    edges = sequence_numbered(number)
    expected: Int? = (assess(network, NodeId(0), edge_ids(edges)).cost) catch Violation(_) { none }
    expect price_of(network, edges) == expected
  }
}
