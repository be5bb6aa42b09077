// Turns a network's rules into a larger graph that needs none.
//
// A state is a node together with the history that still matters there: the longest run of latest
// edges that begins some rule's sequence without finishing it. This is an Aho-Corasick automaton
// laid over the network, so a node that no rule leads through has just one state.

part proofs/states

import ./networks { EdgeId, Effect, Network, NodeId, RuleId }

pub type StateId = index of StateGraph.states

// A state has one move for each exit of its node, in the same order. They are `moves[first..end]`.
pub type State { pub readonly node: NodeId, first: Size, end: Size }

// What happens when an edge is taken from one state.
pub data Move {
  edge: EdgeId,
  target: StateId,
  price: Price,  // The edge's cost, and the penalties for all the sequences that it completes.
  is_banned: Bool = false,
  crosses_border: Bool,              // Whether the edge enters or leaves any zone.
  source: ProofOnly<Int>,            // The number of the state that it's taken from.
  history: ProofOnly<List<EdgeId>>,  // That state's history, and then the edge.
}

// A sum of costs. It's exact as far as twice the largest Cost, and stays at its limit from there.
// So a route whose cost overflows loses to any other, and is reported if it's the only one.
pub type Price = u64

pub fn add_prices(a: Price, b: Price) -> Price {
  claim result == a + b or Int.max_value() < result < a + b

  a.saturating_add(b)
}

pub type StateGraph {
  pub readonly states: List<State> = [],
  moves: List<Move> = [],
  histories: ProofOnly<List<List<EdgeId>>>,  // One for each state.
}

// A rule, and the state that its first few edges lead to.
type Progress { rule: RuleId, state: StateId }

// The state of being at a node with no history that matters.
pub fn fresh_state(node: NodeId) -> StateId { StateId(Int(node)) }

pub fn StateGraph.new(network: Network) -> StateGraph {
  claim result.agrees_with(network)

  var graph = StateGraph { histories: proof_only(network.nodes.map(_ => List<EdgeId>())) }
  var exit_numbers = SideTable<EdgeId, Size>.filled(network.edges, 0)
  for id: NodeId, node in network.nodes {
    invariant graph.states.size == Int(id)
    invariant every done, state in graph.states {
      Int(state.node) == done and has_its_moves(network, graph.moves, done, state)
    }

    invariant every at, move in graph.moves {
      belongs_to_source(graph.states, graph.histories, at, move)
    }

    invariant every move in graph.moves { follows_its_edge(network, graph.histories, move) }

    first = graph.moves.size
    spec earlier = graph.moves
    for number, edge in node.exits {
      invariant graph.moves.size == first + number and earlier.is_prefix_of(graph.moves)
      invariant every at in first..graph.moves.size {
        graph.moves[at].edge == node.exits[at - first] and graph.moves[at].is_plain(network)
      }

      exit_numbers[edge] = number
      graph.moves.push(Move.along(network, edge))
    }

    graph.states.push(State { node: id, first, end: graph.moves.size })
  }

  var unfinished = List<Progress>()
  for id: RuleId, rule in network.rules {
    unfinished.push(Progress { rule: id, state: fresh_state(rule.edges[0].from) })
  }

  var depth: Size = 0
  while not unfinished.is_empty() {
    invariant graph.agrees_with(network)

    unfinished = graph.advance_rules(network, exit_numbers, unfinished, depth)
    depth += 1
  }

  graph
}

pub fn StateGraph.moves_from(self, state: StateId) -> [Move] { @moves[state.first..state.end] }

// Starts loading a state's moves into the cache, since a large search mostly waits for memory.
pub fn StateGraph.prefetch_moves(self, state: StateId) {
  @moves.prefetch(state.first)
  @moves.prefetch(state.end - 1)
}

// Follows each rule along its edge at `depth`, and returns those that have further to go.
fn StateGraph.advance_rules(
  edit self,
  network: Network,
  exit_numbers: SideTable<EdgeId, Size>,
  rules: [Progress],
  depth: Size,
) -> List<Progress> {
  proved require @agrees_with(network)
  claim @agrees_with(network)

  var unfinished = List<Progress>(), to_copy = List<StateId>()
  first_copy = @states.size
  for Progress { rule, state } in rules {
    invariant @is_laid_out(network) and @histories.size == first_copy + to_copy.size
    invariant every at, original in to_copy { @can_copy(network, original, first_copy + at) }

    edit move = @moves[state.first + exit_numbers[rule.edges[depth]]]
    if depth == rule.edges.size - 1 {
      move.apply(rule.effect)
      continue
    }

    // The rule has to remember this move, so the move gets its own copy of its target. Rules that
    // begin alike share that copy.
    if Int(move.target) < first_copy {
      to_copy.push(move.target)
      @histories = proof_only(@histories + [move.history])
      move.target = StateId(first_copy + to_copy.size - 1)
    }

    unfinished.push(Progress { rule, state: move.target })
  }

  // A copy inherits the rules of a shorter history, which is how overlapping rules are noticed. It
  // has to be made after the loop above, which may still change the original's moves.
  for done, original in to_copy {
    invariant @is_laid_out(network) and @states.size == first_copy + done
    invariant every at in done..to_copy.size { @can_copy(network, to_copy[at], first_copy + at) }

    @add_copy_of(proof_only(network), original)
  }

  unfinished
}

fn StateGraph.add_copy_of(edit self, network: ProofOnly<Network>, original: StateId) {
  proved require @is_laid_out(network) and @can_copy(network, original, @states.size)
  claim @is_laid_out(network)
  claim @states.size == old @states.size + 1 and (old @states).is_prefix_of(@states)

  first = @moves.size
  for at in original.first..original.end {
    invariant @moves.size == first + at - @states[original].first
      and (old @moves).is_prefix_of(@moves)
    invariant every i in first..@moves.size {
      @is_copy(@moves[i], (old @moves)[@states[original].first + i - first])
    }

    @moves.push(Move {
      ..@moves[at],
      source: proof_only(@states.size),
      history: proof_only(@histories[@states.size] + [@moves[at].edge]),
    })
  }

  @states.push(State { node: original.node, first, end: @moves.size })
}

// The move for an edge, before any rule applies to it.
fn Move.along(network: Network, edge: EdgeId) -> Move {
  claim result.edge == edge and result.is_plain(network)

  Move {
    edge,
    target: fresh_state(edge.to),
    price: Price(edge.cost),
    crosses_border: edge.from.zones != edge.to.zones,
    source: proof_only(Int(network.edges[edge].from)),
    history: proof_only([edge]),
  }
}

fn Move.apply(edit self, effect: Effect) {
  match effect {
    :ban => @is_banned = true
    :penalty(cost) => @price = add_prices(@price, Price(cost))
  }
}

pub spec fn StateGraph.agrees_with(self, network: Network) -> Bool {
  @is_laid_out(network) and @histories.size == @states.size
}
