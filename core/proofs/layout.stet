// What holds while a StateGraph is being built.

part of states

// Each state has a move for each exit of its node, which leads to a state at that edge's end. A
// state that's waiting to be copied already has its history, and a move may already lead to it.
spec fn StateGraph.is_laid_out(self, network: Network) -> Bool {
  network.nodes.size <= @states.size <= @histories.size
    and (every id, history in @histories { (history.size == 0) == (id < network.nodes.size) })
    and (every id, state in @states { Int(state.node) == node_after(network, @histories[id], id) })
    and (every id, state in @states { has_its_moves(network, @moves, id, state) })
    and (every at, move in @moves { belongs_to_source(@states, @histories, at, move) })
    and every move in @moves { follows_its_edge(network, @histories, move) }
}

// Where the history ends. A state that has none shares its number with its node.
spec fn node_after(network: Network, history: [EdgeId], id: Int) -> Int {
  if history.size > 0 and network.edges.get(Int(history[history.size - 1])) is some(edge) {
    Int(edge.to)
  } else {
    id
  }
}

spec fn has_its_moves(network: Network, moves: [Move], id: Int, state: State) -> Bool {
  network.nodes.get(Int(state.node)) is some(node)
    and state.end == state.first + node.exits.size
    and state.end <= moves.size
    and every at in state.first..state.end {
      moves[at].source == id and moves[at].edge == node.exits[at - state.first]
    }
}

spec fn belongs_to_source(states: [State], histories: [List<EdgeId>], at: Int, move: Move) -> Bool {
  0 <= move.source < min(states.size, histories.size)
    and states[move.source].first <= at < states[move.source].end
    and move.history == histories[move.source] + [move.edge]
}

spec fn follows_its_edge(network: Network, histories: [List<EdgeId>], move: Move) -> Bool {
  next = Int(move.to)
  network.edges.get(Int(move.edge)) is some(edge)
    and next < histories.size
    and node_after(network, histories[next], next) == Int(edge.to)
    and move.crosses_border == (network.nodes[edge.from].zones != network.nodes[edge.to].zones)
}

// The move is a fresh state's, and no rule has touched it.
spec fn Move.is_plain(self, network: Network) -> Bool {
  network.edges.get(Int(@edge)) is some(edge)
    and @source == Int(edge.from)
    and Int(@to) == Int(edge.to)
    and @history == [@edge]
    and @price == edge.cost
    and not @is_banned
    and @crosses_border == (network.nodes[edge.from].zones != network.nodes[edge.to].zones)
}

// The move does what the original does, but belongs to the next state to be added.
spec fn StateGraph.is_copy(self, move: Move, original: Move) -> Bool {
  identical(move, Move { ..original, source: move.source, history: move.history })
    and move.source == @states.size
    and @states.size < @histories.size
    and move.history == @histories[@states.size] + [move.edge]
}
