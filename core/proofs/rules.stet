// Shows that the moves agree with as much of each rule as has been followed so far.

part of states

spec fn StateGraph.obeys_rules(self, network: Network) -> Bool {
  @followed.size == network.rules.size
    and (every id, rule in network.rules { 0 <= @followed[id] <= rule.edges.size })
    and (every move in @moves { has_right_price(network, @followed, move) })
    and every move in @moves {
      Int(move.to) < @histories.size
        and remembers(network, @followed, move.history, @histories[Int(move.to)])
    }
}

// The move's price and ban are right for the rules that have been followed to their ends.
spec fn has_right_price(network: Network, followed: [Int], move: Move) -> Bool {
  opaque

  followed.size == network.rules.size
    and network.edges.get(Int(move.edge)) is some(edge)
    and move.price == capped(edge.cost + charges_so_far(network, followed, move.history))
    and move.is_banned == any id, rule in network.rules {
      followed[id] == rule.edges.size and rule.effect is :ban and occurs_at_end(rule, move.history)
    }
}

spec fn charges_so_far(network: Network, followed: [Int], history: [EdgeId]) -> Int {
  range_list(0, network.rules.size).sum(id => charge_so_far(network, followed, history, id))
}

spec fn charge_so_far(network: Network, followed: [Int], history: [EdgeId], id: Int) -> Int {
  rule = network.rules.get(id) else return 0
  if followed.get(id) == rule.edges.size { charge_at_end(rule, history) } else { 0 }
}

// `kept` has all of the history that matters to the parts of rules that have been followed.
spec fn remembers(network: Network, followed: [Int], history: [EdgeId], kept: [EdgeId]) -> Bool {
  opaque

  followed.size == network.rules.size and every id, rule in network.rules {
    agree_on(rule, min(followed[id], rule.edges.size - 1), history, kept)
  }
}

// No rule can tell these apart by its first `depth` edges.
spec fn are_alike_to(network: Network, depth: Int, a: [EdgeId], b: [EdgeId]) -> Bool {
  opaque

  every rule in network.rules { agree_on(rule, min(depth, rule.edges.size - 1), a, b) }
}

// Every rule has been followed for `depth` edges, and `unfinished` lists those that have more.
spec fn StateGraph.has_reached(self, network: Network, depth: Int, unfinished: [Progress]) -> Bool {
  @is_laid_out(network)
    and @obeys_rules(network)
    and @histories.size == @states.size
    and (every history in @histories { history.size <= depth })
    and (every id, rule in network.rules { @followed[id] == min(depth, rule.edges.size) })
    and lists_rules_at(network, @followed, depth, unfinished)
    and every progress in unfinished { progress.is_at(network, @histories, depth) }
}

// The list has each rule that has been followed for just `depth` edges and has more, in order.
spec fn lists_rules_at(network: Network, followed: [Int], depth: Int, list: [Progress]) -> Bool {
  followed.size == network.rules.size
    and (every j, later in list {
      every i in 0..j { list[i].rule < later.rule }
    })
    and every id, rule in network.rules {
      if followed[id] == depth < rule.edges.size {
        any listed in list { Int(listed.rule) == id }
      }
    }
}

// The rule's first `depth` edges lead to this state, and to no other.
spec fn Progress.is_at(self, network: Network, histories: [List<EdgeId>], depth: Int) -> Bool {
  network.rules.get(Int(@rule)) is some(rule)
    and depth < rule.edges.size
    and Int(@state) < histories.size
    and if depth == 0 {
      network.edges.get(Int(rule.edges[0])) is some(edge) and Int(@state) == Int(edge.from)
    } else {
      has_begun(histories[Int(@state)], rule, depth) and every id, history in histories {
        if has_begun(history, rule, depth) { id == Int(@state) }
      }
    }
}

// The rule's first `depth` edges lead to a state that's waiting to be copied, and no move that
// completes them will be given another.
spec fn Progress.is_ready(self, graph: StateGraph, network: Network, depth: Int) -> Bool {
  @is_at(network, graph.histories, depth)
    and Int(@state) >= graph.states.size
    and every move in graph.moves {
      if has_begun(move.history, network.rules[@rule], depth) { move.to == @state }
    }
}

// The first `done` of these rules have been followed past `depth`, and no others have moved.
spec fn StateGraph.has_followed(
  self,
  network: Network,
  depth: Int,
  rules: [Progress],
  done: Int,
) -> Bool {
  @followed.size == network.rules.size
    and (every id, rule in network.rules {
      min(depth, rule.edges.size) <= @followed[id] <= depth + 1
    })
    and every at, progress in rules {
      Int(progress.rule) < @followed.size
        and @followed[Int(progress.rule)] == if at < done { depth + 1 } else { depth }
    }
}

// Just this move takes the rule one edge further than it has been followed.
spec fn StateGraph.is_next_move(self, network: Network, id: RuleId, at: Int) -> Bool {
  Int(id) < min(@followed.size, network.rules.size)
    and 0 <= at < @moves.size
    and every i, move in @moves {
      has_begun(move.history, network.rules[id], @followed[Int(id)] + 1) == (i == at)
    }
}

spec fn StateGraph.has_grown_from(self, earlier: StateGraph) -> Bool {
  identical(@states, earlier.states)
    and @moves.size == earlier.moves.size
    and every at, move in @moves { move.history == earlier.moves[at].history }
}

// Each history that has no state yet is one move's whole history, and has an original to copy.
spec fn StateGraph.awaits_copies(self, network: Network, depth: Int, originals: [StateId]) -> Bool {
  @histories.size == @states.size + originals.size
    and @followed.size == network.rules.size
    and (every id, rule in network.rules { min(depth, rule.edges.size) <= @followed[id] })
    and (every id in 0..@states.size { @histories[id].size <= depth })
    and (every id in @states.size..@histories.size {
      any move in @moves { Int(move.to) == id }
    })
    and (every at, original in originals { @can_copy(network, depth, original, @states.size + at) })
    and every move in @moves {
      if @states.size <= Int(move.to) < @histories.size { @histories[Int(move.to)] == move.history }
    }
}

// The state for history number `id` may be made by copying the original.
spec fn StateGraph.can_copy(
  self,
  network: Network,
  depth: Int,
  original: StateId,
  id: Int,
) -> Bool {
  Int(original) < min(@states.size, @histories.size)
    and 0 <= id < @histories.size
    and Int(@states[original].node) == node_after(network, @histories[id], id)
    and are_alike_to(network, depth, @histories[id], @histories[Int(original)])
}

spec fn numbers_exits(network: Network, numbers: [Size], node_count: Int) -> Bool {
  numbers.size == network.edges.size and every id: EdgeId, edge in network.edges {
    if Int(edge.from) < node_count { network.nodes[edge.from].exits.get(numbers[Int(id)]) == id }
  }
}

proof fn plain_moves_obey(graph: StateGraph, network: Network) {
  require graph.is_laid_out(network), every move in graph.moves { move.is_plain(network) }
  require graph.followed.size == network.rules.size, every count in graph.followed { count == 0 }

  claim graph.obeys_rules(network)
}

// No history is long enough yet for a second move to complete this much of the rule.
proof fn only_one_move_continues(
  graph: StateGraph,
  network: Network,
  progress: Progress,
  depth: Int,
  number: Int,
) {
  require graph.is_laid_out(network), graph.histories.size == graph.states.size
  require 0 <= depth, every history in graph.histories { history.size <= depth }
  require progress.is_at(network, graph.histories, depth)

  spec rule = network.rules[progress.rule]
  spec edge = rule.edges[depth]

  require network.nodes[network.edges[edge].from].exits.get(number) == edge

  claim every at, move in graph.moves {
    has_begun(move.history, rule, depth + 1) == (at == graph.states[progress.state].first + number)
  }
}

proof fn obeys_after_following(
  was: StateGraph,
  now: StateGraph,
  network: Network,
  id: RuleId,
  at: Int,
) {
  require was.obeys_rules(network), was.is_next_move(network, id, at)

  spec rule = network.rules[id]
  spec count = was.followed[Int(id)] + 1

  require now.followed == was.followed.with_item_at(Int(id), count)
  require now.has_grown_from(was), was.histories.is_prefix_of(now.histories)
  require every i, move in now.moves { i == at or identical(move, was.moves[i]) }

  spec before = was.moves[at]
  spec after = now.moves[at]

  require after.edge == before.edge
  require if count == rule.edges.size {
    after.price == capped(before.price + charge_at_end(rule, before.history))
      and after.is_banned == (before.is_banned or rule.effect is :ban)
      and after.to == before.to
  } else {
    after.price == before.price
      and after.is_banned == before.is_banned
      and now.histories.get(Int(after.to)) == after.history
      and every move in was.moves {
        kept = was.histories[Int(move.to)]
        kept.size < count or kept == move.history
      }
  }

  claim now.obeys_rules(network)

  prove every i, move in now.moves { has_right_price(network, now.followed, move) } by {
    price_is_right_after_following(network, was.followed, Int(id), was.moves[i], move)
  }

  prove every i, move in now.moves {
    remembers(network, now.followed, move.history, now.histories[Int(move.to)])
  } by {
    prove move.history == was.moves[i].history
  }
}

// Following a rule for one more edge changes only the price or the ban of a move that completes it.
proof fn price_is_right_after_following(
  network: Network,
  followed: [Int],
  id: Int,
  was: Move,
  now: Move,
) {
  require 0 <= id < followed.size, followed.size == network.rules.size

  spec rule = network.rules[id]
  spec count = followed[id] + 1

  require has_right_price(network, followed, was), count <= rule.edges.size
  require now.edge == was.edge, now.history == was.history
  require if count == rule.edges.size and has_begun(was.history, rule, count) {
    now.price == capped(was.price + charge_at_end(rule, was.history))
      and now.is_banned == (was.is_banned or rule.effect is :ban)
  } else {
    now.price == was.price and now.is_banned == was.is_banned
  }

  claim has_right_price(network, followed.with_item_at(id, count), now)

  further = followed.with_item_at(id, count)
  sum_differs_at(
    range_list(0, network.rules.size),
    id,
    other => charge_so_far(network, followed, was.history, other),
    other => charge_so_far(network, further, was.history, other),
  )
}

proof fn next_state_is_alike(
  network: Network,
  followed: [Int],
  depth: Int,
  history: [EdgeId],
  kept: [EdgeId],
) {
  require remembers(network, followed, history, kept), followed.size == network.rules.size
  require every id, rule in network.rules { followed[id] >= min(depth, rule.edges.size) }

  claim are_alike_to(network, depth, history, kept)
}

proof fn copies_obey(
  graph: StateGraph,
  network: Network,
  depth: Int,
  original: StateId,
  copies: [Move],
) {
  require graph.is_laid_out(network), graph.obeys_rules(network)
  require graph.can_copy(network, depth, original, graph.states.size)
  require every count in graph.followed { count <= depth + 1 }

  spec state = graph.states[original]

  require copies.size == state.end - state.first
  require every i, move in copies { graph.is_copy(move, graph.moves[state.first + i]) }

  claim every move in copies {
    has_right_price(network, graph.followed, move)
      and Int(move.to) < graph.histories.size
      and remembers(network, graph.followed, move.history, graph.histories[Int(move.to)])
  }

  prove every i, move in copies {
    has_right_price(network, graph.followed, move)
      and remembers(network, graph.followed, move.history, graph.histories[Int(move.to)])
  } by {
    copy_obeys(graph, network, depth, graph.moves[state.first + i], move)
  }
}

// This is why overlapping rules work: what's right after the shorter history is right after the
// longer.
proof fn copy_obeys(graph: StateGraph, network: Network, depth: Int, original: Move, move: Move) {
  require graph.is_copy(move, original), graph.followed.size == network.rules.size
  require every id, rule in network.rules { graph.followed[id] <= min(depth + 1, rule.edges.size) }
  require 0 <= original.source < graph.histories.size, Int(original.to) < graph.histories.size

  spec shorter = graph.histories[original.source]
  spec longer = graph.histories[move.source]
  spec kept = graph.histories[Int(original.to)]

  require original.history == shorter + [original.edge],
    are_alike_to(network, depth, longer, shorter)
  require has_right_price(network, graph.followed, original)
  require remembers(network, graph.followed, original.history, kept)

  claim has_right_price(network, graph.followed, move)
  claim remembers(network, graph.followed, move.history, kept)

  prove every id, rule in network.rules {
    agree_on(rule, graph.followed[id], move.history, original.history)
      and if graph.followed[id] == rule.edges.size {
        occurs_at_end(rule, move.history) == occurs_at_end(rule, original.history)
      }
  } by {
    agree_on_one_more(rule, graph.followed[id] - 1, longer, shorter, move.edge)
  }

  sum_same(
    range_list(0, network.rules.size),
    id => charge_so_far(network, graph.followed, move.history, id),
    id => charge_so_far(network, graph.followed, original.history, id),
  )
}

proof fn finished_move_is_right(
  graph: StateGraph,
  network: Network,
  at: Int,
  start: NodeId,
  route: [EdgeId],
) {
  require graph.agrees_with(network), 0 <= at < graph.moves.size

  spec move = graph.moves[at]

  require are_alike(network, graph.histories[move.source], route)

  claim graph.is_right_after(network, move, start, route)

  kept = graph.histories[Int(move.to)]
  stay_alike(network, graph.histories[move.source], route, move.edge)
  unfold has_right_price(network, graph.followed, move)
  unfold remembers(network, graph.followed, move.history, kept)
  prove are_alike(network, kept, move.history)
  prove (route + [move.edge])[..route.size] == route
  sum_same(
    range_list(0, network.rules.size),
    id => charge_so_far(network, graph.followed, move.history, id),
    id => charge_at_end(network.rules[id], move.history),
  )
}
