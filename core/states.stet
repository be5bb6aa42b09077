// Turns a network's rules into a larger graph that needs none.
//
// A state is a node together with the history that still matters there: the longest run of latest
// edges that begins some rule's sequence without finishing it. This is an Aho-Corasick automaton
// laid over the network, so a node that no rule leads through has just one state.

part proofs/layout, proofs/rules

import ./networks { EdgeId, Effect, Network, NodeId, RuleId }
import ./proofs/histories {
  agree_on, agree_on_one_more, are_alike, begun_with_one_more, ends_with_ban, has_begun, stay_alike,
}
import ./routes { charge_at_end, cost_of, end_of, occurs_at_end }

pub type StateId = index of StateGraph.states

// A state has one move for each exit of its node, in the same order. They are `moves[first..end]`.
pub type State { pub readonly node: NodeId, first: Size, end: Size }

// What happens when an edge is taken from one state.
pub data Move {
  edge: EdgeId,
  to: StateId,
  price: Price,  // The edge's cost, and the penalties for all the sequences that it completes.
  is_banned: Bool = false,
  crosses_border: Bool,              // Whether the edge enters or leaves any zone.
  source: ProofOnly<Int>,            // The number of the state that it's taken from.
  history: ProofOnly<List<EdgeId>>,  // That state's history, and then the edge.
}

// A sum of costs. It's exact as far as twice the largest Cost, and stays at its limit from there.
// So a route whose cost overflows loses to any other, and is reported if it's the only one.
pub type Price = u64

pub spec fn capped(cost: Int) -> Int { min(cost, u64.max_value()) }

pub fn add_prices(a: Price, b: Price) -> Price {
  claim result == a + b or Int.max_value() < result < a + b
  claim result == capped(a + b)

  a.saturating_add(b)
}

pub type StateGraph {
  pub readonly states: List<State> = [],
  moves: List<Move> = [],
  histories: ProofOnly<List<List<EdgeId>>>,  // One for each state.
  followed: ProofOnly<List<Int>>,            // How many of each rule's edges have been built in.
}

// A rule, and the state that its first few edges lead to.
type Progress { rule: RuleId, state: StateId }

// The state of being at a node with no history that matters.
pub fn fresh_state(node: NodeId) -> StateId { StateId(Int(node)) }

pub fn StateGraph.new(network: Network) -> StateGraph {
  claim result.agrees_with(network)

  var graph = StateGraph {
    histories: proof_only(network.nodes.map(_ => List<EdgeId>())),
    followed: proof_only(network.rules.map(_ => 0)),
  }

  var exit_numbers = SideTable<EdgeId, Size>.filled(network.edges, 0)
  for id: NodeId, node in network.nodes {
    invariant graph.states.size == Int(id) and numbers_exits(network, exit_numbers.items, Int(id))

    first = graph.moves.size
    spec earlier = graph.moves
    for number, edge in node.exits {
      invariant every done in 0..number { exit_numbers.items[Int(node.exits[done])] == done }
      invariant graph.moves.size == first + number and earlier.is_prefix_of(graph.moves)
      invariant every at in first..graph.moves.size {
        graph.moves[at].edge == node.exits[at - first] and graph.moves[at].is_plain(network)
      }

      exit_numbers[edge] = number
      graph.moves.push(Move.along(network, edge))
    }

    graph.states.push(State { node: id, first, end: graph.moves.size })
  }

  var unfinished = List<Progress>()
  for id: RuleId, rule in network.rules {
    invariant unfinished.size == Int(id)
    invariant every done, progress in unfinished {
      Int(progress.rule) == done and progress.is_at(network, graph.histories, 0)
    }

    unfinished.push(Progress { rule: id, state: fresh_state(rule.edges[0].from) })
  }

  proof plain_moves_obey(graph, network)

  var depth: Size = 0
  while not unfinished.is_empty() {
    // The graph is right for the first `depth` edges of every rule.
    invariant graph.has_reached(network, depth, unfinished)
    decreases network.rules.sum(rule => rule.edges.size) - depth

    unfinished = graph.advance_rules(network, exit_numbers, unfinished, depth)
    depth += 1
  }

  graph
}

pub fn StateGraph.moves_from(self, state: StateId) -> [Move] {
  proved require @states.get(Int(state)) is some(found) and found.first <= found.end <= @moves.size

  @moves[state.first..state.end]
}

// Returns the state's move for this edge, or none if the edge isn't an exit of its node. A node may
// have thousands of exits, so this doesn't try each.
pub fn StateGraph.find_move(
  self,
  network: ProofOnly<Network>,
  state: StateId,
  edge: EdgeId,
) -> Move? {
  proved require @agrees_with(network) and Int(state) < @states.size
  claim (result is not none) == (network.edges.get(Int(edge))?.from == @states[state].node)
  claim if result is some(move) {
    move.edge == edge and any listed in @moves_from(state) { identical(listed, move) }
  }

  moves = @moves_from(state)
  move = try moves.get(moves.partition_point(other => other.edge < edge))
  if move.edge == edge { move } else { none }
}

// Starts loading a state's moves into the cache, since a large search mostly waits for memory.
pub fn StateGraph.prefetch_moves(self, state: StateId) {
  proved require Int(state) < @states.size

  @moves.prefetch(state.first)
  @moves.prefetch(state.end - 1)
}

// Returns whether each state is a way into its node, which means that a legal move leads to it.
pub fn StateGraph.find_ways_in(self, network: ProofOnly<Network>) -> SideTable<StateId, Bool> {
  proved require @agrees_with(network)
  claim result.items.size == @states.size
  claim every id, is_found in result.items { is_found or not @is_way_in(id) }

  var is_found = SideTable<StateId, Bool>.filled(@states, false)
  for move in @moves {
    if not move.is_banned { is_found[move.to] = true }
  }

  is_found
}

// Follows each rule along its edge at `depth`, and returns those that have further to go.
fn StateGraph.advance_rules(
  edit self,
  network: Network,
  exit_numbers: SideTable<EdgeId, Size>,
  rules: [Progress],
  depth: Size,
) -> List<Progress> {
  proved require @has_reached(network, depth, rules)
  proved require numbers_exits(network, exit_numbers.items, network.nodes.size)
  claim @has_reached(network, depth + 1, result)

  var unfinished = List<Progress>(), to_copy = List<StateId>()
  spec first_copy = @states.size
  for done, Progress { rule, state } in rules {
    invariant @is_laid_out(network)
    invariant @obeys_rules(network)
    invariant @has_grown_from(old self) and @awaits_copies(network, depth, to_copy)
    invariant @has_followed(network, depth, rules, done)
    invariant lists_rules_at(network, @followed, depth + 1, unfinished)
    invariant every progress in unfinished { done > 0 and progress.rule <= rules[done - 1].rule }
    invariant every progress in unfinished { progress.is_ready(self, network, depth + 1) }

    number = exit_numbers[rule.edges[depth]]
    proof only_one_move_continues(old self, network, rules[done], depth, number)
    if depth == rule.edges.size - 1 {
      @finish_rule(network, rule, state.first + number)
    } else {
      next =
        @continue_rule(proof_only(network), proof_only(rule), state.first + number, edit to_copy)
      unfinished.push(Progress { rule, state: next })
    }
  }

  // Every rule that had further to go has now been followed for one more edge.
  prove every id, rule in network.rules { @followed[id] == min(depth + 1, rule.edges.size) }

  // A copy inherits the rules of a shorter history, which is how overlapping rules are noticed. It
  // has to be made after the loop above, which may still change the original's moves.
  for done, original in to_copy {
    invariant @is_laid_out(network) and @obeys_rules(network) and @states.size == first_copy + done

    @add_copy_of(proof_only(network), proof_only(depth), original)
  }

  unfinished
}

// Applies a rule to the move that completes its sequence.
fn StateGraph.finish_rule(edit self, network: Network, rule: RuleId, at: Int) {
  proved require @is_laid_out(network)
    and @obeys_rules(network)
    and @is_next_move(network, rule, at)
  proved require @followed[Int(rule)] == network.rules[rule].edges.size - 1
  claim @is_laid_out(network)
  claim @obeys_rules(network)
  claim @has_grown_from(old self) and @histories == old @histories
  claim every i, move in @moves { move.to == (old @moves)[i].to }
  claim @followed == (old @followed).with_item_at(Int(rule), network.rules[rule].edges.size)

  @moves[at].apply(rule.effect)
  @followed = proof_only(@followed.with_item_at(Int(rule), network.rules[rule].edges.size))
  proof obeys_after_following(old self, self, network, rule, at)
}

// A rule has to remember this move, so it gets its own copy of the state that it leads to, which is
// returned. Rules that begin alike share that copy.
fn StateGraph.continue_rule(
  edit self,
  network: ProofOnly<Network>,
  rule: ProofOnly<RuleId>,
  at: Int,
  edit to_copy: List<StateId>,
) -> StateId {
  spec depth = (old @followed)[Int(rule)]
  proved require @is_laid_out(network)
    and @obeys_rules(network)
    and @is_next_move(network, rule, at)
  proved require depth < network.rules[Int(rule)].edges.size - 1
    and @awaits_copies(network, depth, to_copy)
  claim @is_laid_out(network)
  claim @obeys_rules(network)
  claim @has_grown_from(old self) and @awaits_copies(network, depth, to_copy)
  claim @followed == (old @followed).with_item_at(Int(rule), depth + 1)
  claim Progress { rule, state: result }.is_ready(self, network, depth + 1)
  claim every other: Progress {
    if other.is_ready(old self, network, depth + 1) { other.is_ready(self, network, depth + 1) }
  }

  edit move = @moves[at]
  if Int(move.to) < @states.size {
    proof next_state_is_alike(network, @followed, depth, move.history, @histories[Int(move.to)])
    to_copy.push(move.to)
    @histories = proof_only(@histories + [move.history])
    number = u32.of(@states.size + to_copy.size - 1) else panic("there are under 2^32 states")
    move.to = StateId(number)
  }

  next = move.to
  @followed = proof_only(@followed.with_item_at(Int(rule), depth + 1))
  proof obeys_after_following(old self, self, network, rule, at)
  next
}

fn StateGraph.add_copy_of(
  edit self,
  network: ProofOnly<Network>,
  depth: ProofOnly<Size>,
  original: StateId,
) {
  proved require @is_laid_out(network) and @obeys_rules(network)
  proved require @can_copy(network, depth, original, @states.size)
  proved require every count in @followed { count <= depth + 1 }
  claim @is_laid_out(network)
  claim @obeys_rules(network)
  claim @states.size == old @states.size + 1 and (old @states).is_prefix_of(@states)

  first = @moves.size
  for at in original.first..original.end {
    invariant @moves.size == first + at - @states[original].first
      and (old @moves).is_prefix_of(@moves)

    @moves.push(Move {
      ..@moves[at],
      source: proof_only(@states.size),
      history: proof_only(@histories[@states.size] + [@moves[at].edge]),
    })
  }

  proof copies_obey(old self, network, depth, original, @moves[first..])
  @states.push(State { node: original.node, first, end: @moves.size })
}

// The move for an edge, before any rule applies to it.
fn Move.along(network: Network, edge: EdgeId) -> Move {
  proved require network.has_edge(edge)
  claim result.edge == edge and result.is_plain(network)

  Move {
    edge,
    to: fresh_state(edge.to),
    price: Price(edge.cost),
    crosses_border: edge.from.zones != edge.to.zones,
    source: proof_only(Int(network.edges[edge].from)),
    history: proof_only([edge]),
  }
}

fn Move.apply(edit self, effect: Effect) {
  match effect {
    :ban => @is_banned = true
    :penalty(cost) => @price = add_prices(@price, Price(cost))
  }
}

// Every rule has been built in to its end. `moves_are_right` says what that means for a route.
pub spec fn StateGraph.agrees_with(self, network: Network) -> Bool {
  @is_laid_out(network)
    and @obeys_rules(network)
    and @histories.size == @states.size
    and every id, rule in network.rules { @followed[id] == rule.edges.size }
}

pub spec fn StateGraph.is_way_in(self, state: Int) -> Bool {
  opaque

  any move in @moves { Int(move.to) == state and not move.is_banned }
}

// The state is at the route's end, and has all of the route's history that any rule can tell.
pub spec fn StateGraph.stands_for(
  self,
  network: Network,
  state: StateId,
  start: NodeId,
  route: [EdgeId],
) -> Bool {
  Int(state) < min(@states.size, @histories.size)
    and @states[state].node == end_of(network, start, route)
    and are_alike(network, @histories[Int(state)], route)
}

// The move says just what the network does about taking its edge at the end of this route.
pub spec fn StateGraph.is_right_after(
  self,
  network: Network,
  move: Move,
  start: NodeId,
  route: [EdgeId],
) -> Bool {
  longer = route + [move.edge]
  network.edges.get(Int(move.edge)) is some(edge)
    and move.is_banned == ends_with_ban(network, longer)
    and move.price == capped(cost_of(network, longer) - cost_of(network, route))
    and move.crosses_border == (network.nodes[edge.from].zones != network.nodes[edge.to].zones)
    and @stands_for(network, move.to, start, longer)
}

pub proof fn fresh_state_is_right(graph: StateGraph, network: Network, start: NodeId) {
  require graph.agrees_with(network), network.has_node(start)

  claim graph.stands_for(network, fresh_state(start), start, [])
}

// However long the route and however the rules overlap, its state has the right move for each exit.
pub proof fn moves_are_right(
  graph: StateGraph,
  network: Network,
  state: StateId,
  start: NodeId,
  route: [EdgeId],
) {
  require graph.agrees_with(network), graph.stands_for(network, state, start, route)

  claim network.nodes.get(Int(end_of(network, start, route))) is some(node)
    and graph.moves_from(state).map(move => move.edge) == node.exits
  claim every move in graph.moves_from(state) { graph.is_right_after(network, move, start, route) }

  prove every at in graph.states[state].first..graph.states[state].end {
    graph.is_right_after(network, graph.moves[at], start, route)
  } by {
    finished_move_is_right(graph, network, at, start, route)
  }
}

pub proof fn moves_lead_to_ways_in(graph: StateGraph, network: Network, state: StateId) {
  require graph.agrees_with(network), Int(state) < graph.states.size

  claim every move in graph.moves_from(state) {
    network.has_edge(move.edge)
      and Int(move.to) < graph.states.size
      and (move.is_banned or graph.is_way_in(Int(move.to)))
  }
}
