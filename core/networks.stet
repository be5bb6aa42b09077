// The graph and the rules that a user describes.

// Ids count from 0 in the order of adding, so `Int(id)` can index a list of your own. Use an id
// only with the network that it came from.
pub type NodeId = index of Network.nodes
pub type EdgeId = index of Network.edges
pub type RuleId = index of Network.rules
pub type ZoneId = index of Network.zones

// A whole number of any unit. With a negative cost, there might be no cheapest route.
pub type Cost = Int where it >= 0

pub data Node {
  exits: List<EdgeId> = [],  // The edges that start here.
  zones: List<ZoneId> = [],  // The zones that it's in, in order.
}

pub data Edge { from: NodeId, to: NodeId, cost: Cost }

pub type Effect = ban | penalty(Cost)

// A rule applies each time that a route takes all of its edges, one straight after another.
pub data Rule { edges: List<EdgeId>, effect: Effect } where edges.size > 0

// An area that's closed to through traffic.
pub data Zone { nodes: List<NodeId> }

// Why a caller's input was refused.
pub type InputError =
  | unknown_node(NodeId)
  | unknown_edge(EdgeId)
  | negative_cost(Int)
  | empty_sequence
  | edges_not_joined(first: EdgeId, second: EdgeId)

InputError is Shown {
  fn text(self) -> Text {
    match self {
      :unknown_node(node) => "the network has no node {Int(node)}"
      :unknown_edge(edge) => "the network has no edge {Int(edge)}"
      :negative_cost(cost) => "the cost {cost} is negative"
      :empty_sequence => "a sequence needs at least one edge"
      :edges_not_joined(first, second) =>
        "edge {Int(second)} doesn't start where edge {Int(first)} ends"
    }
  }
}

// A directed graph and its rules. A call that's refused leaves it as it was.
pub type Network {
  pub readonly nodes: List<Node> = [],
  pub readonly edges: List<Edge> = [],
  pub readonly rules: List<Rule> = [],
  pub readonly zones: List<Zone> = [],
  rules_by_first_edge: Map<EdgeId, List<RuleId>> = Map(),
}
  // A node's exits are exactly the edges that start there, each once and in order.
  claim every id: EdgeId, edge in @edges {
    Int(edge.from) < @nodes.size and Int(edge.to) < @nodes.size and @nodes[edge.from].exits.has(id)
  }
  claim every id: NodeId, node in @nodes {
    every j, exit in node.exits {
      Int(exit) < @edges.size
        and @edges[exit].from == id
        and every i in 0..j { node.exits[i] < exit }
    }
  }
  // Each rule's edges are in the network, and join.
  claim every rule in @rules { are_joined(@edges, rule.edges) }
  // The index has every rule, and each of its lists is in order and has no rule twice.
  claim every id, rule in @rules {
    @rules_by_first_edge.get(rule.edges[0]) is some(ids) and ids.any(listed => Int(listed) == id)
  }
  claim every _, ids in @rules_by_first_edge { is_rising_below(ids, @rules.size) }
  // A node lists exactly the zones that list it.
  claim every id: ZoneId, zone in @zones {
    every member in zone.nodes { Int(member) < @nodes.size and @nodes[member].zones.has(id) }
  }
  claim every id: NodeId, node in @nodes {
    every zone in node.zones { Int(zone) < @zones.size and @zones[zone].nodes.has(id) }
  }
  claim every node in @nodes { are_in_order(node.zones) }
  // Nothing that has been added is ever changed or lost.
  claim every method {
    (old @edges).is_prefix_of(@edges)
      and (old @rules).is_prefix_of(@rules)
      and (old @zones).is_prefix_of(@zones)
  }

pub fn Network.new() -> Network {
  claim result.nodes == [] and result.edges == [] and result.rules == [] and result.zones == []

  Network {}
}

pub fn Network.has_node(self, node: NodeId) -> Bool {
  claim result == (@nodes.get(Int(node)) is not none)

  Int(node) < @nodes.size
}

pub fn Network.has_edge(self, edge: EdgeId) -> Bool { Int(edge) < @edges.size }

pub fn Network.add_node(edit self) -> NodeId {
  claim Int(result) == old @nodes.size and @nodes == old @nodes + [Node {}]
  claim @edges == old @edges and @rules == old @rules and @zones == old @zones

  node = NodeId(@nodes.size)
  @nodes.push(Node {})
  node
}

// Adds a one-way edge. It may be a loop, or run beside another edge.
pub fn Network.add_edge(edit self, from: NodeId, to: NodeId, cost: Int) -> ignorable EdgeId
    fails InputError {
  claim succeeds == (@has_node(from) and @has_node(to) and cost >= 0)
  claim if succeeds {
    Int(result) == old @edges.size and @edges == old @edges + [Edge { from, to, cost }]
  }

  claim @nodes.size == old @nodes.size and @rules == old @rules and @zones == old @zones
  claim if fails { identical(self, old self) }
  claim if fails error {
    match error {
      :unknown_node(node) => (node == from or node == to) and not @has_node(node)
      :negative_cost(named) => named == cost and cost < 0
      else => false
    }
  }

  if not @has_node(from) { fail :unknown_node(from) }
  if not @has_node(to) { fail :unknown_node(to) }
  if cost < 0 { fail :negative_cost(cost) }

  edge = EdgeId(@edges.size)
  @edges.push(Edge { from, to, cost })
  @nodes[from].exits.push(edge)
  edge
}

// Forbids taking these edges one straight after another. A sequence of one edge closes that edge.
pub fn Network.ban(edit self, sequence: [EdgeId]) -> ignorable RuleId fails InputError {
  claim succeeds == @is_sequence(sequence)
  claim if succeeds {
    Int(result) == old @rules.size
      and @rules == old @rules + [Rule { edges: sequence, effect: :ban }]
  }

  claim @nodes == old @nodes and @edges == old @edges and @zones == old @zones
  claim if fails { identical(self, old self) }
  claim if fails error { @is_flaw_of(sequence, error) }

  @add_rule(sequence, :ban)
}

// Charges `cost` each time that these edges are taken one straight after another.
pub fn Network.penalize(edit self, sequence: [EdgeId], cost: Int) -> ignorable RuleId
    fails InputError {
  claim succeeds == (@is_sequence(sequence) and cost >= 0)
  claim if succeeds {
    Int(result) == old @rules.size
      and @rules == old @rules + [Rule { edges: sequence, effect: :penalty(cost) }]
  }

  claim @nodes == old @nodes and @edges == old @edges and @zones == old @zones
  claim if fails { identical(self, old self) }
  claim if fails error {
    if cost < 0 { error == :negative_cost(cost) } else { @is_flaw_of(sequence, error) }
  }

  if cost < 0 { fail :negative_cost(cost) }
  @add_rule(sequence, :penalty(cost))
}

fn Network.add_rule(edit self, sequence: [EdgeId], effect: Effect) -> RuleId fails InputError {
  if sequence.is_empty() { fail :empty_sequence }
  if sequence.first_where(edge => not @has_edge(edge)) is some(edge) { fail :unknown_edge(edge) }

  // No route could take edges that don't join, so a mistyped ban would silently do nothing.
  for at in 1..sequence.size {
    (first, second) = (sequence[at - 1], sequence[at])
    if first.to != second.from { fail :edges_not_joined(first, second) }
  }

  rule = RuleId(@rules.size)
  @rules.push(Rule { edges: sequence, effect })
  @rules_by_first_edge.get_or_insert(sequence[0], []).push(rule)
  rule
}

// Closes some nodes to through traffic: a route that enters them from outside has to stay among
// them until it ends. Zones may nest or overlap, and each applies by itself.
pub fn Network.add_zone(edit self, members: [NodeId]) -> ignorable ZoneId fails InputError {
  claim succeeds == members.all(node => @has_node(node))
  claim if succeeds {
    Int(result) == old @zones.size and @zones == old @zones + [Zone { nodes: members }]
  }

  claim @nodes.size == old @nodes.size and @edges == old @edges and @rules == old @rules
  claim if fails { identical(self, old self) }
  claim if fails error {
    error is :unknown_node(node) and members.has(node) and not @has_node(node)
  }

  if members.first_where(node => not @has_node(node)) is some(node) { fail :unknown_node(node) }

  zone = ZoneId(@zones.size)
  @zones.push(Zone { nodes: members })
  for node in members {
    if @nodes[node].zones.last() != zone { @nodes[node].zones.push(zone) }
  }

  zone
}

// Returns the rules whose sequences begin with this edge, in the order that they were added.
internal fn Network.rules_starting_with(self, edge: EdgeId) -> [RuleId] {
  claim is_rising_below(result, @rules.size)
  claim every id, rule in @rules {
    if rule.edges[0] == edge { result.any(listed => Int(listed) == id) }
  }

  if @rules_by_first_edge.get(edge) is some(ids) { ids } else { [] }
}

pub spec fn Network.is_sequence(self, edges: [EdgeId]) -> Bool {
  edges.size > 0 and are_joined(@edges, edges)
}

// Each id is that of one of the edges, and each of those starts where the one before it ends.
pub spec fn are_joined(edges: [Edge], ids: [EdgeId]) -> Bool {
  (every id in ids { Int(id) < edges.size })
    and every at in 1..ids.size { edges[Int(ids[at - 1])].to == edges[Int(ids[at])].from }
}

// What the error says is true of these edges.
pub spec fn Network.is_flaw_of(self, edges: [EdgeId], error: InputError) -> Bool {
  match error {
    :empty_sequence => edges.size == 0
    :unknown_edge(edge) => edges.has(edge) and Int(edge) >= @edges.size
    :edges_not_joined(first, second) => (any at in 1..edges.size {
      edges[at - 1] == first and edges[at] == second
    })
      and @edges.get(Int(first)) is some(earlier)
      and @edges.get(Int(second)) is some(later)
      and earlier.to != later.from
    :unknown_node(_) | :negative_cost(_) => false
  }
}

internal spec fn are_in_order(zones: [ZoneId]) -> Bool {
  every j, zone in zones {
    every i in 0..j { zones[i] < zone }
  }
}

internal spec fn is_rising_below(ids: [RuleId], limit: Int) -> Bool {
  every j, id in ids {
    Int(id) < limit and every i in 0..j { ids[i] < id }
  }
}
