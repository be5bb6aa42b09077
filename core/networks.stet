// The graph that a user describes.

// Ids count from 0 in the order of adding, so `Int(id)` can index a list of your own. Use an id
// only with the network that it came from.
pub type NodeId = index of Network.nodes
pub type EdgeId = index of Network.edges

// A whole number of any unit. With a negative cost, there might be no cheapest route.
pub type Cost = Int where it >= 0

pub data Node {
  exits: List<EdgeId> = [],  // The edges that start here.
}

pub data Edge { from: NodeId, to: NodeId, cost: Cost }

// Why something couldn't be added to a network.
pub type InputError = unknown_node(NodeId) | negative_cost(Int)

InputError is Shown {
  fn text(self) -> Text {
    match self {
      :unknown_node(node) => "the network has no node {Int(node)}"
      :negative_cost(cost) => "the cost {cost} is negative"
    }
  }
}

// A directed graph. A call that's refused leaves it as it was.
pub type Network { pub readonly nodes: List<Node> = [], pub readonly edges: List<Edge> = [] }

pub fn Network.new() -> Network { Network {} }

pub fn Network.has_node(self, node: NodeId) -> Bool { Int(node) < @nodes.size }

pub fn Network.has_edge(self, edge: EdgeId) -> Bool { Int(edge) < @edges.size }

pub fn Network.add_node(edit self) -> NodeId {
  @nodes.push(Node {})
  NodeId(@nodes.size - 1)
}

// Adds a one-way edge. It may be a loop, or run beside another edge.
pub fn Network.add_edge(edit self, from: NodeId, to: NodeId, cost: Int) -> ignorable EdgeId
    fails InputError {
  claim succeeds == (@has_node(from) and @has_node(to) and cost >= 0)
  claim if succeeds {
    Int(result) == old @edges.size and @edges == old @edges + [Edge { from, to, cost }]
  }

  claim if fails { identical(self, old self) }

  if not @has_node(from) { fail :unknown_node(from) }
  if not @has_node(to) { fail :unknown_node(to) }
  if cost < 0 { fail :negative_cost(cost) }

  edge = EdgeId(@edges.size)
  @edges.push(Edge { from, to, cost })
  @nodes[from].exits.push(edge)
  edge
}
