// Lists the ways into each node. A way in is a state that some move leads to, unless it's banned.

import ./networks { Network, NodeId }
import ./states { StateGraph, StateId }

// Each node has a linked list, since a List for each would make preparing a router slower.
pub type WaysIn { last: SideTable<NodeId, StateId?>, previous: SideTable<StateId, StateId?> }

pub fn WaysIn.new(network: Network, graph: StateGraph) -> WaysIn {
  proved require graph.agrees_with(network)
  claim result.agrees_with(network, graph)

  is_way_in = graph.find_ways_in(proof_only(network))
  var last = SideTable<NodeId, StateId?>.filled(network.nodes, none)
  var previous = SideTable<StateId, StateId?>.filled(graph.states, none)
  for id: StateId, state in graph.states {
    previous[id] = last[state.node]
    if is_way_in[id] { last[state.node] = id }
  }

  WaysIn { last, previous }
}

pub fn WaysIn.to(
  self,
  network: ProofOnly<Network>,
  graph: ProofOnly<StateGraph>,
  node: NodeId,
) -> List<StateId> {
  proved require @agrees_with(network, graph) and network.has_node(node)
  claim every state in result { Int(state) < graph.states.size }
  claim every id, state in graph.states {
    if state.node == node and graph.is_way_in(id) {
      any listed in result { Int(listed) == id }
    }
  }

  var found = List<StateId>(), link = @last[node]
  while link is some(state) {
    invariant if link is some(id) { graph.states.get(Int(id))?.node == node }
    invariant every id, other in graph.states {
      if other.node == node and graph.is_way_in(id) {
        (link is some(linked) and id <= Int(linked)) or any listed in found { Int(listed) == id }
      }
    }

    decreases link.map(id => Int(id) + 1) else 0

    found.push(state)
    link = @previous[state]
  }

  found
}

pub spec fn WaysIn.agrees_with(self, network: Network, graph: StateGraph) -> Bool {
  opaque

  @last.items.size == network.nodes.size
    and @previous.items.size == graph.states.size
    and (every node, link in @last.items { is_last_below(graph, node, graph.states.size, link) })
    and every id, link in @previous.items {
      is_last_below(graph, Int(graph.states[id].node), id, link)
    }
}

// The link skips none of the ways into the node whose numbers are below `end`.
spec fn is_last_below(graph: StateGraph, node: Int, end: Int, link: StateId?) -> Bool {
  (if link is some(id) {
    Int(id) < end and graph.states.get(Int(id)) is some(state) and Int(state.node) == node
  })
    and every id, state in graph.states {
      if id < end and Int(state.node) == node and graph.is_way_in(id) {
        link is some(linked) and id <= Int(linked)
      }
    }
}
