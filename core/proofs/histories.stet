// What the rules can tell about the edges that a route has taken so far.

import ../networks { EdgeId, Network, Rule }
import ../routes { charges_at_end, occurs_at_end }

// The latest `count` edges are the first `count` of the rule's sequence.
pub spec fn has_begun(edges: [EdgeId], rule: Rule, count: Int) -> Bool {
  opaque

  claim if result { 0 <= count <= min(edges.size, rule.edges.size) }
  claim if count == 0 { result }
  claim if count == rule.edges.size { result == occurs_at_end(rule, edges) }

  0 <= count <= min(edges.size, rule.edges.size)
    and edges[edges.size - count..] == rule.edges[..count]
}

pub spec fn ends_with_ban(network: Network, edges: [EdgeId]) -> Bool {
  any rule in network.rules { rule.effect is :ban and occurs_at_end(rule, edges) }
}

// Both are partway through just the same rules, so no rule can tell them apart from here on.
pub spec fn are_alike(network: Network, a: [EdgeId], b: [EdgeId]) -> Bool {
  every rule in network.rules {
    every count in 0..rule.edges.size { has_begun(a, rule, count) == has_begun(b, rule, count) }
  }
}

pub proof fn begun_with_one_more(edges: [EdgeId], edge: EdgeId, rule: Rule, count: Int) {
  require 0 <= count < rule.edges.size

  claim has_begun(edges + [edge], rule, count + 1)
    == (has_begun(edges, rule, count) and rule.edges[count] == edge)
}

pub proof fn stay_alike(network: Network, a: [EdgeId], b: [EdgeId], edge: EdgeId) {
  require are_alike(network, a, b)

  claim are_alike(network, a + [edge], b + [edge])
  claim ends_with_ban(network, a + [edge]) == ends_with_ban(network, b + [edge])
  claim charges_at_end(network, a + [edge]) == charges_at_end(network, b + [edge])

  prove every rule in network.rules { agree_on(rule, rule.edges.size, a + [edge], b + [edge]) } by {
    agree_on_one_more(rule, rule.edges.size - 1, a, b, edge)
  }

  prove every rule in network.rules {
    occurs_at_end(rule, a + [edge]) == occurs_at_end(rule, b + [edge])
  } by {
    agree_on_one_more(rule, rule.edges.size - 1, a, b, edge)
  }
}

// Both end with just the same beginnings of the rule, of those that have up to `limit` edges.
pub spec fn agree_on(rule: Rule, limit: Int, a: [EdgeId], b: [EdgeId]) -> Bool {
  every count in 0..=limit { has_begun(a, rule, count) == has_begun(b, rule, count) }
}

pub proof fn agree_on_one_more(rule: Rule, limit: Int, a: [EdgeId], b: [EdgeId], edge: EdgeId) {
  require limit < rule.edges.size, agree_on(rule, limit, a, b)

  claim agree_on(rule, limit + 1, a + [edge], b + [edge])
  claim if limit + 1 == rule.edges.size {
    occurs_at_end(rule, a + [edge]) == occurs_at_end(rule, b + [edge])
  }

  prove every count in 1..=limit + 1 {
    has_begun(a + [edge], rule, count) == has_begun(b + [edge], rule, count)
  } by {
    begun_with_one_more(a, edge, rule, count - 1)
  }
}
