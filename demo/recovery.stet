// Gets a driver going again who has broken a rule, or strayed into a zone. README.md shows this.

import turnwise { EdgeId, Network, NodeId, Route, Router, Violation }

// Returns the cheapest route from the vehicle's place that completes no ban that it has begun.
pub fn way_on(router: Router, place: NodeId, driven: [EdgeId], finish: NodeId) -> Route? {
  var barred = List<List<EdgeId>>()  // The rest of each such ban.
  for rule in router.network.rules {
    if rule.effect is not :ban { continue }
    for count in 1..rule.edges.size {
      if driven.ends_with(rule.edges[..count]) { barred.push(rule.edges[count..]) }
    }
  }

  // Where the cheapest route is barred, try each next edge in turn.
  var beginnings: List<List<EdgeId>> = [[]], ways = List<Route>()
  while beginnings.pop() is some(beginning) {
    if barred.any(rest => beginning.starts_with(rest)) { continue }
    found = router.reroute(place, beginning, finish) catch Violation(_) { none }
    route = found else continue
    if barred.any(rest => route.edges.starts_with(rest)) {
      node = router.network.nodes[route.nodes[beginning.size]]
      for exit in node.exits { beginnings.push(beginning + [exit]) }
    } else {
      ways.push(route)
    }
  }

  ways.min_by(way => (way.cost, way.edges.size))
}

pub fn advice(router: Router, start: NodeId, driven: [EdgeId], finish: NodeId) -> Text {
  var trouble = "strayed into a zone"
  whole = router.reroute(start, driven, finish) catch Violation(
    :banned(_, _) | :through_zone(_, _)
  ) {
    trouble = "broke a rule"
    none
  }

  if whole is some(route) {
    return "go on by {route.edges[driven.size..].map(edge => Int(edge))}"
  }

  place = driven.last().map(edge => router.network.edges[edge].to) else start
  route = way_on(router, place, driven, finish) else return "the finish can't be reached"
  "{trouble}, so go on by {route.edges.map(edge => Int(edge))}"
}

fn main() {
  var network = Network.new()
  nodes = List.filled_by(5, _ => network.add_node())
  for (from, to, cost) in [(0, 1, 10), (1, 2, 10), (2, 3, 10), (2, 4, 5), (4, 3, 10)] {
    network.add_edge(nodes[from], nodes[to], cost)
  }

  network.ban([EdgeId(1), EdgeId(2)])
  driven = [EdgeId(0), EdgeId(1)]

  var with_zone = network, with_ban = network
  with_zone.add_zone([nodes[1], nodes[2]])
  with_ban.ban(driven)
  Console.print(advice(Router.new(with_zone), nodes[0], driven, nodes[3]))
  Console.print(advice(Router.new(with_ban), nodes[0], driven, nodes[3]))
  Console.print(advice(Router.new(network), nodes[0], driven, nodes[0]))
}
