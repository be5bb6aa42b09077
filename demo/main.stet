// Drives through a small town, and shows how the route changes as the council adds rules. The
// numbers are seconds, and every street is two-way.
//
//              Station ---40--- Gardens
//                 |                |
//                 60               50
//                 |                |
//   Home --60-- Cross -----30---- Mill
//                 |                |
//                 30               30
//                 |                |
//               Market ----40---- Quay

import turnwise { EdgeId, Network, NodeId, Router, RuleId }

type Place = home | cross | station | gardens | mill | quay | market

type Town {
  network: Network = Network.new(),
  nodes: Map<Place, NodeId> = Map(),
  edges: Map<(Place, Place), EdgeId> = Map(),
  reasons: Map<RuleId, Text> = Map(),
}

fn Town.new() -> Town {
  var town = Town {}
  for place in Place.all { town.nodes[place] = town.network.add_node() }
  town.add_street(:home, :cross, 60)
  town.add_street(:cross, :station, 60)
  town.add_street(:cross, :mill, 30)
  town.add_street(:cross, :market, 30)
  town.add_street(:mill, :quay, 30)
  town.add_street(:market, :quay, 40)
  town.add_street(:mill, :gardens, 50)
  town.add_street(:gardens, :station, 40)
  town
}

// A street is an edge in each direction, with no U-turn at either end.
fn Town.add_street(edit self, a: Place, b: Place, seconds: Int) {
  @edges[(a, b)] = @network.add_edge(@nodes[a], @nodes[b], seconds)
  @edges[(b, a)] = @network.add_edge(@nodes[b], @nodes[a], seconds)
  @network.ban(@way([a, b, a]))
  @network.ban(@way([b, a, b]))
}

// Returns the edges that lead through some places.
fn Town.way(self, places: [Place]) -> List<EdgeId> {
  List.filled_by(places.size - 1, at => @edges[(places[at], places[at + 1])])
}

fn Town.print_trip(self, title: Str, start: Place, finish: Place) {
  Console.print(title)

  // The rules change between trips here. While yours don't, keep one Router for all of them.
  router = Router.new(@network)
  route = router.cheapest(@nodes[start], @nodes[finish]) else {
    Console.print("  no legal route")
    return
  }

  names = route.nodes.map(node => Place.all[Int(node)].name)
  Console.print("  {names.join(" > ")}: {route.cost} s")
  for penalty in route.penalties {
    Console.print(
      "  including {penalty.cost} s for {@reasons[penalty.rule]}, from {names[penalty.step]}"
    )
  }
}

fn main() {
  var town = Town.new()
  town.print_trip("To the station", :home, :station)

  town.network.ban(town.way([:home, :cross, :station]))
  town.print_trip("With no left turn at the cross", :home, :station)

  town.network.add_zone([town.nodes[:gardens]])
  town.print_trip("With the gardens closed to through traffic", :home, :station)
  town.print_trip("Visitors to the gardens may still drive in", :home, :gardens)

  bridge = town.network.penalize(town.way([:mill, :quay, :market]), 45)
  town.reasons[bridge] = "the swing bridge"
  town.print_trip("With a wait for mill > quay > market", :home, :station)

  town.network.ban(town.way([:home, :cross, :market, :quay]))
  town.print_trip("With a ban on home > cross > market > quay", :home, :station)

  town.network.ban(town.way([:market, :cross, :station]))
  town.print_trip("With no way straight over the cross from the market", :home, :station)
}
