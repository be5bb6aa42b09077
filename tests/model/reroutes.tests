// Compares `reroute` with the model.

import turnwise { CostOverflow, EdgeId, NodeId, Router, Violation }
import ./assess { priced }
import ./model { Verdict, World }
import ./worlds { five_worlds, random_walk, rng_for, router_for }

// What came of a reroute.
type Rerouted =
  | refused(Verdict)
  | no_way_on
  | shut_in  // There's no way on, though there's a route from the vehicle's place.
  | overflow
  | arrived
  | as_if_fresh
  | bound_by_history  // The way on isn't the cheapest route from the vehicle's place.

// Compares the ways on from these links to every node.
fn compare_reroutes(world: World, router: Router, start: Int, links: [Int]) -> List<Rerouted> {
  (from, driven) = (NodeId(start), links.map(link => EdgeId(link)))
  verdict = world.verdict(start, links)
  if verdict is :gap | :through_zone | :banned {
    _ = router.assess(from, driven) catch Violation(expected) {
      for finish in 0..world.node_count {
        expect router.reroute(from, driven, NodeId(finish)) fails Violation(named)
          and named == expected
      }

      return [:refused(verdict)]
    }
  }

  (past, paid) = world.drive(world.past_at(start), links) else panic("the links are legal")
  ends = world.best_after([(past, (paid, links.size))])
  fresh = world.best_from(past.node)
  var outcomes = List<Rerouted>()
  for finish in 0..world.node_count {
    best = ends.filter_map((end, score) => if end.node == finish { score } else { none }).min()
    if best is some((cost, _)) and cost > Int.max_value() {
      expect router.reroute(from, driven, NodeId(finish)) fails CostOverflow {}
      outcomes.push(:overflow)
      continue
    }

    found = router.reroute(from, driven, NodeId(finish))
    expect found.map(route => (i128(route.cost), Int(route.edges.size))) == best
    route = found else {
      outcomes.push(if fresh.has(finish) { :shut_in } else { :no_way_on })
      continue
    }

    expect route.edges.starts_with(driven) and route.nodes.last() == NodeId(finish)
    expect world.verdict(start, route.edges.map(edge => Int(edge))) == priced(route)
    if past.node == finish {
      expect route.edges == driven
      outcomes.push(:arrived)
    } else if fresh.get(finish) == (route.cost - paid, route.edges.size - links.size) {
      outcomes.push(:as_if_fresh)
    } else {
      outcomes.push(:bound_by_history)
    }
  }

  outcomes
}

// Drives up to 8 links at random, on five kinds of network.
fn compare_trips(seed: u64) -> List<Rerouted> {
  var rng = rng_for(:reroutes, seed), outcomes = List<Rerouted>()
  for world in five_worlds(seed) {
    router = router_for(world)
    for size in 1..=8 {
      var links = random_walk(world, edit rng, size)
      start = world.links[links[0]].from
      if rng.below(8) == 0 { links.push(rng.below(world.links.size)) }
      outcomes.append(compare_reroutes(world, router, start, links))
    }
  }

  outcomes
}

test "a reroute agrees with the model on its cost, its penalties and its failure" (seed: u64) {
  _ = compare_trips(seed)
}

test "the model agrees on 40,000 fixed trips under way, each rerouted to every node" {
  set_time_limit(120s)
  var outcomes = List<Rerouted>()
  for seed in 0..u64(1000) { outcomes.append(compare_trips(seed)) }
  for wanted in [Rerouted.no_way_on, :shut_in, :overflow, :arrived, :bound_by_history] {
    expect outcomes.count(outcome => outcome == wanted) > 1000
  }

  for fault in [Verdict.gap, :through_zone, :banned] {
    expect outcomes.count(outcome => outcome == :refused(fault)) > 1000
  }
}
