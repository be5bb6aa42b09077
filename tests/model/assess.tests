// Compares `assess` and `assess_round` with the model.

import turnwise { CostOverflow, EdgeId, NodeId, Route, Router, Violation }
import ./model { Verdict, World }
import ./worlds { random_walk, rng_for, router_for }

fn assessed(router: Router, start: Int, links: [Int]) -> Verdict {
  route = router.assess(NodeId(start), links.map(link => EdgeId(link))) catch e {
    return match e {
      CostOverflow(_) => :overflow
      Violation(:gap(_)) => :gap
      Violation(:through_zone(_, _)) => :through_zone
      Violation(:banned(_, _)) => :banned
      Violation(:unknown_start | :unknown_edge(_)) => panic("the walk is in the network")
      Violation(:misplaced_stop(_)) => panic("the walk has no stops")
    }
  }

  priced(route)
}

pub fn priced(route: Route) -> Verdict {
  :priced(route.cost, route.penalties.map(penalty => (Int(penalty.step), Int(penalty.rule))))
}

test "assessing any walk agrees with the model, on its cost, its penalties and its kind of fault" {
  set_time_limit(120s)
  var verdicts = List<Verdict>()
  for seed in 0..u64(1000) {
    var rng = rng_for(:assessed_routes, seed)
    for world in [
      worlds.crowded(seed),
      worlds.with_long_rules(seed),
      worlds.with_huge_costs(seed),
    ] {
      router = router_for(world)
      for size in 1..16 {
        var links = random_walk(world, edit rng, size)
        start = world.links[links[0]].from
        if rng.below(8) == 0 { links.push(rng.below(world.links.size)) }
        verdict = world.verdict(start, links)
        expect assessed(router, start, links) == verdict
        verdicts.push(verdict)
      }
    }
  }

  expect verdicts.count(verdict => verdict is :priced(_, penalties) and penalties.size > 1) > 500
  for fault in [Verdict.overflow, :gap, :through_zone, :banned] {
    expect verdicts.count(verdict => verdict == fault) > 500
  }
}

test "assessing any round agrees with the model, on its legs and its kind of fault" {
  set_time_limit(120s)
  var opened = 0
  for seed in 0..u64(2000) {
    var rng = rng_for(:assessed_rounds, seed)
    world = worlds.crowded(seed)
    (router, without_rules) = (router_for(world), World { ..world, rules: [] })
    for size in 1..=10 {
      links = random_walk(world, edit rng, size)
      (start, edges) = (world.links[links[0]].from, links.map(link => EdgeId(link)))
      positions = List.filled_by(rng.below(5), _ => Int(rng.below(links.size + 1))).sorted()
      if world.leg_costs(start, links, positions) is some(costs) {
        round = router.assess_round(NodeId(start), edges, positions)
        expect round.leg_costs.map(cost => i128(cost)) == costs
        if world.cost_along(start, links) is none { opened += 1 }
      } else if without_rules.leg_costs(start, links, positions) is none {
        expect router.assess_round(NodeId(start), edges, positions) fails :through_zone(_, _)
      } else {
        expect router.assess_round(NodeId(start), edges, positions) fails :banned(_, _)
      }
    }
  }

  expect opened > 100
}
