// Compares `cheapest` with the model.

import turnwise { CostOverflow, NodeId, Route }
import ./model { World }
import ./worlds { router_for }

// Returns the routes between all pairs of nodes, once they have matched the model.
fn compared_routes(world: World) -> List<Route> {
  var routes = List<Route>()
  router = router_for(world)
  for start in 0..world.node_count {
    best = world.best_from(start)
    for finish in 0..world.node_count {
      if best.get(finish) is some((cost, _)) and cost > Int.max_value() {
        expect router.cheapest(NodeId(start), NodeId(finish)) fails CostOverflow {}
        continue
      }

      found = router.cheapest(NodeId(start), NodeId(finish))
      expect found.map(route => (i128(route.cost), Int(route.edges.size))) == best.get(finish)
      if found is some(route) { routes.push(route) }
    }
  }

  routes
}

test "a route is found whenever there is one, and none is cheaper" (seed: u64) {
  _ = compared_routes(worlds.crowded(seed))
  _ = compared_routes(worlds.with_wide_zones(seed))
  _ = compared_routes(worlds.with_wide_zones_and_rules(seed))
  _ = compared_routes(worlds.with_long_rules(seed))
  _ = compared_routes(worlds.with_huge_costs(seed))
}

test "the model agrees on 10,000 fixed networks, which have plenty of hard cases" {
  set_time_limit(120s)
  var passing_twice = 0, penalized_twice = 0
  for seed in 0..10_000 {
    routes = compared_routes(worlds.crowded(u64(seed)))
    passing_twice += routes.count(route => Set.of(route.nodes).size < route.nodes.size)
    penalized_twice += routes.count(route => route.penalties.size > 1)
  }

  expect passing_twice > 500 and penalized_twice > 500
}

test "the model agrees on 500 fixed networks whose zones overlap widely" {
  for seed in 0..500 { _ = compared_routes(worlds.with_wide_zones(u64(seed))) }
}

test "the model agrees on 500 fixed networks that have rules among their wide zones" {
  set_time_limit(120s)
  var penalized = 0
  for seed in 0..500 {
    routes = compared_routes(worlds.with_wide_zones_and_rules(u64(seed)))
    penalized += routes.count(route => not route.penalties.is_empty())
  }

  expect penalized > 500
}

test "the model agrees on 2,000 fixed networks with rules of up to 12 edges" {
  set_time_limit(120s)
  var sizes_charged = List<Int>()
  for seed in 0..2000 {
    world = worlds.with_long_rules(u64(seed))
    for route in compared_routes(world) {
      for penalty in route.penalties {
        sizes_charged.push(world.rules[Int(penalty.rule)].links.size)
      }
    }
  }

  expect sizes_charged.count(size => size > 4) > 500
  expect sizes_charged.count(size => size > 8) > 50
}

test "the model agrees on 4,000 fixed networks whose costs are near overflow" {
  set_time_limit(120s)
  var costs = List<i128>()
  for seed in 0..4000 {
    world = worlds.with_huge_costs(u64(seed))
    _ = compared_routes(world)
    for _, (cost, _) in world.best_from(0) { costs.push(cost) }
  }

  most = i128(Int.max_value())
  expect costs.has(most) and costs.has(most + 1)
  expect costs.count(cost => most < cost < u64.max_value()) > 100
  expect costs.count(cost => cost > u64.max_value()) > 100
}
