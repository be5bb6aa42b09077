// Compares `way_on`, from demo/recovery.stet, with the model.

import turnwise { EdgeId, NodeId, Router }
import ../../demo/recovery { way_on }
import ./model { Past, Sequence, World }
import ./worlds { random_walk, rng_for, router_for }

// Compares README.md's way on, for a driver who may have broken any rule, to every node. Returns
// how many of those had to avoid a ban that the links had begun.
fn compare_ways_on(world: World, router: Router, links: [Int]) -> Int {
  (start, place) = (world.links[links[0]].from, world.links[links[links.size - 1]].to)
  driven = links.map(link => EdgeId(link))
  only_bans = World { ..world, rules: world.rules.filter(rule => rule.penalty is none) }
  past = Past { ..world.past_at(place), latest_links: links }
  ends = only_bans.best_after([(past, (0, 0))])
  var diverted = 0
  for finish in 0..world.node_count {
    best = ends.filter_map((end, score) => if end.node == finish { score } else { none }).min()
    found = way_on(router, NodeId(place), driven, NodeId(finish))
    expect (found is none) == (best is none)
    way = found else continue
    if way != router.cheapest(NodeId(place), NodeId(finish)) { diverted += 1 }
    if only_bans == world { expect (i128(way.cost), Int(way.edges.size)) == best }

    onward = way.edges.map(edge => Int(edge))
    (arrived, _) = world.drive(past, onward) else panic("the way on is legal")
    expect arrived.node == finish

    // If the links are legal and there's no reroute, it's a zone that's in the way.
    if world.cost_along(start, links) is not none
        and router.reroute(NodeId(start), driven, NodeId(finish)) is none {
      expect world.verdict(start, links + onward) == :through_zone
    }
  }

  diverted
}

test "README.md's way on agrees with the model after 20,000 walks, legal or not" {
  set_time_limit(120s)
  var diverted = 0
  for seed in 0..u64(1000) {
    var rng = rng_for(:ways_on, seed)
    for drawn in [worlds.crowded(seed), worlds.with_dead_ends(seed)] {
      only_bans = World {
        ..drawn,
        rules: drawn.rules.map(rule => Sequence { ..rule, penalty: none }),
      }

      for world in [drawn, only_bans] {
        router = router_for(world)
        for size in 1..=5 {
          diverted += compare_ways_on(world, router, random_walk(world, edit rng, size))
        }
      }
    }
  }

  expect diverted > 1000
}
