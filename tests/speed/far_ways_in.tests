// Plans rounds whose stops each have a way in that's hard to reach. It's Stet's limit on a test's
// time that catches a search of the whole map for each, so don't lift that with `set_time_limit`.

import turnwise { Effect, Round }
import ../../bench/errands {
  along_an_avenue, between_two_cities, on_a_toll_road, with_a_long_way_round,
}

fn expect_route(round: Round, edge_count: Int, cost: Int, penalty_steps: [Int]) {
  expect round.route.edges.size == edge_count
  expect round.route.cost == cost
  expect round.route.penalties.map(penalty => Int(penalty.step)) == penalty_steps
}

test "stops on the road between two cities" {
  expect_route(between_two_cities(:even).plan(), 1000, 30_000, [])
}

test "a toll that can't be avoided is charged to the leg that completes its road" {
  round = on_a_toll_road(50_000, 1).plan()
  expect_route(round, 1000, 80_000, [0])
  expect round.leg_costs == [30, 79_970]
}

test "stops along an avenue whose long rule is never triggered" {
  effect = each(Effect.penalty(5), :ban)
  expect_route(along_an_avenue(:even, effect, 95).plan(), 404, 12_120, [])
}

test "stops along an avenue, against the direction of its long rule" {
  expect_route(along_an_avenue(:even, :penalty(5), 95).reversed().plan(), 404, 12_120, [])
}

test "the avenue's penalty is paid by a round that drives all of it" {
  expect_route(along_an_avenue(:even, :penalty(5), 0).plan(), 499, 14_975, [0])
}

test "a round leaves the avenue once, to avoid its ban or a dear penalty" {
  effect = each(Effect.penalty(100), :ban)
  expect_route(along_an_avenue(:even, effect, 0).plan(), 501, 15_030, [])
}

test "stops on a road with a long way round" {
  expect_route(with_a_long_way_round(:even).plan(), 651, 19_530, [])
}

test "the long way round is taken three times if it's the only way" {
  var errand = with_a_long_way_round(:even)
  last = errand.stops[99]
  onward = errand.network.nodes[last].exits[1]
  errand.network.ban([onward])
  errand.stops.truncate(2)
  round = errand.plan()
  expect_route(round, 2802, 383_970, [])
  expect round.route.edges.count(edge => errand.network.edges[edge].cost == 100_000) == 3
}
