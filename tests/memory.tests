// Plans rounds of long legs, under a limit on the memory that the call may add to the router's.

import random
import tasks
import turnwise { Network, Route, Router }
import ../bench/errands { Errand, all_over_a_city, between_two_yards }
import ../bench/grid { add_city }

fn plan_within(megabytes: Int, errand: Errand) -> Route {
  router = Router.new(errand.network)
  tasks.isolated(limits: tasks.Limits { memory: megabytes << 20 }, () => {
    router.cheapest_round(errand.start, errand.stops, errand.finish).route
  })
}

test "100 stops at opposite corners by turns" {
  var network = Network.new(), rng = random.new(1)
  city = add_city(edit network, 100, :even, edit rng)
  (start, finish) = (city.junction(0, 0), city.junction(99, 99))
  stops = List.filled_by(100, at => if at % 2 == 0 { finish } else { start })
  route = plan_within(20, Errand { network, start, stops, finish })
  expect route.edges.size == 19_998 and route.cost == 599_940
}

test "300 stops from all over a city" {
  expect plan_within(20, all_over_a_city(100, 300)).edges.size > 15_000
}

test "100 stops at two yards that are very dear to enter" {
  expect plan_within(20, between_two_yards(100, 100)).cost == 101 * 20_090
}
