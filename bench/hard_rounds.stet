// Times the rounds of errands.stet that have nearby stops.

import turnwise { Router }
import ./errands { Errand, along_an_avenue, between_two_cities, with_a_long_way_round }
import ./grid { Streets }

fn time_errand(title: Str, take errand: Errand) {
  router = Router.new(take errand.network)
  began = Clock.monotonic()
  route = router.cheapest_round(errand.start, errand.stops, errand.finish).route
  took = Clock.monotonic() - began
  Console.print("{title}: {route.edges.size} edges, costing {route.cost}, in {took}")
}

fn main() {
  for streets in Streets.all {
    time_errand("{streets.name}, two cities", between_two_cities(streets))
    time_errand("{streets.name}, avenue", along_an_avenue(streets, :penalty(5), 95))
    time_errand("{streets.name}, banned avenue", along_an_avenue(streets, :ban, 95))
    time_errand("{streets.name}, westward", along_an_avenue(streets, :penalty(5), 95).reversed())
    time_errand("{streets.name}, long way round", with_a_long_way_round(streets))
  }
}
