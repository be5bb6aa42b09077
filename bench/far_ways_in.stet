// Times the rounds of errands.stet whose nearby stops each have a way in that's hard to reach.

import ./errands { along_an_avenue, between_two_cities, with_a_long_way_round }
import ./grid { Streets }
import ./timing { time_errand }

fn main() {
  for streets in Streets.all {
    time_errand("{streets.name}, two cities", between_two_cities(streets))
    time_errand("{streets.name}, avenue", along_an_avenue(streets, :penalty(5), 95))
    time_errand("{streets.name}, banned avenue", along_an_avenue(streets, :ban, 95))
    time_errand("{streets.name}, westward", along_an_avenue(streets, :penalty(5), 95).reversed())
    time_errand("{streets.name}, long way round", with_a_long_way_round(streets))
  }
}
