// Measures the time and the memory of a round whose legs each search much of a 500 by 500 grid. Its
// arguments are "city", "yards" or "toll", and the number of stops.

import unix
import ./errands { all_over_a_city, between_two_yards, on_a_toll_road, road_size }
import ./timing { time_errand }

fn main() -> u8 {
  kind = Env.args().first() else ""
  stop_count = Env.args().get(1)?.to_int() else -1
  errand = match kind {
    "city" if stop_count >= 0 => all_over_a_city(500, stop_count)
    "yards" if stop_count >= 0 => between_two_yards(500, stop_count)
    "toll" if 0 <= stop_count <= road_size => on_a_toll_road(50_000, stop_count)
    else => {
      Log.line("give \"city\", \"yards\" or \"toll\", and the number of stops")
      return 2
    }
  }

  time_errand("{kind}, with {stop_count.with_noun("stop", "stops")}", errand)
  :ok(_, _, peak) = Process.resource_usage() else panic("a process can measure itself")
  Console.print("peak memory: {peak >> 20} MB")
  0
}
