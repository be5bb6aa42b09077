// Times rounds on a square grid of streets. Its arguments are the number of junctions on a side,
// and the number of stops.

import random
import turnwise { Network, NodeId, Router }
import ./grid { add_city }
import ./timing { time_round }

// The first and last of the nodes are the start and the finish.
fn time_through(router: Router, title: Str, nodes: [NodeId]) {
  time_round(title, router, nodes[0], nodes[1..nodes.size - 1], nodes[nodes.size - 1])
}

fn main() -> u8 {
  side = Env.args().get(0)?.to_int() else 0
  stop_count = Env.args().get(1)?.to_int() else -1
  if side < 30 or stop_count < 0 {
    Log.line(
      "give the number of junctions on a side, which is at least 30, and the number of stops"
    )
    return 2
  }

  var network = Network.new(), rng = random.new(1)
  grid = add_city(edit network, side, :uneven, edit rng)
  router = Router.new(network)
  count = stop_count + 2
  time_through(router, "within 20 blocks", grid.wander(count, 20, edit rng))
  time_through(router, "within 1 block", grid.wander(count, 1, edit rng))

  middle = side / 2
  far_apart = [grid.junction(middle - 10, middle - 10), grid.junction(middle + 10, middle + 10)]
  time_through(router, "20 blocks diagonally", List.filled_by(count, at => far_apart[at % 2]))
  time_through(router, "at a corner", List.filled_by(count, at => grid.junction(0, at % 3)))
  0
}
