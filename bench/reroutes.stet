// Times reroutes on a square grid of streets, beside a search from the vehicle's place plus a check
// of the driven edges. Its arguments are the number of junctions on a side, and of edges driven.

import random { Rng }
import turnwise { EdgeId, Network, NodeId, Router }
import ./grid { add_city }

// Returns a legal route of `size` random edges. It backs up at a banned turn, since a corner of the
// grid may have no other.
fn roam(router: Router, start: NodeId, size: Int, edit rng: Rng) -> List<EdgeId> {
  network = router.network
  var edges = List<EdgeId>()
  while edges.size < size {
    node = edges.last().map(last => network.edges[last].to) else start
    exits = network.nodes[node].exits
    edges.push(exits[rng.below(exits.size)])
    turn = edges.last_items(2)
    _ = router.assess(network.edges[turn[0]].from, turn) catch _ { edges.truncate(edges.size - 2) }
  }

  edges
}

// The least of a few runs, since the machine may be busy.
fn least_time<E>(work: fn() fails E) -> Duration fails E {
  var least = 24h
  for _ in 0..5 {
    began = Clock.monotonic()
    work()
    least = min(least, Clock.monotonic() - began)
  }

  least
}

fn time_reroute(router: Router, title: Str, start: NodeId, driven: [EdgeId], finish: NodeId) {
  whole = least_time(() => {
    _ = router.reroute(start, driven, finish) else panic("the vehicle can get to its finish")
  })

  by_hand = least_time(() => {
    so_far = router.assess(start, driven)
    _ = router.cheapest(so_far.nodes[driven.size], finish)
  })

  percent = 100 * whole.micros() / max(by_hand.micros(), 1)
  Console.print("{title}: {whole} against {by_hand}, which is {percent} %")
}

fn main() -> u8 {
  side = Env.args().get(0)?.to_int() else 0
  size = Env.args().get(1)?.to_int() else 0
  if side < 30 or size < 1 {
    Log.line("give the number of junctions on a side, which is at least 30, and of edges driven")
    return 2
  }

  var network = Network.new(), rng = random.new(1)
  grid = add_city(edit network, side, :uneven, edit rng)
  router = Router.new(network)
  start = grid.junction(side / 2, side / 2)
  for driven in [roam(router, start, 100, edit rng), roam(router, start, size, edit rng)] {
    place = Int(router.network.edges[driven[driven.size - 1]].to)
    (row, column) = (place / side, place % side)
    near = grid.junction(if row < 20 { row + 20 } else { row - 20 }, column)
    far = grid.junction((row + side / 2) % side, (column + side / 2) % side)
    time_reroute(router, "{driven.size} driven, then 20 blocks", start, driven, near)
    time_reroute(router, "{driven.size} driven, then half the map", start, driven, far)
  }

  0
}
