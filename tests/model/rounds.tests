// Compares `cheapest_round` with the model.

import turnwise { CostOverflow, NoRound, NodeId, Round, Router }
import ../../core/driven { first_departure }
import ../../core/legs { cheapest_edges }
import ../../core/proofs/trips { Trip }
import ../../core/states { StateGraph }
import ../../core/ways_in { WaysIn }
import ./model { World, placements }
import ./worlds { five_worlds, rng_for, router_for }

// What made a case worth trying.
type Feature = stuck_later | overflow | dearer_first_leg | stop_put_off | penalty_across_stop

fn compare_round(
  world: World,
  router: Router,
  start: Int,
  stops: [Int],
  finish: Int,
) -> List<Feature> {
  (from, via, to) = (NodeId(start), stops.map(stop => NodeId(stop)), NodeId(finish))
  match world.best_round(start, stops, finish) {
    :stuck(leg) => {
      expect router.cheapest_round(from, via, to) fails NoRound { leg: named } and named == leg
      if leg > 0 { [:stuck_later] } else { [] }
    }
    :best((cost, _)) if cost > Int.max_value() => {
      expect router.cheapest_round(from, via, to) fails CostOverflow {}
      [:overflow]
    }
    :best(score) => {
      round = router.cheapest_round(from, via, to)
      links = round.route.edges.map(edge => Int(edge))
      nodes = [start] + links.map(link => world.links[link].to)
      expect (i128(round.route.cost), Int(links.size)) == score and nodes.last() == finish
      expect world.leg_costs(start, links, round.positions)
        == round.leg_costs.map(cost => i128(cost))
      if stops.is_empty() { expect router.cheapest(from, to) == round.route }

      ways = placements(nodes, stops)
      earliest = ways.first_where(way => world.leg_costs(start, links, way) is not none)
      expect earliest == round.positions
      features_of(router, round, ways[0])
    }
  }
}

fn features_of(router: Router, round: Round, first_passes: [Int]) -> List<Feature> {
  var features = List<Feature>()
  first = round.positions.first() else return features
  if round.positions != first_passes { features.push(:stop_put_off) }
  nodes = round.route.nodes
  if router.cheapest(nodes[0], nodes[first])?.cost != round.leg_costs[0] {
    features.push(:dearer_first_leg)
  }

  for penalty in round.route.penalties {
    size = router.network.rules[penalty.rule].edges.size
    if penalty.step < first < penalty.step + size { features.push(:penalty_across_stop) }
  }

  features
}

// Tries rounds of 0 to 7 stops on five kinds of network.
fn compare_rounds(seed: u64) -> List<Feature> {
  var rng = rng_for(:rounds, seed), features = List<Feature>()
  for world in five_worlds(seed) {
    router = router_for(world)
    for stop_count in 0..8 {
      var nodes = List.filled_by(stop_count + 2, _ => Int(rng.below(world.node_count)))

      // Most links lead to a higher node, so sorted stops can more often be served.
      if rng.below(2) == 0 { nodes.sort() }
      features.append(
        compare_round(world, router, nodes[0], nodes[1..stop_count + 1], nodes[stop_count + 1])
      )
    }
  }

  features
}

test "a round agrees with the model on its cost, its legs, its positions and its failure" (
  seed: u64,
) {
  _ = compare_rounds(seed)
}

test "the model agrees on 40,000 fixed rounds, which have plenty of hard cases" {
  set_time_limit(120s)
  var features = List<Feature>()
  for seed in 0..u64(1000) { features.append(compare_rounds(seed)) }
  for wanted in [Feature.stuck_later, :overflow, :dearer_first_leg, :penalty_across_stop] {
    expect features.count(feature => feature == wanted) > 100
  }
}

// With the usual effort, a leg on so small a network finds every way into its stop.
test "the model agrees on 20,000 fixed rounds whose legs guess as soon as they may" {
  set_time_limit(120s)
  for seed in 0..u64(1000) {
    var rng = rng_for(:guessing_rounds, seed)
    for world in five_worlds(seed) {
      network = router_for(world).network
      graph = StateGraph.new(network)
      ways_in = WaysIn.new(network, graph)
      for stop_count in [1, 2, 4, 8] {
        (start, finish) = (rng.below(world.node_count), rng.below(world.node_count))
        stops = List.filled_by(stop_count, _ => Int(rng.below(world.node_count)))
        (from, via, to) = (NodeId(start), stops.map(stop => NodeId(stop)), NodeId(finish))
        best = world.best_round(start, stops, finish)
        trip: ProofOnly<Trip> =
          proof_only(Trip { network, start: from, driven: [], stops: via, finish: to })
        first = first_departure(trip, proof_only(graph), from)
        edges = cheapest_edges(network, graph, ways_in, trip, first, via, to, 1) catch failure {
          expect best == :stuck(failure.leg)
          continue
        }

        links = edges.map(edge => Int(edge))
        cost =
          (World { ..world, zones: [] }).cost_along(start, links) else panic("no ban is driven")
        if best is :best((least, _)) and least > Int.max_value() {
          expect cost > Int.max_value()
        } else {
          expect best == :best((cost, links.size))
        }
      }
    }
  }
}

// Random stops seldom have to be put off, so these are at the junctions, which routes pass twice.
test "the model agrees on 20,000 fixed rounds, in which many stops wait for a later pass" {
  set_time_limit(120s)
  var features = List<Feature>()
  for seed in 0..u64(1000) {
    var rng = rng_for(:waiting_stops, seed)
    world = worlds.with_dead_ends(seed)
    router = router_for(world)
    for _ in 0..20 {
      stops = List.filled_by(1 + rng.below(3), _ => Int(rng.below(2)))
      features.append(compare_round(world, router, 2 + rng.below(5), stops, 2 + rng.below(5)))
    }
  }

  expect features.count(feature => feature == :stop_put_off) > 100
}
