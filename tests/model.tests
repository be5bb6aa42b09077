// Compares the package with a slow model, on small networks that are crowded with rules and zones.
// The model has its own copy of the input, and calls nothing of the package's.

import random { Rng }
import turnwise { CostOverflow, EdgeId, Network, NoRound, NodeId, Round, Route, Router, Violation }
import ../core/driven { first_departure }
import ../core/legs { cheapest_edges }
import ../core/proofs/trips { Trip }
import ../core/states { StateGraph }
import ../core/ways_in { WaysIn }
import ../demo/recovery { way_on }

data Link { from: Int, to: Int, cost: Int }
data Sequence { links: List<Int>, penalty: Int? }  // With no penalty, it's a ban.

data World {
  node_count: Int,
  links: List<Link> = [],
  rules: List<Sequence> = [],
  zones: List<List<Int>> = [],
}

// What a stream of random numbers is drawn for.
type Purpose =
  | world
  | additions  // Rules or costs for a world that has been drawn already.
  | assessed_routes
  | assessed_rounds
  | waiting_stops
  | rounds
  | reroutes
  | guessing_rounds
  | ways_on

// One seed gives a world and all that's tried on it. Varying the seed keeps those later draws from
// repeating the ones that made the world. Any distinct values would do, but changing one changes
// the fixed cases that a test tries.
fn rng_for(purpose: Purpose, seed: u64) -> Rng {
  random.new(match purpose {
    // Assessing tries so many walks on each world that it can share the world's stream.
    :world | :assessed_routes => seed

    // The last two are tried only on worlds that have no additions.
    :additions | :assessed_rounds | :waiting_stops => ~seed
    :rounds => seed +% 1
    :reroutes => seed +% 2
    :guessing_rounds => seed +% 3
    :ways_on => seed +% 4
  })
}

fn World.crowded(seed: u64) -> World {
  var rng = rng_for(:world, seed)
  size = 2 + rng.below(7)
  var world = World { node_count: size }
  for _ in 0..size + rng.below(size + 4) {
    // Short links make for long routes.
    from = rng.below(size)
    to = (from + rng.below(4) - 1).floor_mod(size)
    world.links.push(Link { from, to, cost: rng.below(6) })
  }

  world.add_short_rules(edit rng)
  for _ in 0..rng.below(4) {
    world.zones.push(List.filled_by(rng.below(2 * size), _ => rng.below(size)))
  }

  world
}

// Each zone has all but a few nodes, so a route has to choose where to make its one trip outside.
fn World.with_wide_zones(seed: u64) -> World {
  var rng = rng_for(:world, seed)
  size = 12
  var world = World { node_count: size }
  for from in 0..size {
    for to in from + 1..min(from + 3, size) {
      world.links.push(Link { from, to, cost: rng.below(6) })
    }
  }

  for _ in 0..4 {
    world.zones.push(List.filled_by(size, node => node).filter(_ => rng.below(4) > 0))
  }

  world
}

fn World.with_wide_zones_and_rules(seed: u64) -> World {
  var world = World.with_wide_zones(seed), rng = rng_for(:additions, seed)
  world.add_short_rules(edit rng)
  world
}

// A ring with a few extra links. It has so few forks that routes often meet a long rule.
fn World.with_long_rules(seed: u64) -> World {
  var rng = rng_for(:world, seed)
  size = 6 + rng.below(8)
  var world = World { node_count: size }
  for from in 0..size {
    world.links.push(Link { from, to: (from + 1) % size, cost: rng.below(4) })
  }

  for _ in 0..3 {
    from = rng.below(size)
    world.links.push(Link {
      from,
      to: (from + 1 + rng.below(size - 2)) % size,
      cost: rng.below(12),
    })
  }

  for _ in 0..rng.below(40) { world.add_rule(edit rng, 3 + rng.below(10)) }
  world.zones.push(List.filled_by(rng.below(3), _ => rng.below(size)))
  world
}

// Sums of these costs fall on both sides of the largest Int, and of the largest u64.
fn World.with_huge_costs(seed: u64) -> World {
  var world = World.crowded(seed), rng = rng_for(:additions, seed)
  most = Int.max_value()
  costs = [0, 1, 2, most / 3, most / 2, most / 2 + 1, most - 1, most]
  for edit link in world.links { link.cost = costs[rng.below(costs.size)] }
  for edit rule in world.rules {
    if rule.penalty is not none { rule.penalty = costs[rng.below(costs.size)] }
  }

  world
}

// A tree of two-way streets. To get around a ban, a route has to turn back, often outside its zone.
fn World.with_dead_ends(seed: u64) -> World {
  var rng = rng_for(:world, seed), world = World { node_count: 7 }
  for node in 1..world.node_count {
    junction = rng.below(min(node, 2))
    world.links.push(Link { from: junction, to: node, cost: rng.below(9) })
    world.links.push(Link { from: node, to: junction, cost: rng.below(9) })
  }

  for first, link in world.links {
    for second in world.exits(link.to) {
      if world.links[second].to != link.from and rng.below(2) == 0 {
        world.rules.push(Sequence { links: [first, second], penalty: none })
      }
    }
  }

  world.zones.push(List.filled_by(7, _ => rng.below(world.node_count)))
  world
}

fn World.add_short_rules(edit self, edit rng: Rng) {
  for _ in 0..rng.below(20) { @add_rule(edit rng, 1 + max(rng.below(4), rng.below(3))) }
}

fn World.add_rule(edit self, edit rng: Rng, max_size: Int) {
  links = @random_walk(edit rng, max_size)
  @rules.push(Sequence { links, penalty: if rng.below(3) == 0 { none } else { rng.below(20) } })
}

fn World.random_walk(self, edit rng: Rng, max_size: Int) -> List<Int> {
  var walk: List<Int> = [rng.below(@links.size)]
  while walk.size < max_size {
    exits = @exits(@links[walk[walk.size - 1]].to)
    if exits.is_empty() { break }
    walk.push(exits[rng.below(exits.size)])
  }

  walk
}

fn World.exits(self, node: Int) -> List<Int> {
  List.filled_by(@links.size, link => link).filter(link => @links[link].from == node)
}

fn World.router(self) -> Router {
  var network = Network.new()
  for _ in 0..@node_count { _ = network.add_node() }
  for link in @links {
    network.add_edge(NodeId(link.from), NodeId(link.to), link.cost)
  }

  for zone in @zones { network.add_zone(zone.map(node => NodeId(node))) }
  for rule in @rules {
    edges = rule.links.map(link => EdgeId(link))
    if rule.penalty is some(cost) { network.penalize(edges, cost) } else { network.ban(edges) }
  }

  Router.new(network)
}

// All of a route's past that any rule could ask about, whether or not one does. For each zone,
// `stays` says in turn whether each stretch of the route was inside it.
data Past { node: Int, latest_links: List<Int>, stays: List<List<Bool>> }

fn World.past_at(self, start: Int) -> Past {
  Past { node: start, latest_links: [], stays: @zones.map(zone => [zone.has(start)]) }
}

// Returns the new past and what the step costs, or none if it's illegal.
fn World.step(self, past: Past, link: Int) -> (Past, i128)? {
  taken = past.latest_links + [link]
  var cost = i128(@links[link].cost), longest_rule = 1
  for rule in @rules {
    longest_rule = max(longest_rule, rule.links.size)
    if taken.ends_with(rule.links) { cost += try rule.penalty }
  }

  node = @links[link].to
  var stays = past.stays
  for at, zone in @zones {
    stays[at].push(zone.has(node))
    stays[at].dedup()
    if stays[at].ends_with([false, true, false]) { return none }
  }

  (Past { node, latest_links: taken.last_items(longest_rule - 1), stays }, cost)
}

type Score = (i128, Int)  // A route's cost, and its number of links.

// Returns the least score for each past that one leg can lead to, from any of these.
fn World.best_after(self, starts: [(Past, Score)]) -> Map<Past, Score> {
  var by_past = Map<Past, Score>(), waiting = Deque<(Past, Score)>()
  for start in starts { waiting.push_back(start) }
  while waiting.pop_front() is some((past, score)) {
    if by_past.get(past) is some(best) and best <= score { continue }
    by_past[past] = score
    for link in @exits(past.node) {
      (next, cost) = @step(past, link) else continue
      waiting.push_back((next, (score.0 + cost, score.1 + 1)))
    }
  }

  by_past
}

// Returns the least score for each node that a legal route reaches.
fn World.best_from(self, start: Int) -> Map<Int, Score> {
  var by_node = Map<Int, Score>()
  for past, score in @best_after([(@past_at(start), (0, 0))]) {
    if score < by_node.get_or_insert(past.node, score) { by_node[past.node] = score }
  }

  by_node
}

// Returns the routes between all pairs of nodes, once they have matched the model.
fn compared_routes(world: World) -> List<Route> {
  var routes = List<Route>()
  router = world.router()
  for start in 0..world.node_count {
    best = world.best_from(start)
    for finish in 0..world.node_count {
      if best.get(finish) is some((cost, _)) and cost > Int.max_value() {
        expect router.cheapest(NodeId(start), NodeId(finish)) fails CostOverflow {}
        continue
      }

      found = router.cheapest(NodeId(start), NodeId(finish))
      expect found.map(route => (i128(route.cost), Int(route.edges.size))) == best.get(finish)
      if found is some(route) { routes.push(route) }
    }
  }

  routes
}

test "a route is found whenever there is one, and none is cheaper" (seed: u64) {
  _ = compared_routes(World.crowded(seed))
  _ = compared_routes(World.with_wide_zones(seed))
  _ = compared_routes(World.with_wide_zones_and_rules(seed))
  _ = compared_routes(World.with_long_rules(seed))
  _ = compared_routes(World.with_huge_costs(seed))
}

test "the model agrees on 10,000 fixed networks, which have plenty of hard cases" {
  set_time_limit(120s)
  var passing_twice = 0, penalized_twice = 0
  for seed in 0..10_000 {
    routes = compared_routes(World.crowded(u64(seed)))
    passing_twice += routes.count(route => Set.of(route.nodes).size < route.nodes.size)
    penalized_twice += routes.count(route => route.penalties.size > 1)
  }

  expect passing_twice > 500 and penalized_twice > 500
}

test "the model agrees on 500 fixed networks whose zones overlap widely" {
  for seed in 0..500 { _ = compared_routes(World.with_wide_zones(u64(seed))) }
}

test "the model agrees on 500 fixed networks that have rules among their wide zones" {
  set_time_limit(120s)
  var penalized = 0
  for seed in 0..500 {
    routes = compared_routes(World.with_wide_zones_and_rules(u64(seed)))
    penalized += routes.count(route => not route.penalties.is_empty())
  }

  expect penalized > 500
}

test "the model agrees on 2,000 fixed networks with rules of up to 12 edges" {
  set_time_limit(120s)
  var sizes_charged = List<Int>()
  for seed in 0..2000 {
    world = World.with_long_rules(u64(seed))
    for route in compared_routes(world) {
      for penalty in route.penalties {
        sizes_charged.push(world.rules[Int(penalty.rule)].links.size)
      }
    }
  }

  expect sizes_charged.count(size => size > 4) > 500
  expect sizes_charged.count(size => size > 8) > 50
}

test "the model agrees on 4,000 fixed networks whose costs are near overflow" {
  set_time_limit(120s)
  var costs = List<i128>()
  for seed in 0..4000 {
    world = World.with_huge_costs(u64(seed))
    _ = compared_routes(world)
    for _, (cost, _) in world.best_from(0) { costs.push(cost) }
  }

  most = i128(Int.max_value())
  expect costs.has(most) and costs.has(most + 1)
  expect costs.count(cost => most < cost < u64.max_value()) > 100
  expect costs.count(cost => cost > u64.max_value()) > 100
}

// Each penalty is a step and a rule.
type Verdict =
  | priced(cost: i128, penalties: List<(Int, Int)>)
  | overflow
  | gap
  | through_zone
  | banned

// Returns the past that the links lead to and what they cost, or none if a step is illegal.
fn World.drive(self, from: Past, links: [Int]) -> (Past, i128)? {
  var past = from, total = i128(0)
  for link in links {
    (next, cost) = try @step(past, link)
    past = next
    total += cost
  }

  (past, total)
}

fn World.cost_along(self, start: Int, links: [Int]) -> i128? {
  @drive(@past_at(start), links).map(driven => driven.1)
}

fn World.verdict(self, start: Int, links: [Int]) -> Verdict {
  nodes = [start] + links.map(link => @links[link].to)
  for step, link in links {
    if @links[link].from != nodes[step] { return :gap }
  }

  if (World { ..self, rules: [] }).cost_along(start, links) is none { return :through_zone }
  cost = @cost_along(start, links) else return :banned
  if cost > Int.max_value() { return :overflow }

  var penalties = List<(Int, Int)>()
  for step in 0..links.size {
    for id, rule in @rules {
      if links[step..].starts_with(rule.links) { penalties.push((step, id)) }
    }
  }

  :priced(cost, penalties)
}

fn assessed(router: Router, start: Int, links: [Int]) -> Verdict {
  route = router.assess(NodeId(start), links.map(link => EdgeId(link))) catch e {
    return match e {
      CostOverflow(_) => :overflow
      Violation(:gap(_)) => :gap
      Violation(:through_zone(_, _)) => :through_zone
      Violation(:banned(_, _)) => :banned
      Violation(:unknown_start | :unknown_edge(_)) => panic("the walk is in the network")
      Violation(:misplaced_stop(_)) => panic("the walk has no stops")
    }
  }

  priced(route)
}

fn priced(route: Route) -> Verdict {
  :priced(route.cost, route.penalties.map(penalty => (Int(penalty.step), Int(penalty.rule))))
}

test "assessing any walk agrees with the model, on its cost, its penalties and its kind of fault" {
  set_time_limit(120s)
  var verdicts = List<Verdict>()
  for seed in 0..u64(1000) {
    var rng = rng_for(:assessed_routes, seed)
    for world in [World.crowded(seed), World.with_long_rules(seed), World.with_huge_costs(seed)] {
      router = world.router()
      for size in 1..16 {
        var links = world.random_walk(edit rng, size)
        start = world.links[links[0]].from
        if rng.below(8) == 0 { links.push(rng.below(world.links.size)) }
        verdict = world.verdict(start, links)
        expect assessed(router, start, links) == verdict
        verdicts.push(verdict)
      }
    }
  }

  expect verdicts.count(verdict => verdict is :priced(_, penalties) and penalties.size > 1) > 500
  for fault in [Verdict.overflow, :gap, :through_zone, :banned] {
    expect verdicts.count(verdict => verdict == fault) > 500
  }
}

// A new leg keeps the latest links, and starts afresh in the zones.
fn World.after_stop(self, past: Past) -> Past {
  Past { ..@past_at(past.node), latest_links: past.latest_links }
}

type Outcome = best(Score) | stuck(leg: Int)

// Drives each leg in every legal way, from every way that the one before could have ended.
fn World.best_round(self, start: Int, stops: [Int], finish: Int) -> Outcome {
  var ends: List<(Past, Score)> = [(@past_at(start), (0, 0))]
  for leg, target in stops + [finish] {
    reached = @best_after(ends).filter((past, _) => past.node == target)
    if reached.is_empty() { return :stuck(leg) }
    ends = reached.map((past, score) => (@after_stop(past), score))
  }

  :best(ends.map(end => end.1).min() else panic("the last leg was driven"))
}

// Returns none if a step is illegal.
fn World.leg_costs(self, start: Int, links: [Int], positions: [Int]) -> List<i128>? {
  var past = @past_at(start), costs = List<i128>(), driven = 0
  for end in positions + [links.size] {
    (next, cost) = try @drive(past, links[driven..end])
    costs.push(cost)
    past = @after_stop(next)
    driven = end
  }

  costs
}

// Returns every way to serve the stops along these nodes, by the first stop, then the second...
fn placements(nodes: [Int], stops: [Int]) -> List<List<Int>> {
  var ways: List<List<Int>> = [[]]
  for stop in stops {
    passes = List.filled_by(nodes.size, at => Int(at)).filter(at => nodes[at] == stop)
    ways =
      ways.flat_map(way => passes.filter(at => at >= (way.last() else 0)).map(at => way + [at]))
  }

  ways
}

// What made a case worth trying.
type Feature = stuck_later | overflow | dearer_first_leg | stop_put_off | penalty_across_stop

fn compare_round(
  world: World,
  router: Router,
  start: Int,
  stops: [Int],
  finish: Int,
) -> List<Feature> {
  (from, via, to) = (NodeId(start), stops.map(stop => NodeId(stop)), NodeId(finish))
  match world.best_round(start, stops, finish) {
    :stuck(leg) => {
      expect router.cheapest_round(from, via, to) fails NoRound { leg: named } and named == leg
      if leg > 0 { [:stuck_later] } else { [] }
    }
    :best((cost, _)) if cost > Int.max_value() => {
      expect router.cheapest_round(from, via, to) fails CostOverflow {}
      [:overflow]
    }
    :best(score) => {
      round = router.cheapest_round(from, via, to)
      links = round.route.edges.map(edge => Int(edge))
      nodes = [start] + links.map(link => world.links[link].to)
      expect (i128(round.route.cost), Int(links.size)) == score and nodes.last() == finish
      expect world.leg_costs(start, links, round.positions)
        == round.leg_costs.map(cost => i128(cost))
      if stops.is_empty() { expect router.cheapest(from, to) == round.route }

      ways = placements(nodes, stops)
      earliest = ways.first_where(way => world.leg_costs(start, links, way) is not none)
      expect earliest == round.positions
      features_of(router, round, ways[0])
    }
  }
}

fn features_of(router: Router, round: Round, first_passes: [Int]) -> List<Feature> {
  var features = List<Feature>()
  first = round.positions.first() else return features
  if round.positions != first_passes { features.push(:stop_put_off) }
  nodes = round.route.nodes
  if router.cheapest(nodes[0], nodes[first])?.cost != round.leg_costs[0] {
    features.push(:dearer_first_leg)
  }

  for penalty in round.route.penalties {
    size = router.network.rules[penalty.rule].edges.size
    if penalty.step < first < penalty.step + size { features.push(:penalty_across_stop) }
  }

  features
}

fn five_worlds(seed: u64) -> List<World> {
  [
    World.crowded(seed),
    World.with_wide_zones_and_rules(seed),
    World.with_long_rules(seed),
    World.with_huge_costs(seed),
    World.with_dead_ends(seed),
  ]
}

// Tries rounds of 0 to 7 stops on five kinds of network.
fn compare_rounds(seed: u64) -> List<Feature> {
  var rng = rng_for(:rounds, seed), features = List<Feature>()
  for world in five_worlds(seed) {
    router = world.router()
    for stop_count in 0..8 {
      var nodes = List.filled_by(stop_count + 2, _ => Int(rng.below(world.node_count)))

      // Most links lead to a higher node, so sorted stops can more often be served.
      if rng.below(2) == 0 { nodes.sort() }
      features.append(
        compare_round(world, router, nodes[0], nodes[1..stop_count + 1], nodes[stop_count + 1])
      )
    }
  }

  features
}

test "a round agrees with the model on its cost, its legs, its positions and its failure" (
  seed: u64,
) {
  _ = compare_rounds(seed)
}

test "the model agrees on 40,000 fixed rounds, which have plenty of hard cases" {
  set_time_limit(120s)
  var features = List<Feature>()
  for seed in 0..u64(1000) { features.append(compare_rounds(seed)) }
  for wanted in [Feature.stuck_later, :overflow, :dearer_first_leg, :penalty_across_stop] {
    expect features.count(feature => feature == wanted) > 100
  }
}

// With the usual effort, a leg on so small a network finds every way into its stop.
test "the model agrees on 20,000 fixed rounds whose legs guess as soon as they may" {
  set_time_limit(120s)
  for seed in 0..u64(1000) {
    var rng = rng_for(:guessing_rounds, seed)
    for world in five_worlds(seed) {
      network = world.router().network
      graph = StateGraph.new(network)
      ways_in = WaysIn.new(network, graph)
      for stop_count in [1, 2, 4, 8] {
        (start, finish) = (rng.below(world.node_count), rng.below(world.node_count))
        stops = List.filled_by(stop_count, _ => Int(rng.below(world.node_count)))
        (from, via, to) = (NodeId(start), stops.map(stop => NodeId(stop)), NodeId(finish))
        best = world.best_round(start, stops, finish)
        trip: ProofOnly<Trip> =
          proof_only(Trip { network, start: from, driven: [], stops: via, finish: to })
        first = first_departure(trip, proof_only(graph), from)
        edges = cheapest_edges(network, graph, ways_in, trip, first, via, to, 1) catch failure {
          expect best == :stuck(failure.leg)
          continue
        }

        links = edges.map(edge => Int(edge))
        cost =
          (World { ..world, zones: [] }).cost_along(start, links) else panic("no ban is driven")
        if best is :best((least, _)) and least > Int.max_value() {
          expect cost > Int.max_value()
        } else {
          expect best == :best((cost, links.size))
        }
      }
    }
  }
}

// Random stops seldom have to be put off, so these are at the junctions, which routes pass twice.
test "the model agrees on 20,000 fixed rounds, in which many stops wait for a later pass" {
  set_time_limit(120s)
  var features = List<Feature>()
  for seed in 0..u64(1000) {
    var rng = rng_for(:waiting_stops, seed)
    world = World.with_dead_ends(seed)
    router = world.router()
    for _ in 0..20 {
      stops = List.filled_by(1 + rng.below(3), _ => Int(rng.below(2)))
      features.append(compare_round(world, router, 2 + rng.below(5), stops, 2 + rng.below(5)))
    }
  }

  expect features.count(feature => feature == :stop_put_off) > 100
}

test "assessing any round agrees with the model, on its legs and its kind of fault" {
  set_time_limit(120s)
  var opened = 0
  for seed in 0..u64(2000) {
    var rng = rng_for(:assessed_rounds, seed)
    world = World.crowded(seed)
    (router, without_rules) = (world.router(), World { ..world, rules: [] })
    for size in 1..=10 {
      links = world.random_walk(edit rng, size)
      (start, edges) = (world.links[links[0]].from, links.map(link => EdgeId(link)))
      positions = List.filled_by(rng.below(5), _ => Int(rng.below(links.size + 1))).sorted()
      if world.leg_costs(start, links, positions) is some(costs) {
        round = router.assess_round(NodeId(start), edges, positions)
        expect round.leg_costs.map(cost => i128(cost)) == costs
        if world.cost_along(start, links) is none { opened += 1 }
      } else if without_rules.leg_costs(start, links, positions) is none {
        expect router.assess_round(NodeId(start), edges, positions) fails :through_zone(_, _)
      } else {
        expect router.assess_round(NodeId(start), edges, positions) fails :banned(_, _)
      }
    }
  }

  expect opened > 100
}

// What came of a reroute.
type Rerouted =
  | refused(Verdict)
  | no_way_on
  | shut_in  // There's no way on, though there's a route from the vehicle's place.
  | overflow
  | arrived
  | as_if_fresh
  | bound_by_history  // The way on isn't the cheapest route from the vehicle's place.

// Compares the ways on from these links to every node.
fn compare_reroutes(world: World, router: Router, start: Int, links: [Int]) -> List<Rerouted> {
  (from, driven) = (NodeId(start), links.map(link => EdgeId(link)))
  verdict = world.verdict(start, links)
  if verdict is :gap | :through_zone | :banned {
    _ = router.assess(from, driven) catch Violation(expected) {
      for finish in 0..world.node_count {
        expect router.reroute(from, driven, NodeId(finish)) fails Violation(named)
          and named == expected
      }

      return [:refused(verdict)]
    }
  }

  (past, paid) = world.drive(world.past_at(start), links) else panic("the links are legal")
  ends = world.best_after([(past, (paid, links.size))])
  fresh = world.best_from(past.node)
  var outcomes = List<Rerouted>()
  for finish in 0..world.node_count {
    best = ends.filter_map((end, score) => if end.node == finish { score } else { none }).min()
    if best is some((cost, _)) and cost > Int.max_value() {
      expect router.reroute(from, driven, NodeId(finish)) fails CostOverflow {}
      outcomes.push(:overflow)
      continue
    }

    found = router.reroute(from, driven, NodeId(finish))
    expect found.map(route => (i128(route.cost), Int(route.edges.size))) == best
    route = found else {
      outcomes.push(if fresh.has(finish) { :shut_in } else { :no_way_on })
      continue
    }

    expect route.edges.starts_with(driven) and route.nodes.last() == NodeId(finish)
    expect world.verdict(start, route.edges.map(edge => Int(edge))) == priced(route)
    if past.node == finish {
      expect route.edges == driven
      outcomes.push(:arrived)
    } else if fresh.get(finish) == (route.cost - paid, route.edges.size - links.size) {
      outcomes.push(:as_if_fresh)
    } else {
      outcomes.push(:bound_by_history)
    }
  }

  outcomes
}

// Drives up to 8 links at random, on five kinds of network.
fn compare_trips(seed: u64) -> List<Rerouted> {
  var rng = rng_for(:reroutes, seed), outcomes = List<Rerouted>()
  for world in five_worlds(seed) {
    router = world.router()
    for size in 1..=8 {
      var links = world.random_walk(edit rng, size)
      start = world.links[links[0]].from
      if rng.below(8) == 0 { links.push(rng.below(world.links.size)) }
      outcomes.append(compare_reroutes(world, router, start, links))
    }
  }

  outcomes
}

test "a reroute agrees with the model on its cost, its penalties and its failure" (seed: u64) {
  _ = compare_trips(seed)
}

test "the model agrees on 40,000 fixed trips under way, each rerouted to every node" {
  set_time_limit(120s)
  var outcomes = List<Rerouted>()
  for seed in 0..u64(1000) { outcomes.append(compare_trips(seed)) }
  for wanted in [Rerouted.no_way_on, :shut_in, :overflow, :arrived, :bound_by_history] {
    expect outcomes.count(outcome => outcome == wanted) > 1000
  }

  for fault in [Verdict.gap, :through_zone, :banned] {
    expect outcomes.count(outcome => outcome == :refused(fault)) > 1000
  }
}

// Compares README.md's way on, for a driver who may have broken any rule, to every node. Returns
// how many of those had to avoid a ban that the links had begun.
fn compare_ways_on(world: World, router: Router, links: [Int]) -> Int {
  (start, place) = (world.links[links[0]].from, world.links[links[links.size - 1]].to)
  driven = links.map(link => EdgeId(link))
  only_bans = World { ..world, rules: world.rules.filter(rule => rule.penalty is none) }
  past = Past { ..world.past_at(place), latest_links: links }
  ends = only_bans.best_after([(past, (0, 0))])
  var diverted = 0
  for finish in 0..world.node_count {
    best = ends.filter_map((end, score) => if end.node == finish { score } else { none }).min()
    found = way_on(router, NodeId(place), driven, NodeId(finish))
    expect (found is none) == (best is none)
    way = found else continue
    if way != router.cheapest(NodeId(place), NodeId(finish)) { diverted += 1 }
    if only_bans == world { expect (i128(way.cost), Int(way.edges.size)) == best }

    onward = way.edges.map(edge => Int(edge))
    (arrived, _) = world.drive(past, onward) else panic("the way on is legal")
    expect arrived.node == finish

    // If the links are legal and there's no reroute, it's a zone that's in the way.
    if world.cost_along(start, links) is not none
        and router.reroute(NodeId(start), driven, NodeId(finish)) is none {
      expect world.verdict(start, links + onward) == :through_zone
    }
  }

  diverted
}

test "README.md's way on agrees with the model after 20,000 walks, legal or not" {
  set_time_limit(120s)
  var diverted = 0
  for seed in 0..u64(1000) {
    var rng = rng_for(:ways_on, seed)
    for drawn in [World.crowded(seed), World.with_dead_ends(seed)] {
      only_bans = World {
        ..drawn,
        rules: drawn.rules.map(rule => Sequence { ..rule, penalty: none }),
      }

      for world in [drawn, only_bans] {
        router = world.router()
        for size in 1..=5 {
          diverted += compare_ways_on(world, router, world.random_walk(edit rng, size))
        }
      }
    }
  }

  expect diverted > 1000
}
