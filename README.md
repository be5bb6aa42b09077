# turnwise
A Stet package that finds cheapest routes when some sequences of edges are banned or cost extra, and some zones are closed to through traffic. It suits road maps, rail yards and process plans, where the next legal step depends on the last few. It also plans rounds through stops in order, and reroutes trips that are under way.

Add it to your project with `stet add DIR local/turnwise`, where DIR is this folder.

```stet
import local/turnwise { Network, Router }

fn main() {
  var network = Network.new()
  (home, junction) = (network.add_node(), network.add_node())
  (roundabout, shop) = (network.add_node(), network.add_node())
  approach = network.add_edge(home, junction, 10)
  side_street = network.add_edge(junction, shop, 10)
  onward = network.add_edge(junction, roundabout, 5)
  back = network.add_edge(roundabout, junction, 5)

  network.ban([approach, side_street])  // No left turn.
  network.penalize([onward, back], 3)   // Turning around takes time.

  router = Router.new(network)
  route = router.cheapest(home, shop) else {
    Console.print("no legal route")
    return
  }

  Console.print("edges {route.edges.map(edge => Int(edge))} cost {route.cost}")
  for penalty in route.penalties {
    Console.print("including {penalty.cost} for rule {Int(penalty.rule)} at step {penalty.step}")
  }
}
```

The route passes the junction twice:

    edges [0, 2, 3, 1] cost 33
    including 3 for rule 1 at step 1

demo/main.stet is a longer example, with named places and a zone. Build and run it with `stet build demo/main.stet -o tmp/demo && tmp/demo`.

## The calls
| Call | What it does |
|-|-|
| `network.add_node()` | Adds a node. |
| `network.add_edge(from, to, cost)` | Adds a one-way edge. Loops and parallel edges are fine. |
| `network.ban(edges)` | Forbids taking these edges, one or more, straight after each other. |
| `network.penalize(edges, cost)` | Charges for such a sequence each time that it occurs, even where occurrences overlap. |
| `network.add_zone(nodes)` | Closes these nodes to through traffic. A route may start among them, but once it enters from outside, it has to stay until it ends. Zones may nest or overlap. |
| `Router.new(network)` | Prepares the network as it is now. Keep the router for as many searches as you like. |
| `router.cheapest(start, finish)` | Returns the cheapest legal `Route`, or none if there's no legal one. A tie goes to the fewest edges. |
| `router.assess(start, edges)` | Prices a route of your own, or fails with a `Violation` that says what's wrong and where. |
| `router.reroute(start, driven, finish)` | Returns the cheapest legal `Route` that begins with the edges driven so far, or none if there's no legal way on. |
| `router.cheapest_round(start, stops, finish)` | Returns the cheapest legal `Round` that serves the stops in order, or fails with `NoRound`. |
| `router.assess_round(start, edges, positions)` | Prices a round of your own, or fails with a `Violation`. |

A `Route` has its `edges`, its `nodes`, its `penalties` and its total `cost`. Each penalty has its `rule`, its `cost`, and the `step` at which its sequence begins, as a position in `edges`.

The first five calls each return an id. Nodes, edges, rules and zones each count from 0 in the order that you add them, so `Int(id)` can index your own list of names, and `NodeId(7)` is the eighth node. Look an id up as in `router.network.edges[id]`, and use it only with the network that it came from, since in another it means whatever has that number. `NodeId(n)` and `EdgeId(n)` panic unless n is from 0 to 2³² − 1, so check a number from outside first.

Costs are whole numbers from 0 up. A negative cost, an unknown id, or a sequence that's empty or whose edges don't join fails with an `InputError`, and changes nothing. If the cheapest route or round costs more than an Int holds, the search fails with `CostOverflow`.

## Rerouting
After a wrong turn or a change of finish, don't ask for a new route from the vehicle's place, since that forgets the turn that it's making. Give the trip's start and the edges driven so far. With the router above:

```stet
whole = router.reroute(home, [approach, onward], shop) else {
  Console.print("no legal way on")
  return
}

Console.print("edges {whole.edges.map(edge => Int(edge))} cost {whole.cost}")
```

That prints:

    edges [0, 2, 3, 1] cost 33

The answer is one `Route` for the whole trip: the driven edges, unchanged, and then the cheapest way on. Its steps count from the trip's start.

- Bans, penalties and zones apply across the vehicle's place. A tie goes to the fewest edges.
- With no edges driven, it's the route that `cheapest` gives. If they end at the finish, nothing is added, but having passed it earlier doesn't count.
- An unknown start or finish is an `InputError`, and is named before anything else, the start first.
- If the driven edges aren't a legal route, it fails with the `Violation` that `assess` gives them. That covers an unknown edge or a gap, and also **a banned sequence that has been driven, or a zone that has been passed through.**
- **A vehicle that has entered a closed zone isn't led out again.** If the finish is outside that zone, there's no route. The next section shows how to help these drivers.
- It fails with `CostOverflow` if the whole trip costs too much. With no way on, it returns none whatever the driven edges cost.

## After a broken rule
A route that's returned is always legal as a whole, so `reroute` can't help a driver who has taken a banned sequence, passed through a zone or strayed into one. Begin a new route at the vehicle's place. `cheapest` alone won't do, and nor will dropping the first few driven edges, since either can forget a ban that the driver has begun. Copy `way_on` from this program, which is demo/recovery.stet:

```stet
import local/turnwise { EdgeId, Network, NodeId, Route, Router, Violation }

// Returns the cheapest route from the vehicle's place that completes no ban that it has begun.
pub fn way_on(router: Router, place: NodeId, driven: [EdgeId], finish: NodeId) -> Route? {
  var barred = List<List<EdgeId>>()  // The rest of each such ban.
  for rule in router.network.rules {
    if rule.effect is not :ban { continue }
    for count in 1..rule.edges.size {
      if driven.ends_with(rule.edges[..count]) { barred.push(rule.edges[count..]) }
    }
  }

  // Where the cheapest route is barred, try each next edge in turn.
  var beginnings: List<List<EdgeId>> = [[]], ways = List<Route>()
  while beginnings.pop() is some(beginning) {
    if barred.any(rest => beginning.starts_with(rest)) { continue }
    found = router.reroute(place, beginning, finish) catch Violation(_) { none }
    route = found else continue
    if barred.any(rest => route.edges.starts_with(rest)) {
      node = router.network.nodes[route.nodes[beginning.size]]
      for exit in node.exits { beginnings.push(beginning + [exit]) }
    } else {
      ways.push(route)
    }
  }

  ways.min_by(way => (way.cost, way.edges.size))
}

pub fn advice(router: Router, start: NodeId, driven: [EdgeId], finish: NodeId) -> Text {
  var trouble = "strayed into a zone"
  whole = router.reroute(start, driven, finish) catch Violation(
    :banned(_, _) | :through_zone(_, _)
  ) {
    trouble = "broke a rule"
    none
  }

  if whole is some(route) {
    return "go on by {route.edges[driven.size..].map(edge => Int(edge))}"
  }

  place = driven.last().map(edge => router.network.edges[edge].to) else start
  route = way_on(router, place, driven, finish) else return "the finish can't be reached"
  "{trouble}, so go on by {route.edges.map(edge => Int(edge))}"
}

fn main() {
  var network = Network.new()
  nodes = List.filled_by(5, _ => network.add_node())
  for (from, to, cost) in [(0, 1, 10), (1, 2, 10), (2, 3, 10), (2, 4, 5), (4, 3, 10)] {
    network.add_edge(nodes[from], nodes[to], cost)
  }

  network.ban([EdgeId(1), EdgeId(2)])
  driven = [EdgeId(0), EdgeId(1)]

  var with_zone = network, with_ban = network
  with_zone.add_zone([nodes[1], nodes[2]])
  with_ban.ban(driven)
  Console.print(advice(Router.new(with_zone), nodes[0], driven, nodes[3]))
  Console.print(advice(Router.new(with_ban), nodes[0], driven, nodes[3]))
  Console.print(advice(Router.new(network), nodes[0], driven, nodes[0]))
}
```

Edge 2 would be cheaper, but is a banned turn after edge 1. So that prints:

    strayed into a zone, so go on by [3, 4]
    broke a rule, so go on by [3, 4]
    the finish can't be reached

The two calls together tell you what has happened:

| `reroute` | `way_on` | What it means |
|-|-|-|
| A `:banned` or `:through_zone` violation | A route | The driver broke that rule, and can go on. |
| None | A route | The vehicle has strayed into a zone. `assess` of the driven edges and that route's, together, names the zone. |
| Either | None | The finish can't be reached from here without breaking a further rule. |

**What's lost:**
- **One bill for the trip.** The new route's edges, steps, penalties and cost begin at the vehicle's place. `assess` refuses the whole trip, so bill the driven edges yourself.
- **Penalties that the driven edges have begun.** They're neither charged nor avoided. Bans are still avoided.
- **The zones that the vehicle is in.** It counts as having started in them, so it's led out through them, by the cheapest way to the finish and not the nearest way out. Other zones stay closed.
- **Later reroutes.** The trip stays illegal, so go on calling `advice` with its first start and all of its edges.

`way_on` reads every rule, and usually searches once. For each junction along a begun ban that it has to avoid, it searches once more for each exit. It fails with `CostOverflow` if any of those searches does.

## Rounds
Cheapest routes can't just be joined, since the turn between two of them may be banned. Ask for the whole round instead. With the router above:

```stet
round = router.cheapest_round(home, [roundabout, junction], shop) catch turnwise.NoRound(failure) {
  Console.print("leg {failure.leg} can't be driven")
  return
}

Console.print("positions {round.positions} legs {round.leg_costs} cost {round.route.cost}")
```

That prints:

    positions [2, 3] legs [15, 8, 10] cost 33

A `Round` has the whole `route`, the stops' `positions` and the `leg_costs`. A position is the number of edges that have been driven when that stop is served. The stops cut the route into legs, counted from 0, so n stops make n + 1 legs.

- Nodes may repeat, a leg may be empty, and a round may pass a stop or the finish without stopping.
- Bans and penalties apply across any number of stops. A penalty is charged to the leg that has its sequence's last edge, and every `step` counts in the whole route.
- Each leg obeys the zones by itself, so a stop opens its zones only for the stay in which it's served.
- The round is the cheapest as a whole, even if its first leg is dearer. A tie goes to the fewest edges, and along those each stop is served as early as leaves the round legal.
- `NoRound` names the first `leg` that can't be driven after those before it, even if it could be by itself.
- A position that's outside the route, or less than the one before, is the violation `:misplaced_stop`, which names the first such stop, counted from 0.

## How sure it is
A route is *legal* if its edges lead on from its start, it contains no banned sequence, however the rules overlap, and it never enters a zone and then leaves it. In a round, bans apply across the stops, and the zone rule applies to each leg by itself.

**Proved,** for every network:
- **Answers are legal.** What `cheapest`, `reroute` or `cheapest_round` returns is legal as a whole, and leads from your start to your finish. That doesn't rest on a check at run time.
- **Answers are the cheapest.** No legal answer to the same call is cheaper, and none that's as cheap has fewer edges.
- **A reroute begins with exactly the driven edges.** If they end at the finish, nothing is added.
- **A round serves all your stops in order,** each as early along its edges as is legal. Each of its stays in a zone has the start, a stop or the finish in it.
- **The bill is exact.** Every route, whether found or assessed, lists each penalty that it triggers, once for each occurrence, and no others. Its cost is the sum of its edges and those penalties.
- **A round's legs add up to its total.** Each costs its own edges and the penalties whose sequences end in it.
- **"No route" is true.** You get none, or `NoRound`, only if there's no legal answer. `NoRound` names the first leg that can't be driven.
- **Overflow is real.** A call fails with `CostOverflow` exactly when it has legal answers, and each costs more than an Int holds.
- **Unknown places are refused.** A search fails with an `InputError` exactly when its start, a stop or its finish is unknown. `reroute` names the start first.
- **Your own edges are judged by the same rules.** `assess`, `assess_round` and `reroute` report a `Violation` exactly when the edges that you give aren't legal, or a stop's position is misplaced. In `reroute`, an unknown start or finish comes before that.
- **Errors name a real fault.** The node, edge, cost, rule, zone, step or stop in an `InputError` or a `Violation` has the fault that it says.
- **A network holds what it accepted:** those nodes, edges, rules and zones, just as they were given, and no others. A node's `exits` are exactly the edges that start there.
- **Preparing a router, searching and assessing always end,** even where loops are free. No lookup inside the package is out of range.

**Where the proofs stop:**
- They don't say how long a call takes. On some maps that's far too long (see Speed).
- Ids have 32 bits, which is checked at run time. A call panics if the nodes, edges, rules, zones or states, or what one search keeps, would number more than about 4 billion. It can also run out of memory.
- "Legal" and "cost" mean what `is_legal` and `cost_of` say in core/routes.stet, and what `is_legal_round` and `is_legal_through` say in core/rounds.stet. That those match the rules above is tested, against examples and a separate, slow model. The model runs on 17,000 small networks, which include rules of up to 12 edges, rules among widely overlapping zones, and costs on both sides of overflow. It also checks `assess` on 45,000 walks, legal or not, `assess_round` on 20,000, `cheapest_round` on 60,000 rounds of up to 7 stops, and `reroute` on 40,000 trips, each sent on to every node. Another 20,000 rounds have their legs cut as short as can be, as only happens otherwise on large maps.

**Only tested:** the wording of the error messages, and which fault is named when there are several. That calls stay quick among 700 nested zones, or 200,000 copies of one, is tested too. So is the speed of long rounds, including that 100 nearby stops on a 500 by 500 grid take under two seconds, or under five between two such cities, and that on that grid a reroute takes under five times as long as a search plus a check. On smaller maps, tests limit the memory of rounds with long legs. `way_on` is tested too, against the model after 20,000 walks, and isn't proved. Other speeds, and memory at full size, are only measured by hand.

`stet add`, and the first `stet prove` or release of your own program, prove some of these claims again. Together they took 52 s on four cores.

## Speed
The search is Dijkstra's, over each node together with the history that some rule could still complete. Each distinct beginning of a rule adds one such state, with a move for each exit of its node. So a node with d ways in and d ways out, and turn rules on all of them, takes d² moves. With d = 10,000, that took 1.7 GB and 3.6 s.

Pricing a route compares it, at each step, with every rule that begins with that edge. That only shows with huge rules: one that repeats a loop 100,000 times took 1.6 s on a route twice as long.

bench/main.stet times a grid with a million junctions, 4 million edges, 4.5 million rules and 1,600 zones. On one core, it took 2 s to add them and 1.5 s to prepare the router, and the run used 1.3 GB. A trip of 20 blocks took under 1 ms, and one across the whole map took 1.3 s.

A reroute follows the driven edges through the prepared states, searches on from there, and then prices the whole trip. bench/reroutes.stet compares it with a search from the vehicle's place plus `assess` of the driven edges. With 100 edges driven, it took about 5% longer. Following an edge costs about as much as checking it, so with 5 million driven and 20 blocks to go it took twice as long, which was 1.6 s.

A round's legs are searched one at a time. Each goes a little past its first arrival, and passes on a lower bound for any way into its stop that it hasn't found. The search only goes back, to try for longer, if such a bound beats every real way to some later stop or the finish. So time normally grows with the number of stops and the area between each and the next. Memory is that of one leg's search, plus the edges of the ways into each stop.

These times are for 100 stops, in cities of 500 by 500 junctions with every U-turn banned. The memory is for the whole program, most of it the map.

| The stops | Time | Memory | Timed by |
|-|-|-|-|
| Each within 20 blocks of the last | 0.1 to 0.3 s | 0.3 GB, even with 5,000 stops | bench/rounds.stet |
| On the road between two cities | 0.3 to 0.5 s | 0.6 GB | bench/far_ways_in.stet |
| Along an avenue with a rule of 499 edges | 0.04 s | 0.3 GB | The same |
| On a road with a long way round | 0.1 to 0.2 s | 0.3 GB | The same |
| Drawn from the whole city | 14 s | 0.3 GB, even with 300 stops | bench/long_legs.stet |

**Two kinds of nearby stops can still each cost a search of the whole map,** though they need no more memory. bench/long_legs.stet times both.
- **Stops whose legs are very dear.** A leg searches everything that's cheaper to reach than its stop. Going back and forth for 100 stops between two yards a block apart, each with a penalty of 20,000 to enter, took 25 s.
- **Stops that each have a far-off or unreachable way in, which would save a lot later on, or is the only way on.** Each leg then searches as far as that saving, to find the way in or rule it out. With a penalty of 50,000 on driving the whole road between the two cities, 100 stops on that road took 36 s, against 0.5 s for one.

Crossing a border takes time roughly in proportion to the number of zones at that edge's ends. If k nested zones contain both ends of a route or a leg, the search may also reach each state k times, once for each number of them that a route could leave and enter again. A map that was built to force that took 0.1 s with 400 zones, and 1.4 s with 1,000.

If such zones overlap without nesting, the search may have to try each combination of them, which grows exponentially. A map of 47 nodes that was built to force that took 6 s with 30 zones, and four times as long for each two more. A search has no limit of its own, so don't give it zones from someone you don't trust.
