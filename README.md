# turnwise
turnwise is a Stet package that finds cheapest routes when some sequences of edges are banned or cost extra, and some zones are closed to through traffic. It suits road maps, rail yards and process plans, where the next legal step depends on the last few. It also plans rounds through stops in order, and reroutes trips that are under way.

## Find a route
Add the package to your project with `stet add DIR local/turnwise`, where DIR is this folder. Then describe your network, make a router from it, and ask for a route.

```stet
import local/turnwise { Network, Router }

fn main() {
  var network = Network.new()
  (home, junction) = (network.add_node(), network.add_node())
  (roundabout, shop) = (network.add_node(), network.add_node())
  approach = network.add_edge(home, junction, 10)
  side_street = network.add_edge(junction, shop, 10)
  onward = network.add_edge(junction, roundabout, 5)
  back = network.add_edge(roundabout, junction, 5)

  network.ban([approach, side_street])  // No left turn.
  network.penalize([onward, back], 3)   // Turning around takes time.

  router = Router.new(network)
  route = router.cheapest(home, shop) else {
    Console.print("no legal route")
    return
  }

  Console.print("edges {route.edges.map(edge => Int(edge))} cost {route.cost}")
  for penalty in route.penalties {
    Console.print("including {penalty.cost} for rule {Int(penalty.rule)} at step {penalty.step}")
  }
}
```

The left turn is banned, so the route turns around and passes the junction twice:

    edges [0, 2, 3, 1] cost 33
    including 3 for rule 1 at step 1

A `Route` has its `edges`, its `nodes`, its `penalties` and its total `cost`. A penalty's `step` is the position in `edges` at which its sequence begins. demo/main.stet is a longer example, with named places and a zone.

| Call | What it does |
|-|-|
| `network.add_node()` | It adds a node. |
| `network.add_edge(from, to, cost)` | It adds a one-way edge, which may be a loop or run beside another. |
| `network.ban(edges)` | It forbids taking these edges, one or more, straight after each other. |
| `network.penalize(edges, cost)` | It charges for such a sequence each time that it occurs, even where two overlap. |
| `network.add_zone(nodes)` | It closes these nodes to through traffic. A route may start among them, but once it enters from outside, it has to stay until it ends. Zones may nest or overlap. |
| `Router.new(network)` | It prepares the network as it is now, for as many searches as you like. |
| `router.cheapest(start, finish)` | It returns the cheapest legal route, or none if there's no legal one. |
| `router.assess(start, edges)` | It prices a route of your own, or fails with a `Violation` that says what's wrong and where. |

Nodes, edges, rules and zones each get ids that count from 0, so `Int(id)` can index your own list of names. Use an id only with its own network, as in `router.network.edges[id]`. `NodeId(n)` and `EdgeId(n)` panic unless n is from 0 to 2³² − 1, so check a number from outside first.

Costs are whole numbers from 0 up. A negative cost, an unknown id, or a sequence that's empty or doesn't join fails with an `InputError`, and changes nothing. If the cheapest answer costs more than an Int holds, the call fails with `CostOverflow`.

## Plan a round
Cheapest routes can't just be joined, since the turn between two of them may be banned. Ask for the whole round instead, by adding this to the end of `main`:

```stet
stops = [roundabout, junction]
round = router.cheapest_round(home, stops, shop) catch turnwise.NoRound(failure) {
  Console.print("leg {failure.leg} can't be driven")
  return
}

Console.print("positions {round.positions} legs {round.leg_costs} cost {round.route.cost}")
```

That prints:

    positions [2, 3] legs [15, 8, 10] cost 33

A stop's position is the number of edges that have been driven when it's served. The stops cut the route into legs, and both count from 0.

- Stops may repeat, a leg may be empty, and a round may pass a stop or the finish without stopping.
- Bans and penalties apply across stops. A penalty is charged to the leg that has its last edge, and steps count in the whole route.
- Each leg obeys the zones by itself, so a stop opens its zones only for the stay in which it's served.
- `NoRound` names the first leg that can't be driven after those before it.
- `router.assess_round(start, edges, positions)` prices a round of your own. A position that's outside the route, or less than the one before, is the violation `:misplaced_stop`.

## Reroute a trip
After a wrong turn or a change of finish, a new route from the vehicle's place would forget the turn that it's making. Give the trip's start and the edges driven so far instead:

```stet
whole = router.reroute(home, [approach, onward], shop) else {
  Console.print("no legal way on")
  return
}

Console.print("edges {whole.edges.map(edge => Int(edge))} cost {whole.cost}")
```

That prints:

    edges [0, 2, 3, 1] cost 33

The answer is one route for the whole trip, so its steps count from the start. Bans, penalties and zones apply across the vehicle's place, which isn't a stop. If the driven edges end at the finish, nothing is added, but having passed it earlier doesn't count.

The whole trip has to be legal. If the driven edges aren't, `reroute` fails with the `Violation` that `assess` gives them, even at the finish. If the vehicle has entered a zone that the finish is outside, there's no route. "Help a driver who broke a rule", below, shows what to do then.

## What is proved and what is only tested
A route is *legal* if its edges lead on from its start, it contains no banned sequence, and it never enters a zone and then leaves it. In a round, that zone rule applies to each leg by itself.

These things are **proved** for every network:
- **Answers are legal,** and lead from your start to your finish. A reroute begins with exactly the driven edges. A round serves your stops in order, each as early along its edges as is legal.
- **Answers are the cheapest.** No legal answer to the same call is cheaper, and none that's as cheap has fewer edges.
- **The bill is exact.** A route lists just the penalties that it triggers, and costs the sum of those and its edges. A round's legs each cost their own share, and add up to its total.
- **"No route" is true.** You get none or `NoRound` only if there's no legal answer, and `NoRound` names the right leg. You get `CostOverflow` exactly when there are legal answers and each costs too much.
- **Errors name a real fault.** A search fails with an `InputError` exactly when one of its nodes is unknown. Otherwise your own edges get a `Violation` exactly when they aren't legal or a stop is misplaced.
- **A network holds just what it accepted.**
- **Preparing, searching and assessing always end,** and no lookup is out of range. A call can still run out of memory, and it panics if it needs more than about 4 billion ids of one kind.

These things are **only tested:**
- The proofs use the definitions of "legal" and "cost" in core/routes.stet and core/rounds.stet. Examples and a separate, slow model check that those match the rules on this page. The model is compared on 17,000 small networks, 80,000 rounds, 40,000 trips under way and 65,000 assessed walks.
- Tests check the wording of errors, and which fault is named when there are several.
- The program below for a driver who broke a rule is compared with the model after 20,000 walks.
- Tests limit the time of rounds, reroutes and searches among many zones, and the memory of rounds on small maps. Other speeds, and memory at full size, are only measured by hand.

Adding the package and first proving your own program repeat some of these proofs, which took about a minute on four cores.

## Speed
Routes, reroutes and rounds with nearby stops are quick. The programs in bench/ measured these times, on one core.

| The job | Time | Memory, with the map |
|-|-|-|
| Preparing a map of a million junctions and 4.5 million rules | 1.5 s | 1.3 GB |
| A trip of 20 blocks on that map | Under 1 ms | The same |
| A trip across that map | 1.3 s | The same |
| 100 nearby stops in a city of 500 by 500 junctions | 0.1 to 0.3 s | 0.3 GB |
| 100 stops on the road between two such cities | 0.3 to 0.5 s | 0.6 GB |
| 100 stops from all over one such city | 14 s | 0.3 GB |

A round needs little more memory than one search does. A reroute takes about 5% longer than a search and an `assess` together, and about twice as long once millions of edges have been driven.

These cases are slow:
- **Overlapping zones can take exponential time,** if many of them hold both ends of a trip without nesting. A hostile map of 47 nodes took 6 s with 30 zones, and four times as long for each two more. A search has no limit of its own, so don't take zones from someone you don't trust. Nested zones are milder, and a hostile map with 1,000 took 1.4 s.
- **A node with thousands of edges, and turn rules on them all,** needs memory that grows with the square of that number. With 10,000 ways in and out, it took 1.7 GB and 3.6 s.
- **Nearby stops whose legs are very dear** can each cost a search of the whole map. Going back and forth for 100 stops between two yards, each with a penalty of 20,000 to enter, took 25 s.
- **So can nearby stops that each have a far-off or unreachable way in,** if it would save a lot later or is the only way on. With a toll of 50,000 on the whole road between the two cities, 100 stops on that road took 36 s, against 0.5 s for one.
- **A huge rule slows pricing.** One that repeats a loop 100,000 times took 1.6 s on a route twice as long.

## Help a driver who broke a rule
`reroute` can't help a driver who has taken a banned sequence, passed through a zone or strayed into one, so begin a new route at the vehicle's place. Calling `cheapest`, or dropping the first few driven edges, can forget a ban that the driver has begun. Copy `way_on` from this program instead, which is demo/recovery.stet:

```stet
import local/turnwise { EdgeId, Network, NodeId, Route, Router, Violation }

// Returns the cheapest route from the vehicle's place that completes no ban that it has begun.
pub fn way_on(router: Router, place: NodeId, driven: [EdgeId], finish: NodeId) -> Route? {
  var barred = List<List<EdgeId>>()  // The rest of each such ban.
  for rule in router.network.rules {
    if rule.effect is not :ban { continue }
    for count in 1..rule.edges.size {
      if driven.ends_with(rule.edges[..count]) { barred.push(rule.edges[count..]) }
    }
  }

  // Where the cheapest route is barred, try each next edge in turn.
  var beginnings: List<List<EdgeId>> = [[]], ways = List<Route>()
  while beginnings.pop() is some(beginning) {
    if barred.any(rest => beginning.starts_with(rest)) { continue }
    found = router.reroute(place, beginning, finish) catch Violation(_) { none }
    route = found else continue
    if barred.any(rest => route.edges.starts_with(rest)) {
      node = router.network.nodes[route.nodes[beginning.size]]
      for exit in node.exits { beginnings.push(beginning + [exit]) }
    } else {
      ways.push(route)
    }
  }

  ways.min_by(way => (way.cost, way.edges.size))
}

pub fn advice(router: Router, start: NodeId, driven: [EdgeId], finish: NodeId) -> Text {
  var trouble = "strayed into a zone"
  whole = router.reroute(start, driven, finish) catch Violation(
    :banned(_, _) | :through_zone(_, _)
  ) {
    trouble = "broke a rule"
    none
  }

  if whole is some(route) {
    return "go on by {route.edges[driven.size..].map(edge => Int(edge))}"
  }

  place = driven.last().map(edge => router.network.edges[edge].to) else start
  route = way_on(router, place, driven, finish) else return "the finish can't be reached"
  "{trouble}, so go on by {route.edges.map(edge => Int(edge))}"
}

fn main() {
  var network = Network.new()
  nodes = List.filled_by(5, _ => network.add_node())
  for (from, to, cost) in [(0, 1, 10), (1, 2, 10), (2, 3, 10), (2, 4, 5), (4, 3, 10)] {
    network.add_edge(nodes[from], nodes[to], cost)
  }

  network.ban([EdgeId(1), EdgeId(2)])
  driven = [EdgeId(0), EdgeId(1)]

  var with_zone = network, with_ban = network
  with_zone.add_zone([nodes[1], nodes[2]])
  with_ban.ban(driven)
  Console.print(advice(Router.new(with_zone), nodes[0], driven, nodes[3]))
  Console.print(advice(Router.new(with_ban), nodes[0], driven, nodes[3]))
  Console.print(advice(Router.new(network), nodes[0], driven, nodes[0]))
}
```

Edge 2 would be cheaper, but is a banned turn after edge 1. So that prints:

    strayed into a zone, so go on by [3, 4]
    broke a rule, so go on by [3, 4]
    the finish can't be reached

The two calls together tell you what has happened:

| `reroute` gives | `way_on` gives | What it means |
|-|-|-|
| A `:banned` or `:through_zone` violation | A route | The driver broke that rule, and can go on. |
| None | A route | The vehicle has strayed into a zone. Assessing the driven edges and that route together names the zone. |
| Either | None | The finish can't be reached from here without breaking a further rule. |

A new route loses some things:
- Its edges, steps and cost begin at the vehicle's place, so you have to bill the driven edges yourself.
- Penalties that the driven edges have begun are neither charged nor avoided.
- The vehicle counts as having started in the zones that it's in, so it's led through them by the cheapest way, and not to the nearest exit. Other zones stay closed.
- The trip stays illegal, so go on calling `advice` with its first start and all of its edges.

`way_on` reads every rule, and usually searches once. It searches again for each exit along a begun ban that it has to avoid, and fails with `CostOverflow` if any search does.
