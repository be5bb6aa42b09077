# Reviews

## 2027-01-08, at c6d3dd8
One bug, of speed. No wrong answer or panic was seen.

### Bug: a round with stops on a road between two cities takes minutes
**Input.** Every street below is made by `add_street` from bench/grid.stet, so it's two-way with no U-turns.
- The east city is `Grid { side: 500 }.city`, drawn with `random.new(1)`.
- The west city is another 500 by 500 grid, whose streets all cost 30.
- One road joins them. It runs from a corner of the west city, through 500 new junctions, to the east city's `junction(250, 0)`. Each of its streets costs 30.
- Call `cheapest_round` from that corner to the east city's `junction(250, 499)`. The stops are the road's first 100 junctions, in order.

**Right answer.** 1,090 edges costing 29,370, in a few seconds at most. Each stop is one block from the last, and no route could avoid any of them. With only the 100th as a stop, the same cost is found in 1.1 s. The ticket for rounds says "Nearby stops mustn't each cost a search of the whole map", and README.md says that time grows with the area between each stop and the next. Its exceptions excuse one such search at most: every leg can be driven, only the last is dear, and there's no other road to any stop.

**What it did.** It gave that answer after **206 s, using 5.9 GB** (216 s on a second run). These times are for the call alone, in a `stet build`. With only the first 10 stops it took 10 s. With the west city cut down to the start alone, all 100 took 0.5 s, though the round never drives in that city.

A smaller case takes 5.6 s, against 0.2 s with only the last stop: a west city of 100 by 100, a road of 400 junctions, and the finish at `junction(250, 250)`.

### For the owner to decide
README.md or NOTES.md names each of these gaps. Each was tried, and could hurt a user.
1. **A driver who has made a banned turn can't be rerouted for the rest of the trip.** After one banned U-turn, `reroute` fails with a `Violation`, even at the finish, so there's no route and no bill. Having passed through a zone does the same. Wrong turns are what the call is for. This is question 1 in NOTES.md.
2. **A driver who has strayed into a closed zone gets no route,** even with the finish one block away. The answer is a plain none, so the caller can't tell it from a finish that no road reaches. This is question 2.
3. **Stops along a road with a long way round to it are slow too.** Take the smaller case above with no west city, and join the start to `junction(0, 499)` by a street costing 100,000. The 100 stops took 93 s and 2.5 GB, against 0.4 s with only the last. README.md allows for this, as a way in that "has a road of its own to the next stop", but gives no idea of the cost.

The owner has already accepted the other two. Overlapping zones took 16 s with 30 of them on 47 nodes, and 61 s with 32 on 50. A node with 10,000 streets and no U-turns took 1.7 GB.

### What was tried
- **Answers.** A separate model in Python, written from the spec and the tickets, agreed with a program that imports the package on 15,000 small networks: 15,000 routes, 60,000 reroutes and 45,000 rounds of up to 10 stops. They had free edges, ties, loops, overlapping rules and zones, and costs around overflow. Costs, edge counts, penalties, positions, legs and kinds of failure were compared.
- **Bad input.** The largest ids, the least and greatest positions, and editing a router's network, which doesn't compile.
- **Reroutes on a 500 by 500 grid,** after 1, 100 and 700 edges, to a finish just ahead, just behind, 20 blocks on and far away. Far ones were within 10% of a plain search, and near ones took under 1 ms. With 200,000 loops driven under a rule of 100,000, one took 1.9 s.
- **Rounds of 100 stops on that grid:** in a line, along its border, repeated, back and forth, with a far depot, in dead ends with dear U-turns, among 2,401 zones, and on a road out of the city. All took under a second.
- **Sixty overlapping round zones** on a 200 by 200 grid, with a finish that can't be reached, took 56 ms.
- README.md's three examples print what it says, and the demo runs.

### What's called proved
Each statement under "Proved" in README.md was read against its claims and their terms, and none says more than they do.

## 2027-01-08, second review, at 453d832
One more bug, also of speed. No wrong answer or panic was seen. The code hasn't changed since the review above, so its bug and its three questions are still open.

### Bug: one long rule makes a round with stops along its road take minutes
**Input.**
- The map is `Grid { side: 1000 }.city` from bench/grid.stet, drawn with `random.new(1)`.
- Add one rule: `penalize`, at a cost of 5, the 999 eastward edges from `junction(500, 0)` to `junction(500, 999)`. That's a charge for driving one avenue from end to end.
- Call `cheapest_round` from `junction(500, 191)` to `junction(500, 999)`. The 100 stops are on that avenue, eight blocks apart, at columns 199, 207 and so on to 991.

**Right answer.** 924 edges costing 26,893, with no penalty, in about the 0.1 s that it takes without the rule. The ticket for rounds says "Nearby stops mustn't each cost a search of the whole map", and SPEC.md allows a sequence of any length. README.md's exceptions don't warn of this: every leg is short and cheap, and the rule adds no road and closes none. It says that huge rules show in pricing, by a second or two.

**What it did.** It gave that answer after **310 s, using 10.7 GB**. Times are for the call alone, in a `stet build`, and some runs shared the machine.

Smaller cases are on the ticket's own grid, of side 500, with the rule along all of row 250. The ticket allows two seconds for 100 stops there. Each found the same cost as without the rule.

| Start, 100 stops and finish, by column | With the rule | Without it |
|-|-|-|
| 95, 99 and so on to 499 | 41 to 50 s, 2.2 GB | 28 ms |
| The same, with a ban in place of the penalty | 47 s, 2.2 GB | 28 ms |
| 499, 495 and so on to 95, which is against the rule's direction | 28 s, 1.5 GB | 27 ms |

With rules of 12, 50 and 100 edges, the rounds that were tried along them took a second at most. Unlike the bug above, this needs no second city and no road without side streets, so try a fix on both.

### For the owner to decide
README.md names both of these gaps. Each was tried on a 500 by 500 grid like the ticket's.
1. **A round with far-apart stops can run out of memory.** 100 stops drawn from the whole map took 26 s and 3.6 GB, and 300 took 82 s and 9.9 GB. That's over 30 MB a stop, on a map that needs about 0.4 GB. README.md says that memory grows with the stops and the area between them, but its only figure is for nearby stops.
2. **Very dear legs each cost the whole map, however near the stops are.** Two yards a block apart were each entered by an edge with a penalty of 20,000. Going back and forth for 100 stops took 49 s and 6.3 GB. The same legs as separate routes took 21 s.

### What was tried
All of it was through a separate project that added the package with `stet add`.
- **Which fault is named, and its wording.** A new model in Python agreed with `assess` and `assess_round` on 60,000 walks on 3,000 small networks, about half of them at fault. Messages, the order of penalties and the legs' costs were compared.
- **The speed of rounds on irregular maps.** About 6,500 rounds of 100 stops ran on 120 random maps, with one-way and missing streets, dead ends, rivers, fast roads, free edges, zones and rules of up to 13 edges. The slowest took 6 s, and the slowest few had very dear legs or wide areas of free edges.
- **Rounds among large zones,** on a 500 by 500 grid: inside one, along its border, in and out of it, and across 100 of them. Each took about 0.1 s or less.
- **A reroute after entering a zone** that covers nearly all of that grid took up to twice as long as a search from the vehicle's place.
- **Ways of using it.** One router gave the same answers to 200 tasks as to one, and so did a `--dev` build. Adding to a network left its router as it was. Builds for JavaScript and Wasm were exact past 2⁵³, and on both sides of overflow.
