# Notes

## Rules that must always hold
1. My route leads from my start to my finish, along edges that I gave, each joined to the next. My round also serves all my stops, in order.
2. My route never contains a banned sequence, even where bans overlap, and even across stops.
3. My route is in a closed zone only to start, stop or finish there.
4. I pay exactly for my edges and for the penalties that I trigger, and every penalty is itemized. My round's legs add up to that total.
5. No legal route or round is cheaper than mine, even one that passes a node twice or takes a dearer first leg. When I reroute, that's among those that begin with the edges that I've driven.
6. I'm told that there's no route or round only when there's no legal one, or when I reroute, none that begins with the edges that I've driven.
7. What an error names is really at fault, so I can mend my map, my route or my stops from it.
8. Every call comes to an end.
9. My new route begins with exactly the edges that I've driven, and ends at my finish.

## Other rules
- The route from a node to itself has no edges and costs nothing.
- A route starts with no history, so a sequence counts only if all of it is in the route.
- Two penalties on the same sequence are both charged. If it's also banned, the ban wins.
- A penalty of 0 is still itemized.
- A zone is a set of nodes, so a junction that through traffic may use has to be left out of it. It may be empty, name a node twice, or be in several pieces, which count as one zone.
- A route or a leg with both ends in one zone may leave it once.
- Starting, stopping or finishing in one zone doesn't open another, even one that lies inside it.
- A tie goes to the fewest edges, and along those each stop in turn is served as early as leaves the round legal. Of answers that are still equal, any one may be returned, but a reroute with no edges driven gives the same route as `cheapest`.
- Overflow is reported only when there are legal answers, and each costs too much as a whole. With no way on there's no route, whatever the driven edges cost.
- Of several faults, one is named. An unknown node comes first, in the order of start, stops and finish. Then comes an unknown edge or a gap, then the first misplaced stop, then a zone, and then a ban.

## Limits on time and memory
- Nearby stops don't each cost a search of the whole map, even on a road between two cities, along a long rule, or with a long way round. README.md has to say which still can, with a measured time.
- On a 500 by 500 grid, 300 stops need at most 1 GB more than one, however long their legs are.
- A reroute takes about as long as a search from the vehicle's place, plus checking the driven edges.

## What else README.md has to say
- It has to warn that hostile zones can make a search very slow, since a search is always exact and has no limit on its work.
- It has to warn that a node with thousands of edges, and turn rules on them all, may take memory that grows with the square of that number.
- It has to show how to get a driver going again who has broken a rule or strayed into a zone, without a banned turn. It also has to say what that loses, and how to tell a strayed vehicle from a finish that can't be reached.
