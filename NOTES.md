# Notes

## Open questions about the spec
None.

## Rules that must always hold
1. My route leads from my start to my finish, along edges that I gave, each joined to the next. My round also serves all my stops, in order.
2. My route never contains a banned sequence, even where bans overlap, and even across stops.
3. My route is in a closed zone only to start, stop or finish there.
4. I pay exactly for my edges and for the penalties that I trigger, and every penalty is itemized. My round's legs add up to that total.
5. No legal route or round is cheaper than mine, even one that passes a node twice or takes a dearer first leg. When I reroute, that's among those that begin with the edges that I've driven.
6. I'm told that there's no route or round only when there's no legal one, or when I reroute, none that begins with the edges that I've driven.
7. What an error names is really at fault, so I can mend my map, my route or my stops from it.
8. Every call comes to an end.
9. My new route begins with exactly the edges that I've driven, and ends at my finish.

## Other rules
- The route from a node to itself has no edges and costs nothing.
- A route starts with no history, so a sequence counts only if all of it is in the route.
- A penalty is charged at every occurrence of its sequence, even where two overlap.
- Two penalties on the same sequence are both charged. If it's also banned, the ban wins.
- A penalty of 0 is still itemized.
- A zone is a set of nodes. A junction that through traffic may use has to be left out of it.
- A route or a leg with both ends in one zone may leave it once.
- Starting, stopping or finishing in one zone doesn't open another, even one that lies inside it.
- A zone may be empty, name a node twice, or be in several pieces. Its pieces count as one zone.
- If a route has several faults, one is named: an unknown edge or a gap first, then a stop's position, then a zone, and then a ban.
- Of several unknown nodes, the first is named, in the order of start, stops and finish.
- A search has no limit on its work, so it's always exact. README.md has to warn that hostile zones can make it very slow.
- A node with thousands of edges, and turn rules on them all, may take memory that grows with the square of that number. README.md has to warn of that too.

## Rules for rounds
- A round may pass a stop's node, or the finish, without stopping. A leg may be empty.
- A penalty is charged to the leg that has its sequence's last edge. Steps count in the whole route.
- Each leg obeys the zone rule on its own, so a stop opens its zones only for the stay in which it's served.
- A tie goes to the fewest edges. Along those, each stop in turn is served as early as leaves the round legal.
- Of rounds that are equal in cost and in their number of edges, any one may be returned.
- Nearby stops don't each cost a search of the whole map, even on a road between two cities, along a long rule, or with a long way round. README.md has to say which still can, with a measured time.
- On a 500 by 500 grid, 300 stops need at most 1 GB more than one, however long their legs are.
- With no legal round, the leg that's named is the least k for which no legal round covers legs 0 to k.
- Overflow is reported only when legal rounds exist and every one costs too much.
- A position outside the route, or less than the one before, is a violation that names the first such stop.

## Rules for rerouting
- The whole trip is one route. Bans, penalties and zones apply across the vehicle's place, which isn't a stop, and steps count from the trip's start.
- A tie goes to the fewest edges. With no edges driven, the answer is the cheapest route.
- If the driven edges end at the finish, nothing is added. Having passed it earlier doesn't count as arriving.
- An unknown start or finish is named first. Then a fault in the driven edges is named, just as when checking a route of one's own.
- A returned route must be legal. So driven edges that contain a banned sequence, or pass through a zone, are a violation with its step, even at the finish and for the rest of the trip.
- For the same reason, a vehicle that has entered a closed zone has no route to a finish outside it, even if it was heading for that zone before.
- README.md has to show how to get such a driver going again without a banned turn, what that loses, and how to tell a strayed vehicle from a finish that can't be reached.
- Overflow is reported only when there are legal ways on, and the whole trip costs too much by each. With no way on there's no route, whatever the driven edges cost.
- It uses the network as it was prepared, and takes about as long as a search from the vehicle's place, plus checking the driven edges.
