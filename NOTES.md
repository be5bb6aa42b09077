# Notes

## Open questions about the spec
None.

## Rules that must always hold
1. My route leads from my start to my finish, along edges that I gave, each joined to the next. My round also serves all my stops, in order.
2. My route never contains a banned sequence, even where bans overlap, and even across stops.
3. My route is in a closed zone only to start, stop or finish there.
4. I pay exactly for my edges and for the penalties that I trigger, and every penalty is itemized. My round's legs add up to that total.
5. No legal route or round is cheaper than mine, even one that passes a node twice or takes a dearer first leg.
6. I'm told that there's no route or round only when there's no legal one.
7. What an error names is really at fault, so I can mend my map, my route or my stops from it.
8. Every call comes to an end.

## Other rules
- The route from a node to itself has no edges and costs nothing.
- A route starts with no history, so a sequence counts only if all of it is in the route.
- A penalty is charged at every occurrence of its sequence, even where two overlap.
- Two penalties on the same sequence are both charged. If it's also banned, the ban wins.
- A penalty of 0 is still itemized.
- A zone is a set of nodes. A junction that through traffic may use has to be left out of it.
- A route or a leg with both ends in one zone may leave it once.
- Starting, stopping or finishing in one zone doesn't open another, even one that lies inside it.
- A zone may be empty, name a node twice, or be in several pieces. Its pieces count as one zone.
- If a route has several faults, one is named: an unknown edge or a gap first, then a stop's position, then a zone, and then a ban.
- Of several unknown nodes, the first is named, in the order of start, stops and finish.
- A search has no limit on its work, so it's always exact. README.md has to warn that hostile zones can make it very slow.
- A node with thousands of edges, and turn rules on them all, may take memory that grows with the square of that number. README.md has to warn of that too.

## Rules for rounds
- A round may pass a stop's node, or the finish, without stopping. A leg may be empty.
- A penalty is charged to the leg that has its sequence's last edge. Steps count in the whole route.
- Each leg obeys the zone rule on its own, so a stop opens its zones only for the stay in which it's served.
- A tie goes to the fewest edges. Along those, each stop in turn is served as early as leaves the round legal.
- With no legal round, the leg that's named is the least k for which no legal round covers legs 0 to k.
- Overflow is reported only when legal rounds exist and every one costs too much.
- A position outside the route, or less than the one before, is a violation that names the first such stop.
