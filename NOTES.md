# Notes

## Open questions about the spec
- **Is a zone made of nodes or of edges?** Here it's a set of nodes, since routes start and finish at nodes. A junction that through traffic may use has to be left out of the zone.
- **May a route that starts and finishes in the same zone leave it on the way?** Here it may, once, since it enters again only to finish there. Otherwise one-way streets could cut neighbors off from each other.
- **Is a penalty charged once for a route, or each time that its sequence occurs?** Here it's each time, even where two occurrences overlap.

## Rules that must always hold
1. My route leads from my start to my finish, along edges that I gave, each joined to the next.
2. My route never contains a banned sequence, even where bans overlap.
3. My route is in a closed zone only to start or to finish there.
4. I pay exactly for my edges and for the penalties that I trigger, and every penalty is itemized.
5. No legal route is cheaper than mine, even one that passes a node twice.
6. I'm told that there's no route only when there's no legal one.
7. What an error names is really at fault, so I can mend my map or my route from it.

## Other rules
- The route from a node to itself has no edges and costs nothing.
- A route starts with no history, so a sequence counts only if all of it is in the route.
- Two penalties on the same sequence are both charged. If it's also banned, the ban wins.
- A penalty of 0 is still itemized.
- Starting or finishing in one zone doesn't open another, even one that lies inside it.
- A zone may be empty, name a node twice, or be in several pieces. Its pieces count as one zone.
- If a route has several faults, one is named: an unknown edge or a gap first, then a zone, and then a ban.
