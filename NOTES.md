# Notes

## Open questions about the spec
- **Is a zone made of nodes or of edges?** Here it's a set of nodes, since routes start and finish at nodes. A junction that through traffic may use has to be left out of the zone.
- **May a route that starts and finishes in the same zone leave it on the way?** Here it may, once, since it enters again only to finish there. Otherwise one-way streets could cut neighbors off from each other. But it makes the problem NP-hard when many such zones overlap without nesting, and a contrived map of 50 nodes then takes half a minute. If the route had to stay inside, or such zones had to nest, no map would take exponential time.
- **Is a penalty charged once for a route, or each time that its sequence occurs?** Here it's each time, even where two occurrences overlap.
- **Should a search give up after too much work?** Here it never does, so it's always exact, but hostile zones can keep it busy for years. The alternative is a limit that the caller sets, and a new failure.
- **Can a node have thousands of edges, with turn rules on them all?** Here that's assumed not to happen: memory grows with the square of that number, to 1.7 GB at 10,000. The alternative is to store only the moves that a rule changes, which means a new state graph and new proofs.

## Rules that must always hold
1. My route leads from my start to my finish, along edges that I gave, each joined to the next.
2. My route never contains a banned sequence, even where bans overlap.
3. My route is in a closed zone only to start or to finish there.
4. I pay exactly for my edges and for the penalties that I trigger, and every penalty is itemized.
5. No legal route is cheaper than mine, even one that passes a node twice.
6. I'm told that there's no route only when there's no legal one.
7. What an error names is really at fault, so I can mend my map or my route from it.
8. Every call comes to an end.

## Other rules
- The route from a node to itself has no edges and costs nothing.
- A route starts with no history, so a sequence counts only if all of it is in the route.
- Two penalties on the same sequence are both charged. If it's also banned, the ban wins.
- A penalty of 0 is still itemized.
- Starting or finishing in one zone doesn't open another, even one that lies inside it.
- A zone may be empty, name a node twice, or be in several pieces. Its pieces count as one zone.
- If a route has several faults, one is named: an unknown edge or a gap first, then a zone, and then a ban.
