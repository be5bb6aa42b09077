// What it takes for a route to stay legal as it grows, an edge at a time.

import ../networks { EdgeId, Network, NodeId, ZoneId }
import ../routes {
  avoids_bans, end_of, is_in, is_legal, is_walk, nodes_along, occurs_at, passes_through,
}
import ./histories { ends_with_ban }

pub spec data Trip { network: Network, start: NodeId, finish: NodeId }

pub spec fn Trip.is_made_by(self, route: [EdgeId]) -> Bool {
  routes.is_legal_between(@network, @start, @finish, route)
}

// The route ends in the zone, and has been outside it.
pub spec fn Trip.has_entered(self, route: [EdgeId], zone: ZoneId) -> Bool {
  opaque

  claim if result {
    route.size > 0 and is_in(@network, zone, end_of(@network, @start, route))
  }

  is_in(@network, zone, end_of(@network, @start, route))
    and any node in nodes_along(@network, @start, route) { not is_in(@network, zone, node) }
}

// The route is legal so far, and hasn't shut itself into a zone that the finish isn't in.
pub spec fn Trip.is_viable(self, route: [EdgeId]) -> Bool {
  opaque

  claim if result { is_legal(@network, @start, route) }
  claim if @is_made_by(route) or (route.size == 0 and @network.has_node(@start)) { result }

  is_legal(@network, @start, route) and every zone: ZoneId {
    if @has_entered(route, zone) { is_in(@network, zone, @finish) }
  }
}

// The edge leaves no zone that the route has entered, and enters only zones that hold the finish.
pub spec fn Trip.zones_allow(self, route: [EdgeId], id: EdgeId) -> Bool {
  @network.edges.get(Int(id)) is some(edge) and every zone: ZoneId {
    if is_in(@network, zone, edge.to) {
      is_in(@network, zone, edge.from) or is_in(@network, zone, @finish)
    } else {
      not @has_entered(route, zone)
    }
  }
}

pub proof fn viable_with_one_more(trip: Trip, route: [EdgeId], id: EdgeId) {
  claim trip.is_viable(route + [id])
    == (trip.is_viable(route)
      and trip.network.edges.get(Int(id))?.from == end_of(trip.network, trip.start, route)
      and not ends_with_ban(trip.network, route + [id])
      and trip.zones_allow(route, id))

  walk_with_one_more(trip, route, id)
  bans_with_one_more(trip.network, route, id)
  if trip.network.edges.get(Int(id))?.from == end_of(trip.network, trip.start, route) {
    passes_with_one_more(trip, route, id)
  }
}

pub proof fn entered_with_one_more(trip: Trip, route: [EdgeId], id: EdgeId) {
  spec network = trip.network

  require network.edges.get(Int(id))?.from == end_of(network, trip.start, route)

  spec edge = network.edges[id]
  claim every zone: ZoneId {
    trip.has_entered(route + [id], zone)
      == (is_in(network, zone, edge.to)
        and (trip.has_entered(route, zone) or not is_in(network, zone, edge.from)))
  }
}

proof fn passes_with_one_more(trip: Trip, route: [EdgeId], id: EdgeId) {
  spec network = trip.network

  require Int(id) < network.edges.size

  claim every zone: ZoneId {
    passes_through(network, zone, nodes_along(network, trip.start, route + [id]))
      == (passes_through(network, zone, nodes_along(network, trip.start, route))
        or (trip.has_entered(route, zone) and not is_in(network, zone, network.edges[id].to)))
  } by {
    walk_with_one_more(trip, route, id)
    passes_with_one_node_more(
      network,
      zone,
      nodes_along(network, trip.start, route),
      network.edges[id].to,
    )
  }
}

proof fn passes_with_one_node_more(network: Network, zone: ZoneId, nodes: [NodeId], next: NodeId) {
  require nodes.size > 0

  claim passes_through(network, zone, nodes + [next])
    == (passes_through(network, zone, nodes)
      or (is_in(network, zone, nodes[nodes.size - 1])
        and not is_in(network, zone, next)
        and any node in nodes { not is_in(network, zone, node) }))
}

proof fn walk_with_one_more(trip: Trip, route: [EdgeId], id: EdgeId) {
  spec network = trip.network
  spec start = trip.start

  claim nodes_along(network, start, route + [id])
    == nodes_along(network, start, route) + [end_of(network, start, route + [id])]
  claim is_walk(network, start, route + [id])
    == (is_walk(network, start, route)
      and network.edges.get(Int(id))?.from == end_of(network, start, route))
}

proof fn bans_with_one_more(network: Network, route: [EdgeId], id: EdgeId) {
  claim avoids_bans(network, route + [id])
    == (avoids_bans(network, route) and not ends_with_ban(network, route + [id]))
}
