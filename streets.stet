// The streets, and the shortest walks along those that are open.

part distances, proofs/distances, proofs/routes

import graph

// The daemon's own number for a corner, or for any other point where there are homes.
pub type PlaceId = distinct Int

// The daemon's own number for a street, or for any part of one that's closed as a whole.
pub type StreetId = distinct Int

// The part of a street between two places. It can be walked both ways.
pub data Stretch { street: StreetId, from: PlaceId, to: PlaceId, meters: u32 }

fn Stretch.reversed(self) -> Stretch { Stretch { ..self, from: @to, to: @from } }

// A walk. Each leg starts where the last one ended, and there are none if it stays in one place.
pub data Route { legs: List<Stretch>, meters: Int }

pub fn Route.takes(self, street: StreetId) -> Bool { @legs.any(leg => leg.street == street) }

// `next` has to start where this route ends.
pub fn Route.followed_by(self, next: Route) -> Route {
  claim result.continues(self, next)

  meters = @meters.checked_add(next.meters) else panic("a round is no longer than twice an offer")
  Route { legs: @legs + next.legs, meters }
}

pub spec fn Route.continues(self, first: Route, second: Route) -> Bool {
  @legs == first.legs + second.legs and @meters == first.meters + second.meters
}

pub fn Route.reversed(self) -> Route {
  claim result.retraces(self)

  Route { legs: @legs.reversed().map(leg => leg.reversed()), meters: @meters }
}

pub spec fn Route.retraces(self, out: Route) -> Bool {
  @meters == out.meters and @legs.size == out.legs.size and every at, leg in @legs {
    out.legs[out.legs.size - 1 - at] == Stretch { ..leg, from: leg.to, to: leg.from }
  }
}

pub type StreetMap {
  pub readonly stretches: List<Stretch>,
  pub readonly closed: Set<StreetId>,
  // The rest is worked out from those two. The network's edges are numbered as `open` is.
  open: List<Stretch>,
  lengths: List<u32>,
  nodes: Map<PlaceId, Size>,
  network: graph.Network,
} where network.edge_count == open.size and lengths.size == open.size
  claim every stretch in @open { @stretches.has(stretch) and not @closed.has(stretch.street) }
  claim is_network_of(@network, @nodes, @open, @lengths)
  claim every stretch in @stretches { @closed.has(stretch.street) or @open.has(stretch) }

// Whether a route leads from one place to the other with no gap, on stretches that are on the map,
// and is as long as it says.
pub spec fn Route.leads(self, from: PlaceId, to: PlaceId, map: [Stretch]) -> Bool {
  joins(@legs, from, to) and @meters == length(@legs) and every leg in @legs { is_on_map(leg, map) }
}

spec fn joins(legs: [Stretch], from: PlaceId, to: PlaceId) -> Bool {
  last = legs.last() else return from == to
  last.to == to and joins(legs[..legs.size - 1], from, last.from)
}

spec fn length(legs: [Stretch]) -> Int { legs.sum(leg => Int(leg.meters)) }

spec fn is_on_map(leg: Stretch, map: [Stretch]) -> Bool {
  map.has(leg) or map.has(Stretch { ..leg, from: leg.to, to: leg.from })
}

pub fn StreetMap.new(
  take stretches: List<Stretch>,
  take closed: Set<StreetId> = Set(),
) -> StreetMap {
  claim result.stretches == stretches and identical(result.closed, closed)

  open = stretches.filter(stretch => not closed.has(stretch.street))
  var nodes = Map<PlaceId, Size>(), edges = List<(Int, Int)>()
  for at, stretch in open {
    invariant is_numbering(nodes) and edges.size == at
    invariant every edge in 0..at {
      nodes.get(open[edge].from) == edges[edge].0 and nodes.get(open[edge].to) == edges[edge].1
    }

    from = nodes.get_or_insert(stretch.from, nodes.size)
    to = nodes.get_or_insert(stretch.to, nodes.size)
    edges.push((from, to))
  }

  network = graph.Network.undirected(nodes.size, edges) else panic("over 2^30 stretches of street")
  prove edges == edges_of(open, nodes)
  StreetMap {
    stretches,
    closed,
    open,
    lengths: open.map(stretch => stretch.meters),
    nodes,
    network,
  }
}

pub fn StreetMap.has_street(self, street: StreetId) -> Bool {
  @stretches.any(stretch => stretch.street == street)
}

pub fn StreetMap.set_closed(edit self, street: StreetId, is_closed: Bool) {
  claim @stretches == old @stretches
  claim every other: StreetId {
    @closed.has(other) == if other == street { is_closed } else { (old @closed).has(other) }
  }

  var closed = copy @closed
  if is_closed { closed.add(street) } else { _ = closed.swap_remove(street) }
  self = StreetMap.new(@stretches, closed)
}

// Returns the closed streets among these legs, each once and in order.
pub fn StreetMap.closed_along(self, legs: [Stretch]) -> List<StreetId> {
  claim every street: StreetId {
    result.has(street) == (@closed.has(street) and any leg in legs { leg.street == street })
  }

  Set.of(legs.map(leg => leg.street).filter(street => @closed.has(street))).keys()
}

// Returns the shortest walk along open streets, if there is one.
pub fn StreetMap.route(self, from: PlaceId, to: PlaceId) -> Route? {
  claim if result is some(route) { route.leads(from, to, @stretches) }
  claim if result is some(route) {
    every leg in route.legs { not @closed.has(leg.street) }
  }

  if from == to { return Route { legs: [], meters: 0 } }
  path = try @network.shortest_path(try @node(from), try @node(to), @lengths)

  // The graph package doesn't claim that a path joins up, so that's checked here.
  var legs = List<Stretch>(), here = from, meters = 0
  for edge in path.edges {
    invariant joins(legs, from, here) and meters == length(legs)

    leg = if @open[edge].from == here { @open[edge] } else { @open[edge].reversed() }
    if leg.from != here { panic("a path has no gaps") }
    meters = meters.checked_add(leg.meters) else panic("a path has at most 2^30 stretches")
    legs.push(leg)
    here = leg.to
  }

  if here != to { panic("a path ends at its goal") }
  Route { legs, meters }
}

// A place that no open street touches has no node.
fn StreetMap.node(self, place: PlaceId) -> Size? {
  claim if result is some(node) { node < @network.graph.node_count }

  @nodes.get(place)
}
