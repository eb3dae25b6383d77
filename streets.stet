// The streets, and the shortest walks along those that are open.

import graph

// The daemon's own number for a corner, or for any other point where there are homes.
pub type PlaceId = distinct Int

// The daemon's own number for a street, or for any part of one that's closed as a whole.
pub type StreetId = distinct Int

// The part of a street between two places. It can be walked both ways.
pub data Stretch { street: StreetId, from: PlaceId, to: PlaceId, meters: u32 }

// A walk. Each leg starts where the last one ended, and there are none if it stays in one place.
pub data Route { legs: List<Stretch>, meters: Int }

pub type StreetMap {
  stretches: List<Stretch>,
  pub readonly closed: Set<StreetId>,
  // The rest is worked out from those two. The network's edges are numbered as `open` is.
  open: List<Stretch>,
  lengths: List<u32>,
  nodes: Map<PlaceId, Size>,
  network: graph.Network,
} where network.edge_count == open.size and lengths.size == open.size
  claim every stretch in @open { not @closed.has(stretch.street) }

pub fn StreetMap.new(
  take stretches: List<Stretch>,
  take closed: Set<StreetId> = Set(),
) -> StreetMap {
  claim identical(result.closed, closed)

  open = stretches.filter(stretch => not closed.has(stretch.street))
  var nodes = Map<PlaceId, Size>(), edges = List<(Int, Int)>()
  for stretch in open {
    from = nodes.get_or_insert(stretch.from, nodes.size)
    to = nodes.get_or_insert(stretch.to, nodes.size)
    edges.push((from, to))
  }

  network = graph.Network.undirected(nodes.size, edges) else panic("over 2^30 stretches of street")
  StreetMap {
    stretches,
    closed,
    open,
    lengths: open.map(stretch => stretch.meters),
    nodes,
    network,
  }
}

pub fn StreetMap.has_street(self, street: StreetId) -> Bool {
  @stretches.any(stretch => stretch.street == street)
}

pub fn StreetMap.set_closed(edit self, street: StreetId, is_closed: Bool) {
  claim every other: StreetId {
    @closed.has(other) == if other == street { is_closed } else { (old @closed).has(other) }
  }

  var closed = copy @closed
  if is_closed { closed.add(street) } else { _ = closed.swap_remove(street) }
  self = StreetMap.new(@stretches, closed)
}

// Returns the shortest walk along open streets, if there is one.
pub fn StreetMap.route(self, from: PlaceId, to: PlaceId) -> Route? {
  claim if result is some(route) {
    every leg in route.legs { not @closed.has(leg.street) }
  }

  if from == to { return Route { legs: [], meters: 0 } }
  path = try @network.shortest_path(try @node(from), try @node(to), @lengths)
  var legs = List<Stretch>(), here = from
  for edge in path.edges {
    stretch = @open[edge]
    next = if stretch.from == here { stretch.to } else { stretch.from }
    legs.push(Stretch { ..stretch, from: here, to: next })
    here = next
  }

  Route { legs, meters: path.cost }
}

// Returns the length of the shortest walk to each place, or none where that's over the limit.
pub fn StreetMap.distances(self, from: PlaceId, places: [PlaceId], limit: Int) -> List<Int?> {
  claim result.size == places.size

  var search = graph.Search.new(@network.graph.node_count)
  if @node(from) is some(start) { search.start([graph.Step { to: start, cost: 0 }]) }
  while search.next() is some((_, meters)) and meters <= limit {
    search.relax_out_edges(@network, @lengths, _ => 0)
  }

  places.map(place => {
    meters = if place == from { 0 } else { try search.paths.cost(try @node(place)) }
    if meters <= limit { meters } else { none }
  })
}

// A place that no open street touches has no node.
fn StreetMap.node(self, place: PlaceId) -> Size? {
  claim if result is some(node) { node < @network.graph.node_count }

  node = try @nodes.get(place)
  if node >= @network.graph.node_count { panic("the network has a node for each place") }
  node
}
