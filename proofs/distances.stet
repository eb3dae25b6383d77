// Why the search in distances.stet finds exactly the shortest walks. Each distance that it records
// is that of a real walk, and it stops only when no stretch gives a shorter one.

part of streets

// The network has one node for each place, and one edge each way for each open stretch.
spec fn is_network_of(
  network: graph.Network,
  nodes: Map<PlaceId, Size>,
  open: [Stretch],
  lengths: [u32],
) -> Bool {
  opaque
  network.graph.node_count == nodes.size
    and is_numbering(nodes)
    and lengths == open.map(stretch => stretch.meters)
    and network.has_only_edges(edges_of(open, nodes), true)
    and every edge, stretch in open {
      nodes.get(stretch.from) is some(a)
        and nodes.get(stretch.to) is some(b)
        and network.has_numbered_edge(a, b, edge)
        and network.has_numbered_edge(b, a, edge)
    }
}

spec fn is_numbering(nodes: Map<PlaceId, Size>) -> Bool {
  every a, m in nodes {
    m < nodes.size and every b, n in nodes { m != n or a == b }
  }
}

spec fn edges_of(open: [Stretch], nodes: Map<PlaceId, Size>) -> [(Int, Int)] {
  open.map(stretch => (Int(nodes.get(stretch.from) else 0), Int(nodes.get(stretch.to) else 0)))
}

spec fn StreetMap.are_walkable(self, best: [Int], reaches: [Reach], limit: Int) -> Bool {
  best.size == @network.graph.node_count
    and (every meters in best { 0 <= meters <= limit + 1 })
    and every place, node in @nodes {
      node < best.size and (best[node] > limit or @gets_to(reaches, place, limit - best[node]))
    }
}

// One of the reaches gets to this place with so many meters to spare.
spec fn StreetMap.gets_to(self, reaches: [Reach], place: PlaceId, spare: Int) -> Bool {
  any reach in reaches { @has_way(reach.from, place, reach.meters - spare) }
}

spec fn StreetMap.has_started(self, best: [Int], reaches: [Reach], limit: Int) -> Bool {
  every reach in reaches {
    if @nodes.get(reach.from) is some(start) {
      start < best.size and best[start] <= limit - reach.meters
    }
  }
}

// No edge out of this node gives a shorter walk than the best so far.
spec fn StreetMap.is_relaxed(self, best: [Int], node: Int) -> Bool {
  0 <= node < @network.graph.node_count
    and every at in 0..@network.successors(node).size { @is_exit_relaxed(best, node, at) }
}

spec fn StreetMap.is_exit_relaxed(self, best: [Int], node: Int, at: Int) -> Bool {
  0 <= node < best.size
    and best.size == @network.graph.node_count
    and @network.successors(node).get(at) is some(next)
    and @network.out_edges(node).get(at) is some(edge)
    and best[next] <= best[node] + @lengths[edge]
}

spec fn is_queued(queue: [Reached], best: [Int], node: Int) -> Bool {
  any item in queue { item.node == node and best.get(node) == Int(item.meters) }
}

spec fn StreetMap.is_exact(self, best: [Int], from: PlaceId, to: PlaceId, limit: Int) -> Bool {
  every meters in 0..=limit {
    @has_way(from, to, meters)
      == (to == from
        or (@nodes.get(to) is some(node) and node < best.size and best[node] <= meters))
  }
}

spec fn StreetMap.is_exact_for_all(
  self,
  best: [Int],
  reaches: [Reach],
  to: PlaceId,
  limit: Int,
) -> Bool {
  (any reach in reaches { @has_way(to, reach.from, reach.meters) })
    == if @nodes.get(to) is some(node) {
      node < best.size and best[node] <= limit
    } else {
      any reach in reaches { reach.from == to }
    }
}

proof fn StreetMap.has_way_to_itself(self, place: PlaceId) {
  claim @has_way(place, place, 0)

  // The walk with no legs will do, even at a place that's on no street.
  @walk_is_way(Walk { legs: [] }, place, place, 0)
}

proof fn StreetMap.walk_is_way(self, walk: Walk, from: PlaceId, to: PlaceId, meters: Int) {
  require @is_open_way(walk.legs, from, to) and length(walk.legs) <= meters
  claim @has_way(from, to, meters)
}

proof fn StreetMap.leg_extends_way(self, from: PlaceId, leg: Stretch, meters: Int) {
  require @has_way(from, leg.from, meters) and @is_open(leg)
  claim @has_way(from, leg.to, meters + leg.meters)

  prove every walk: Walk {
    if @is_open_way(walk.legs, from, leg.from) and length(walk.legs) <= meters {
      @has_way(from, leg.to, meters + leg.meters)
    }
  } by {
    @walk_is_way(Walk { legs: walk.legs + [leg] }, from, leg.to, meters + leg.meters)
  }
}

proof fn StreetMap.exit_extends_way(self, reaches: [Reach], node: Size, at: Size, spare: Int) {
  require node < @network.graph.node_count and at < @network.successors(node).size
  require every place, number in @nodes { number != node or @gets_to(reaches, place, spare) }
  claim every place, number in @nodes {
    number != @network.successors(node)[at]
      or @gets_to(reaches, place, spare - @lengths[@network.out_edges(node)[at]])
  }

  stretch = @open[@network.out_edges(node)[at]]
  leg = if @nodes.get(stretch.from) == node { stretch } else { stretch.reversed() }
  prove @nodes.get(leg.from) == node and @nodes.get(leg.to) == Size(@network.successors(node)[at])
  prove every reach in reaches {
    if @has_way(reach.from, leg.from, reach.meters - spare) {
      @has_way(reach.from, leg.to, reach.meters - (spare - leg.meters))
    }
  } by {
    @leg_extends_way(reach.from, leg, reach.meters - spare)
  }
}

proof fn StreetMap.leg_is_relaxed(self, best: [Int], leg: Stretch) {
  require best.size == @network.graph.node_count and @is_open(leg)
  require every node in 0..best.size { @is_relaxed(best, node) }
  claim @nodes.get(leg.from) is some(a)
    and @nodes.get(leg.to) is some(b)
    and a < best.size
    and b < best.size
    and best[b] <= best[a] + leg.meters

  edge = @open.find(leg) else @open.find(leg.reversed()) else 0
  a = @nodes.get(leg.from) else 0
  b = @nodes.get(leg.to) else 0
  prove @network.has_numbered_edge(a, b, edge)
  prove any at, next in @network.successors(a) { next == b and @network.out_edges(a)[at] == edge }
}

proof fn StreetMap.no_walk_is_shorter(
  self,
  best: [Int],
  legs: [Stretch],
  from: PlaceId,
  to: PlaceId,
  walked: Int,
) {
  require best.size == @network.graph.node_count and @is_open_way(legs, from, to)
  require if @nodes.get(from) is some(start) { start < best.size and best[start] <= walked }
  require every node in 0..best.size { @is_relaxed(best, node) }
  claim to == from
    or (@nodes.get(to) is some(node) and node < best.size and best[node] <= walked + length(legs))

  if legs.last() is some(last) {
    @no_walk_is_shorter(best, legs[..legs.size - 1], from, last.from, walked)
    @leg_is_relaxed(best, last)
  }
}

proof fn StreetMap.no_way_is_shorter(self, best: [Int], from: PlaceId, to: PlaceId, walked: Int) {
  require best.size == @network.graph.node_count
  require if @nodes.get(from) is some(start) { start < best.size and best[start] <= walked }
  require every node in 0..best.size { @is_relaxed(best, node) }
  claim every meters: Int {
    if @has_way(from, to, meters) {
      to == from
        or (@nodes.get(to) is some(node) and node < best.size and best[node] <= walked + meters)
    }
  }

  prove every walk: Walk {
    if @is_open_way(walk.legs, from, to) {
      to == from
        or (@nodes.get(to) is some(node)
          and node < best.size
          and best[node] <= walked + length(walk.legs))
    }
  } by {
    @no_walk_is_shorter(best, walk.legs, from, to, walked)
  }
}

proof fn StreetMap.search_is_exact(self, best: [Int], from: PlaceId, to: PlaceId, limit: u32) {
  require @are_walkable(best, [Reach { from, meters: limit }], limit)
  require @has_started(best, [Reach { from, meters: limit }], limit)
  require every node in 0..best.size { @is_relaxed(best, node) }
  claim @is_exact(best, from, to, limit)

  @no_way_is_shorter(best, from, to, 0)
}

proof fn StreetMap.search_is_exact_for_all(
  self,
  best: [Int],
  reaches: [Reach],
  to: PlaceId,
  limit: u32,
) {
  require @are_walkable(best, reaches, limit) and @has_started(best, reaches, limit)
  require every node in 0..best.size { @is_relaxed(best, node) }
  claim @is_exact_for_all(best, reaches, to, limit)

  prove every reach in reaches {
    @has_way(to, reach.from, reach.meters) == @has_way(reach.from, to, reach.meters)
  } by {
    @has_way_back(reach.from, to, reach.meters)
  }

  prove every reach in reaches {
    if @has_way(reach.from, to, reach.meters) {
      to == reach.from or (@nodes.get(to) is some(node) and best[node] <= limit)
    }
  } by {
    @no_way_is_shorter(best, reach.from, to, Int(limit) - reach.meters)
  }
}
