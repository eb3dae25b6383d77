// How far it is to walk, which decides who can be sent to a door and who is stranded. The graph
// package proves only a search of the whole map, so this has its own, which stops at a limit.

part of streets

spec data Walk { legs: List<Stretch> }

// Whether there's any way along open streets that's no longer than this.
pub spec fn StreetMap.has_way(self, from: PlaceId, to: PlaceId, meters: Int) -> Bool {
  opaque
  any walk: Walk {
    @is_open_way(walk.legs, from, to) and length(walk.legs) <= meters
  }
}

spec fn StreetMap.is_open_way(self, legs: [Stretch], from: PlaceId, to: PlaceId) -> Bool {
  joins(legs, from, to) and every leg in legs { @is_open(leg) }
}

spec fn StreetMap.is_open(self, leg: Stretch) -> Bool {
  is_on_map(leg, @stretches) and not @closed.has(leg.street)
}

// Returns the length of the shortest walk to each place, or none where that's over the limit.
pub fn StreetMap.distances(self, from: PlaceId, places: [PlaceId], limit: u32) -> List<Int?> {
  claim result.size == places.size
  claim every at, place in places {
    every meters in 0..=Int(limit) {
      @has_way(from, place, meters) == (result[at] is some(shortest) and shortest <= meters)
    }
  }

  best = @search([Reach { from, meters: limit }], limit)
  prove every place in places { @is_exact(best, from, place, limit) } by {
    @search_is_exact(best, from, place, limit)
  }

  places.map(place => {
    meters = if place == from { 0 } else { best[try @node(place)] }
    if meters <= limit { meters } else { none }
  })
}

// How far someone will walk from a place.
pub data Reach { from: PlaceId, meters: u32 }

// Returns whether each place is within any of these reaches. It takes one search for them all.
pub fn StreetMap.are_within(self, reaches: [Reach], places: [PlaceId]) -> List<Bool> {
  claim result.size == places.size
  claim every at, place in places {
    result[at] == any reach in reaches { @has_way(place, reach.from, reach.meters) }
  }

  limit = reaches.map(reach => reach.meters).max() else return List.filled(places.size, false)
  best = @search(reaches, limit)
  prove every place in places { @is_exact_for_all(best, reaches, place, limit) } by {
    @search_is_exact_for_all(best, reaches, place, limit)
  }

  starts = Set.of(reaches.map(reach => reach.from))
  places.map(place => if @node(place) is some(node) {
    best[node] <= limit
  } else {
    starts.has(place)
  })
}

data Reached { meters: u32, node: Size }

fn is_nearer(a: Reached, b: Reached) -> Bool { a.meters < b.meters }

// Returns the distance to each node by Dijkstra's algorithm, or limit + 1 where it's more. A reach
// that's shorter than the limit starts with the difference already walked, so that all end
// together.
fn StreetMap.search(self, reaches: [Reach], limit: u32) -> List<Int> {
  proved require every reach in reaches { reach.meters <= limit }
  claim result.size == @network.graph.node_count
  claim @are_walkable(result, reaches, limit) and @has_started(result, reaches, limit)
  claim every node in 0..result.size { @is_relaxed(result, node) }

  var best = List.filled(@network.graph.node_count, Int(limit) + 1), queue = Heap<Reached>()
  for at, reach in reaches {
    invariant @are_walkable(best, reaches, limit) and @has_started(best, reaches[..at], limit)
    invariant every item in queue.items() { item.node < best.size and item.meters <= limit }
    invariant every node in 0..best.size {
      best[node] > limit or is_queued(queue.items(), best, node)
    }

    start = @node(reach.from) else continue
    meters = limit - reach.meters
    if meters < best[start] {
      proof @has_way_to_itself(reach.from)
      best[start] = meters
      queue.push(Reached { meters, node: start }, is_nearer)
    }
  }

  while queue.pop(is_nearer) is some(here) {
    invariant @are_walkable(best, reaches, limit) and @has_started(best, reaches, limit)
    invariant every item in queue.items() { item.node < best.size and item.meters <= limit }
    invariant every node in 0..best.size {
      @is_relaxed(best, node) or is_queued(queue.items(), best, node)
    }

    if best[here.node] != here.meters { continue }

    edges = @network.out_edges(here.node)
    for at, next in @network.successors(here.node) {
      invariant @are_walkable(best, reaches, limit)
        and @has_started(best, reaches, limit)
        and best[here.node] == here.meters
      invariant every item in queue.items() { item.node < best.size and item.meters <= limit }
      invariant every node in 0..best.size {
        node == here.node or @is_relaxed(best, node) or is_queued(queue.items(), best, node)
      }

      invariant every done in 0..at { @is_exit_relaxed(best, here.node, done) }

      meters = Int(here.meters) + @lengths[edges[at]]
      if meters < best[next] {
        proof @exit_extends_way(reaches, here.node, at, Int(limit) - here.meters)
        best[next] = meters
        queue.push(Reached { meters: u32(meters), node: next }, is_nearer)
      }
    }
  }

  best
}
