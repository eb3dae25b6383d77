// How far it is to walk, which decides who can be sent to a door and who is stranded. The graph
// package proves only a search of the whole map, so this has its own, which stops at a limit.

part of streets

spec data Walk { legs: List<Stretch> }

// Whether there's any way along open streets that's no longer than this.
pub spec fn StreetMap.has_way(self, from: PlaceId, to: PlaceId, meters: Int) -> Bool {
  opaque
  any walk: Walk {
    @is_open_way(walk.legs, from, to) and length(walk.legs) <= meters
  }
}

spec fn StreetMap.is_open_way(self, legs: [Stretch], from: PlaceId, to: PlaceId) -> Bool {
  joins(legs, from, to) and every leg in legs { @is_open(leg) }
}

spec fn StreetMap.is_open(self, leg: Stretch) -> Bool {
  is_on_map(leg, @stretches) and not @closed.has(leg.street)
}

// Returns the length of the shortest walk to each place, or none where that's over the limit.
pub fn StreetMap.distances(self, from: PlaceId, places: [PlaceId], limit: u32) -> List<Int?> {
  claim result.size == places.size
  claim every at, place in places {
    every meters in 0..=Int(limit) {
      @has_way(from, place, meters) == (result[at] is some(shortest) and shortest <= meters)
    }
  }

  best = @search(from, limit)
  prove every place in places { @is_exact(best, from, place, limit) } by {
    @search_is_exact(best, from, place, limit)
  }

  places.map(place => {
    meters = if place == from { 0 } else { best[try @node(place)] }
    if meters <= limit { meters } else { none }
  })
}

data Reached { meters: u32, node: Size }

fn is_nearer(a: Reached, b: Reached) -> Bool { a.meters < b.meters }

// Returns the distance to each node by Dijkstra's algorithm, or limit + 1 where it's more.
fn StreetMap.search(self, from: PlaceId, limit: u32) -> List<Int> {
  claim result.size == @network.graph.node_count
  claim @are_walkable(result, from, limit)
  claim if @nodes.get(from) is some(start) { result[start] == 0 }
  claim every node in 0..result.size { @is_relaxed(result, node) }

  var best = List.filled(@network.graph.node_count, Int(limit) + 1), queue = Heap<Reached>()
  start = @node(from) else return best
  best[start] = 0
  queue.push(Reached { meters: 0, node: start }, is_nearer)
  proof @has_way_to_itself(from)
  while queue.pop(is_nearer) is some(here) {
    invariant @are_walkable(best, from, limit) and best[start] == 0
    invariant every item in queue.items() { item.node < best.size and item.meters <= limit }
    invariant every node in 0..best.size {
      @is_relaxed(best, node) or is_queued(queue.items(), best, node)
    }

    if best[here.node] != here.meters { continue }

    edges = @network.out_edges(here.node)
    for at, next in @network.successors(here.node) {
      invariant @are_walkable(best, from, limit)
        and best[start] == 0
        and best[here.node] == here.meters
      invariant every item in queue.items() { item.node < best.size and item.meters <= limit }
      invariant every node in 0..best.size {
        node == here.node or @is_relaxed(best, node) or is_queued(queue.items(), best, node)
      }

      invariant every done in 0..at { @is_exit_relaxed(best, here.node, done) }

      meters = Int(here.meters) + @lengths[edges[at]]
      if meters < best[next] {
        proof @exit_extends_way(from, here.node, at, here.meters)
        best[next] = meters
        queue.push(Reached { meters: u32(meters), node: next }, is_nearer)
      }
    }
  }

  best
}
