fn stretch(street: Int, from: Int, to: Int, meters: u32) -> Stretch {
  Stretch { street: StreetId(street), from: PlaceId(from), to: PlaceId(to), meters }
}

// Street 10 runs 1-2-3, and street 20 is a longer way from 3 to 1.
fn block() -> StreetMap {
  StreetMap.new([stretch(10, 1, 2, 100), stretch(10, 2, 3, 100), stretch(20, 3, 1, 500)])
}

test "a route is the shortest, with each leg facing the way that it's walked" {
  expect block().route(PlaceId(3), PlaceId(1))
    == Route { legs: [stretch(10, 3, 2, 100), stretch(10, 2, 1, 100)], meters: 200 }
}

test "closing a street closes all of it, until it's opened again" {
  var map = block()
  map.set_closed(StreetId(10), true)
  expect map.route(PlaceId(1), PlaceId(3)) == Route { legs: [stretch(20, 1, 3, 500)], meters: 500 }
  expect map.route(PlaceId(1), PlaceId(2)) is none

  map.set_closed(StreetId(10), false)
  expect map.route(PlaceId(1), PlaceId(2))?.meters == 100
}

test "homes in one building need no street" {
  expect block().route(PlaceId(9), PlaceId(9)) == Route { legs: [], meters: 0 }
}

test "the longest stretches add up exactly" {
  map = StreetMap.new([stretch(1, 1, 2, 4_294_967_295), stretch(1, 2, 3, 4_294_967_295)])
  expect map.route(PlaceId(1), PlaceId(3))?.meters == 8_589_934_590
}

type Small = u8 where it < 6
data Sketch { street: Small, from: Small, to: Small, meters: Small }

// Finds the distance to each place by trying every open stretch again and again.
fn plain_distances(sketches: [Sketch], closed: [Small], start: Small) -> List<Int?> {
  var best = List<Int?>.filled(6, none)
  best[start] = 0
  for _ in 0..6 {
    for sketch in sketches.filter(sketch => not closed.has(sketch.street)) {
      for (from, to) in [(sketch.from, sketch.to), (sketch.to, sketch.from)] {
        so_far = best[from] else continue
        best[to] = min(best[to] else Int.max_value(), so_far + sketch.meters)
      }
    }
  }

  best
}

test "walks agree with a plain search" (
  sketches: List<Sketch>,
  closed: List<Small>,
  start: Small,
  limit: Small,
) {
  stretches = sketches.map(each => stretch(each.street, each.from, each.to, each.meters))
  var map = StreetMap.new(stretches)
  shut = closed.first_items(2)
  for street in shut { map.set_closed(StreetId(street), true) }

  wanted = plain_distances(sketches, shut, start)
  distances = map.distances(PlaceId(start), List.filled_by(6, place => PlaceId(place)), limit)
  for place, meters in wanted {
    expect distances[place] == if meters is some(found) and found <= limit { meters } else { none }

    found_route = map.route(PlaceId(start), PlaceId(place))
    expect found_route?.meters == meters
    route = found_route else continue
    var here = PlaceId(start)
    for leg in route.legs {
      expect leg.from == here and not shut.any(street => StreetId(street) == leg.street)
      expect stretches.has(leg) or stretches.has(Stretch { ..leg, from: leg.to, to: leg.from })
      here = leg.to
    }

    expect here == PlaceId(place) and route.legs.sum(leg => Int(leg.meters)) == route.meters
  }
}

test "so do the places that any of several walkers can reach" (
  sketches: List<Sketch>,
  closed: Small,
  walkers: List<(Small, Small)>,
) {
  var map =
    StreetMap.new(sketches.map(each => stretch(each.street, each.from, each.to, each.meters)))
  map.set_closed(StreetId(closed), true)

  wanted = List.filled_by(6, place => walkers.any(((start, limit)) => {
    plain_distances(sketches, [closed], start)[place] is some(meters) and meters <= limit
  }))

  reaches = walkers.map(((start, limit)) => Reach { from: PlaceId(start), meters: limit })
  expect map.are_within(reaches, List.filled_by(6, place => PlaceId(place))) == wanted
}
