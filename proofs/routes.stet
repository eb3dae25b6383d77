// Why a route still leads somewhere once it's reversed, or joined to another.

part of streets

pub proof fn Route.leads_on(
  self,
  first: Route,
  second: Route,
  from: PlaceId,
  via: PlaceId,
  to: PlaceId,
  map: [Stretch],
) {
  require @continues(first, second) and first.leads(from, via, map) and second.leads(via, to, map)
  claim @leads(from, to, map)

  joins_on(first.legs, second.legs, from, via, to)
}

proof fn joins_on(first: [Stretch], second: [Stretch], from: PlaceId, via: PlaceId, to: PlaceId) {
  require joins(first, from, via) and joins(second, via, to)
  claim joins(first + second, from, to)

  if second.last() is some(last) {
    joins_on(first, second[..second.size - 1], from, via, last.from)
  }
}

pub proof fn Route.leads_back(self, out: Route, from: PlaceId, to: PlaceId, map: [Stretch]) {
  require @retraces(out) and out.leads(from, to, map)
  claim @leads(to, from, map)

  joins_back(out.legs, from, to)
  prove @legs == backwards(out.legs)
}

spec fn backwards(legs: [Stretch]) -> [Stretch] {
  claim result.size == legs.size and length(result) == length(legs)
  claim every at, leg in result {
    legs[legs.size - 1 - at] == Stretch { ..leg, from: leg.to, to: leg.from }
  }

  last = legs.last() else return []
  [Stretch { ..last, from: last.to, to: last.from }] + backwards(legs[..legs.size - 1])
}

proof fn joins_back(legs: [Stretch], from: PlaceId, to: PlaceId) {
  require joins(legs, from, to)
  claim joins(backwards(legs), to, from)

  if legs.last() is some(last) {
    joins_back(legs[..legs.size - 1], from, last.from)
    turned = Stretch { ..last, from: last.to, to: last.from }
    joins_on([turned], backwards(legs[..legs.size - 1]), to, last.from, from)
  }
}

pub proof fn StreetMap.has_way_back(self, from: PlaceId, to: PlaceId, meters: Int) {
  claim @has_way(to, from, meters) == @has_way(from, to, meters)

  // Each direction follows from the other.
  @way_turns(from, to, meters)
  @way_turns(to, from, meters)
}

proof fn StreetMap.way_turns(self, from: PlaceId, to: PlaceId, meters: Int) {
  claim if @has_way(from, to, meters) { @has_way(to, from, meters) }

  prove every walk: Walk {
    if @is_open_way(walk.legs, from, to) and length(walk.legs) <= meters {
      @has_way(to, from, meters)
    }
  } by {
    joins_back(walk.legs, from, to)
    @walk_is_way(Walk { legs: backwards(walk.legs) }, to, from, meters)
  }
}
