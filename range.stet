// Which homes are within the distance that a volunteer has offered to walk.

part of phonetree

fn Tree.is_walker(self, volunteer: HouseholdId) -> Bool {
  @homes.get(volunteer) is some(home) and home.is_walker()
}

fn Tree.may_walk(self, volunteer: HouseholdId, meters: Int) -> Bool {
  @homes.get(volunteer) is some(home) and home.is_walker() and meters <= home.offer.max_meters
}

// A household, and how far it is to walk there.
data Nearby { id: HouseholdId, meters: Int }

// Returns those of these households that are within `limit` of another's door, by open streets.
fn Tree.nearby(self, from: HouseholdId, ids: [HouseholdId], limit: u32) -> List<Nearby> {
  claim every found in result {
    ids.has(found.id) and found.meters <= limit and every meters in 0..=Int(limit) {
      @has_way(from, found.id, meters) == (found.meters <= meters)
    }
  }

  claim every id in ids {
    if @has_way(from, id, limit) {
      any found in result { found.id == id }
    }
  }

  places = ids.map(id => @home(id).household.place)
  distances = @streets.distances(@home(from).household.place, places, limit)

  var found = List<Nearby>()
  for at, id in ids {
    if distances[at] is some(meters) { found.push(Nearby { id, meters }) }
  }

  found
}

// Returns the volunteers who have offered to walk as far as this household, by open streets.
fn Tree.walkers_in_range(self, id: HouseholdId, volunteers: [HouseholdId]) -> List<Nearby> {
  claim every walker in result { volunteers.has(walker.id) and @could_walk_to(walker.id, id) }
  claim every volunteer in volunteers {
    if @could_walk_to(volunteer, id) {
      any walker in result { walker.id == volunteer }
    }
  }

  limit = volunteers.map(volunteer => @home(volunteer).offer.max_meters).max() else return []
  var walkers = @nearby(id, volunteers, limit)
  walkers.retain(walker => @may_walk(walker.id, walker.meters))
  walkers
}

// Returns the households that a visitor has offered to walk to, with their distances from home. No
// other can fit a round, since getting to it and back would already be too far.
fn Tree.doors_in_range(self, visitor: HouseholdId, ids: [HouseholdId]) -> List<Nearby> {
  proved require @is_walker(visitor)
  claim every door in result { ids.has(door.id) and @could_walk_to(visitor, door.id) }
  claim every id in ids {
    if @could_walk_to(visitor, id) {
      any door in result { door.id == id }
    }
  }

  offered = @home(visitor).offer.max_meters
  prove every id in ids {
    @has_way(visitor, id, offered) == @could_walk_to(visitor, id)
  } by {
    if @place_of(id) is some(place) {
      @streets.has_way_back(@home(visitor).household.place, place, offered)
    }
  }

  @nearby(visitor, ids, offered)
}

// Returns the households that none of these volunteers has offered to walk as far as.
fn Tree.out_of_range(self, ids: [HouseholdId], volunteers: [HouseholdId]) -> Set<HouseholdId> {
  claim every id: HouseholdId {
    result.has(id)
      == (ids.has(id) and every volunteer in volunteers { not @could_walk_to(volunteer, id) })
  }

  walkers = volunteers.filter(volunteer => @is_walker(volunteer))
  reaches = walkers.map(walker => {
    home = @home(walker)
    Reach { from: home.household.place, meters: home.offer.max_meters }
  })

  are_within = @streets.are_within(reaches, ids.map(id => @home(id).household.place))
  var found = Set<HouseholdId>()
  for at, id in ids {
    if not are_within[at] { found.add(id) }
  }

  found
}
