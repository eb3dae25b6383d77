// Which homes are within the distance that a volunteer has offered to walk.

part of phonetree

fn Tree.may_walk(self, volunteer: HouseholdId, meters: Int) -> Bool {
  @homes.get(volunteer) is some(visitor)
    and visitor.is_on_duty()
    and visitor.offer.will_visit
    and meters <= visitor.offer.max_meters
}

data Walker { id: HouseholdId, meters: Int }

// Returns the volunteers who have offered to walk as far as this household, by open streets.
fn Tree.walkers_in_range(self, id: HouseholdId, volunteers: [HouseholdId]) -> List<Walker> {
  claim every walker in result { volunteers.has(walker.id) and @could_walk_to(walker.id, id) }
  claim every volunteer in volunteers {
    if @could_walk_to(volunteer, id) {
      any walker in result { walker.id == volunteer }
    }
  }

  limit = volunteers.map(volunteer => @home(volunteer).offer.max_meters).max() else return []
  places = volunteers.map(volunteer => @home(volunteer).household.place)
  distances = @streets.distances(@home(id).household.place, places, limit)

  var walkers = List<Walker>()
  for at, volunteer in volunteers {
    if distances[at] is some(meters) and @may_walk(volunteer, meters) {
      walkers.push(Walker { id: volunteer, meters })
    }
  }

  walkers
}

// A household, and how far it is to walk there.
data Nearby { id: HouseholdId, meters: Int }

// Returns the households that a visitor has offered to walk to, with their distances from home. No
// other can fit a round, since getting to it and back would already be too far.
fn Tree.doors_in_range(self, visitor: HouseholdId, ids: [HouseholdId]) -> List<Nearby> {
  proved require @may_walk(visitor, 0)
  claim every door in result { ids.has(door.id) and @could_walk_to(visitor, door.id) }
  claim every id in ids {
    if @could_walk_to(visitor, id) {
      any door in result { door.id == id }
    }
  }

  home = @home(visitor)
  places = ids.map(id => @home(id).household.place)
  distances = @streets.distances(home.household.place, places, home.offer.max_meters)
  prove every at, id in ids { (distances[at] is not none) == @could_walk_to(visitor, id) } by {
    @streets.has_way_back(home.household.place, places[at], home.offer.max_meters)
  }

  var found = List<Nearby>()
  for at, id in ids {
    if distances[at] is some(meters) { found.push(Nearby { id, meters }) }
  }

  found
}

// Returns the households that none of these volunteers has offered to walk as far as.
fn Tree.out_of_range(self, ids: [HouseholdId], volunteers: [HouseholdId]) -> Set<HouseholdId> {
  claim every id: HouseholdId {
    result.has(id)
      == (ids.has(id) and every volunteer in volunteers { not @could_walk_to(volunteer, id) })
  }

  walkers = volunteers.filter(volunteer => @may_walk(volunteer, 0))
  reaches = walkers.map(walker => {
    home = @home(walker)
    Reach { from: home.household.place, meters: home.offer.max_meters }
  })

  are_within = @streets.are_within(reaches, ids.map(id => @home(id).household.place))
  var found = Set<HouseholdId>()
  for at, id in ids {
    if not are_within[at] { found.add(id) }
  }

  found
}
