// Makes a visitor's round of doors.

part of phonetree

// Returns a round of one door, which has to be within what the visitor offered.
fn Tree.start_round(self, visitor: HouseholdId, id: HouseholdId) -> Round {
  route = @route_between(visitor, id)
  meters = route.meters
  if not @may_walk(visitor, meters) { panic("a route is as long as its distance") }
  door = Door { household: id, route, way_home: route.reversed() }
  Round { from: visitor, doors: [door], meters: 2 * meters }
}

fn Tree.route_between(self, from: HouseholdId, to: HouseholdId) -> Route {
  @streets.route(@home(from).household.place, @home(to).household.place)
    else panic("a door that's in range has a route")
}
