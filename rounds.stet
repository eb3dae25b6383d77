// Makes a visitor's round of doors.

part of phonetree

// Returns a round that starts at `first`, and takes on as many of the other knocks as fit.
fn Tree.make_round(
  self,
  visitor: HouseholdId,
  first: HouseholdId,
  knocks: [HouseholdId],
  now: Moment,
) -> Round {
  proved require @is_walker(visitor)
  claim @is_sound(visitor, result) and result.doors.size <= @policy.doors_per_round
  claim Task.visit(result).has_distinct_doors()
  claim result.doors[0].household == first
  claim every at in 1..result.doors.size { @is_spare(result.doors[at].household, visitor, knocks) }

  // An ordinary door is only added once the round has every early one that it could have, and
  // never while an early call waits.
  claim @takes_early_first(result, visitor, knocks)
  claim if @could_call_early(visitor, now) { @adds_only_early(result) }

  var round = @start_round(visitor, first)
  if @policy.doors_per_round == 1 { return round }

  others = knocks.filter(id => id != first and @roster.holder_of(id) is :coordinator)
  var waiting = @doors_in_range(visitor, others)
  has_early_call = @has_early_call(visitor, now)
  while round.doors.size < @policy.doors_per_round {
    invariant every id: HouseholdId {
      (any other in waiting { other.id == id })
        == (@is_spare(id, visitor, knocks) and not any door in round.doors { door.household == id })
    }

    id = @next_door(visitor, round, waiting, has_early_call) else break
    round = @extended(round, visitor, id)
    waiting.retain(other => other.id != id)
  }

  round
}

// Whether this visitor could call an early household that's due a call and has no volunteer.
fn Tree.has_early_call(self, visitor: HouseholdId, now: Moment) -> Bool {
  claim result == @could_call_early(visitor, now)

  @homes.any((id, home) => {
    home.household.is_early
      and home.is_unreached()
      and home.is_due_a_call(@policy, now)
      and @roster.holder_of(id) is :coordinator
      and @may_call(visitor, id)
  })
}

// Returns the household that fits a round and is nearest to its last door, or the first of those
// that tie. An early one keeps the ordinary ones off, even if it doesn't fit or waits for a call.
fn Tree.next_door(
  self,
  visitor: HouseholdId,
  round: Round,
  waiting: [Nearby],
  has_early_call: Bool,
) -> HouseholdId? {
  claim if result is some(id) {
    (any other in waiting { other.id == id })
      and (@is_early(id)
        or (not has_early_call and every other in waiting { not @is_early(other.id) }))
  }

  is_early_waiting = has_early_call or waiting.any(other => @is_early(other.id))
  allowed = waiting.filter(other => @is_early(other.id) or not is_early_waiting)

  // Two doors that are farther apart than the offer would make a round of more than twice that.
  offered = Int(@home(visitor).offer.max_meters)
  limit = u32(min(@policy.meters_between_doors, offered))
  last = round.doors.last() else panic("a round has a door")
  places = allowed.map(other => @home(other.id).household.place)
  steps = @streets.distances(@home(last.household).household.place, places, limit)

  var fitting = List<Nearby>()
  for at, other in allowed {
    if steps[at] is some(meters) and length_with(round, meters, other.meters) <= 2 * offered {
      fitting.push(Nearby { id: other.id, meters })
    }
  }

  fitting.min_by(other => other.meters)?.id
}

// Returns how long a round would be with one more door.
fn length_with(round: Round, route: Int, way_home: Int) -> i128 {
  last = round.doors.last() else panic("a round has a door")
  i128(round.meters) - last.way_home.meters + route + way_home
}

// Adds a door, which has to fit.
fn Tree.extended(self, take round: Round, visitor: HouseholdId, id: HouseholdId) -> Round {
  proved require @is_sound(visitor, round)
  claim @is_sound(visitor, result)
  claim result.doors.size == (old round).doors.size + 1
  claim result.doors[..result.doors.size - 1] == (old round).doors
  claim result.doors[result.doors.size - 1].household == id

  last = round.doors.last() else panic("a round has a door")
  (route, way_home) = (@route_between(last.household, id), @route_between(id, visitor))
  meters = length_with(round, route.meters, way_home.meters)
  if not (0 <= meters <= 2 * Int(@home(visitor).offer.max_meters)) {
    panic("a route is as long as its distance")
  }

  round.meters = Int(meters)
  round.doors.push(Door { household: id, route, way_home })
  round
}

// Returns a round of one door, which has to be within what the visitor offered.
fn Tree.start_round(self, visitor: HouseholdId, id: HouseholdId) -> Round {
  claim @is_sound(visitor, result) and result.doors.size == 1 and result.doors[0].household == id

  route = @route_between(visitor, id)
  meters = route.meters
  if not @may_walk(visitor, meters) { panic("a route is as long as its distance") }
  door = Door { household: id, route, way_home: route.reversed() }
  proof door.way_home.leads_back(
    door.route,
    @home(visitor).household.place,
    @home(id).household.place,
    @streets.stretches,
  )
  Round { from: visitor, doors: [door], meters: 2 * meters }
}

fn Tree.route_between(self, from: HouseholdId, to: HouseholdId) -> Route {
  claim leads(result, from, to, @homes, @streets.stretches) and not @is_blocked(result)

  @streets.route(@home(from).household.place, @home(to).household.place)
    else panic("a door that's in range has a route")
}
