// What a volunteer is asked to do, and what's left of it once a household is crossed off.

part proofs/tasks

import ./households { HouseholdId }
import ./streets { Route, StreetId }

// All that a volunteer is asked to do for now.
pub type Task =
  // Stop, and wait for the next message.
  | nothing
  // Phone these households, in this order.
  | calls(List<HouseholdId>)
  | visit(Round)

// Knock at these doors in order, and then take the last one's way home.
pub data Round {
  // The household at whose door the first route starts. In a new round, that's the visitor's own.
  from: HouseholdId,
  doors: List<Door>,
  // Its length as it was first sent, which is all its routes and the last door's way home.
  meters: Int,
}

// Its route starts at the door before. Every door has a way home, since a round may end at any.
pub data Door { household: HouseholdId, route: Route, way_home: Route }

pub fn Task.households(self) -> List<HouseholdId> {
  claim every id: HouseholdId { result.has(id) == @has(id) }

  match self {
    :nothing => []
    :calls(ids) => ids
    :visit(round) => round.doors.map(door => door.household)
  }
}

pub fn Task.has(self, id: HouseholdId) -> Bool {
  match self {
    :nothing => false
    :calls(ids) => ids.has(id)
    :visit(round) => round.doors.any(door => door.household == id)
  }
}

pub fn Task.takes_street(self, street: StreetId) -> Bool {
  self is :visit(round)
    and round.doors.any(door => door.route.takes(street) or door.way_home.takes(street))
}

// Returns a household's door, if the task is a round that has it.
pub fn Task.door_of(self, id: HouseholdId) -> Door? {
  :visit(round) = self else return none
  round.doors.first_where(door => door.household == id)
}

// Returns the way home that a visitor is sent with this task, which is its last door's.
pub fn Task.way_home(self) -> Route? {
  :visit(round) = self else return none
  round.doors.last()?.way_home
}

pub spec fn Task.is_empty(self) -> Bool {
  match self {
    :nothing => true
    :calls(ids) => ids.is_empty()
    :visit(round) => round.doors.is_empty()
  }
}

pub spec fn Task.has_distinct_doors(self) -> Bool {
  opaque
  :visit(round) = self else return true
  every later in 0..round.doors.size {
    every sooner in 0..later {
      round.doors[sooner].household != round.doors[later].household
    }
  }
}

// Crosses a household off. `is_own_report` says whether the task's own volunteer reported on it.
pub fn Task.without(self, id: HouseholdId, is_own_report: Bool) -> Task {
  claim if @has_distinct_doors() {
    result.has_distinct_doors()
      and every other: HouseholdId { result.has(other) == (other != id and @has(other)) }
  }

  claim if @has_distinct_doors() and @has(id) { result.is_rest_of(self, id, is_own_report) }

  if not @has(id) { return copy self }
  rest: Task = match self {
    :nothing => :nothing
    :calls(ids) => :calls(ids.filter(other => other != id))
    :visit(round) => :visit(round.without(id, is_own_report))
  }

  if rest.households().is_empty() { :nothing } else { rest }
}

// This is what's left of a task without one of its households.
pub spec fn Task.is_rest_of(self, was: Task, id: HouseholdId, is_own_report: Bool) -> Bool {
  opaque
  (every other: HouseholdId { @has(other) == (other != id and was.has(other)) })
    and (self is :nothing or not @is_empty())
    and match self {
      :nothing => true
      :calls(ids) => was is :calls(had) and ids == had.filter(other => other != id)
      :visit(round) => was is :visit(had)
        and had.doors.find_where(door => door.household == id) is some(at)
        and round.is_rest_of(had, at, at == 0 and is_own_report)
    }
}

// Only a visitor's own report on their next door shows that they've walked its route. Any other
// door is walked past, so that nobody has to pick their own way to the one after it.
fn Round.without(self, id: HouseholdId, is_own_report: Bool) -> Round {
  claim if @doors.find_where(door => door.household == id) is some(at) {
    result.is_rest_of(self, at, at == 0 and is_own_report)
  }

  var rest = copy self
  at = @doors.find_where(door => door.household == id) else return rest
  gone = rest.doors.remove(at)
  if at == 0 and is_own_report {
    rest.from = id
  } else if at < rest.doors.size {
    rest.doors[at].route = gone.route.followed_by(rest.doors[at].route)
  }

  rest
}

// This is what's left of a round without one door, whose route is either behind or walked past.
pub spec fn Round.is_rest_of(self, was: Round, gone: Size, is_behind: Bool) -> Bool {
  gone < was.doors.size
    and @doors.size == was.doors.size - 1
    and @meters == was.meters
    and @from == (if is_behind { was.doors[gone].household } else { was.from })
    and every at, door in @doors {
      source = was.doors[if at < gone { at } else { at + 1 }]
      door.household == source.household
        and door.way_home == source.way_home
        and if at == gone and not is_behind {
          door.route.continues(was.doors[gone].route, source.route)
        } else {
          door.route == source.route
        }
    }
}
