// The terms that the claims about the walk home use. Like those in terms.stet, they're written from
// NOTES.md and kept apart from the code that they judge.

part of roster

// What a report, an offer or a closure does to a visitor. They may have `reported` on a household,
// had their `last_door` crossed off, or been stopped. If their round is called off, they start home
// from the door that they last reported on, and otherwise from that last door. Nothing else starts
// or changes a walk.
pub spec fn Roster.follows_visitor(
  self,
  before: Roster,
  volunteer: HouseholdId,
  reported: HouseholdId?,
  last_door: Door?,
  is_stopped: Bool,
) -> Bool {
  opaque
  outing = @outings.get(volunteer)
  was = before.outings.get(volunteer)
    else return outing is none and @starts_home(before, volunteer, last_door)
  own_door = was.doors.first_where(door => reported == door.household)
  last_reported = own_door else was.last_reported
  is_stopped_now = is_stopped and before.task_of(volunteer) is :visit(_)
  turned_at = if is_stopped_now {
    last_reported
  } else if was.is_called_off and before.is_free(volunteer) {
    own_door
  } else {
    none
  }

  outing == Outing { ..was, last_reported, is_called_off: was.is_called_off or is_stopped_now }
    and @starts_home(before, volunteer, turned_at else last_door)
}

// The volunteer is on this door's way home, and isn't being timed yet. With no door, their walk is
// as it was.
pub spec fn Roster.starts_home(self, before: Roster, volunteer: HouseholdId, from: Door?) -> Bool {
  @walks_home.get(volunteer)
    == if from is some(door) {
      WalkHome { door: door.household, route: door.way_home }
    } else {
      before.walks_home.get(volunteer)
    }
}

// Returns the household that was reported on, if it was this volunteer who reported.
pub spec fn own_report(volunteer: HouseholdId, id: HouseholdId, reporter: Person?) -> HouseholdId? {
  if reporter == :neighbor(volunteer) { id } else { none }
}

// Returns a household's door, if it's all that's left of the round that a volunteer was last told
// of, and they haven't started home yet.
pub spec fn Roster.last_door(self, volunteer: HouseholdId, id: HouseholdId, homes: Homes) -> Door? {
  (told, task) = (@last_told(volunteer), @task_of(volunteer))
  has_another = any other: HouseholdId {
    is_unreached = homes.get(other) is some(home) and home.is_unreached()
    other != id and (task.has(other) or (told.has(other) and is_unreached))
  }

  if has_another or @walks_home.has(volunteer) { none } else { told.door_of(id) }
}

// Returns the walk that a plan at this time finds a volunteer on, or none if it finds them home.
pub spec fn Roster.walk_left(self, volunteer: HouseholdId, now: Moment) -> WalkHome? {
  walk = try @walks_home.get(volunteer)
  start = if walk.since is some(since) and since <= now { since } else { now }
  if now - start >= 1s * walk.route.meters { none } else { WalkHome { ..walk, since: start } }
}
