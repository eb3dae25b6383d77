// The terms that the claims about the walk home use. Like those in terms.stet, they're written from
// NOTES.md and kept apart from the code that they judge.

part of roster

// What one report, offer or closure means for one volunteer.
pub data Event {
  // They reported on this household themselves.
  reported: HouseholdId? = none,
  // This door was crossed off, and was the last that they had.
  last_door: Door? = none,
  // Their task was taken away.
  is_stopped: Bool = false,
}

// Anyone's answer crosses off a visitor's last door, but a miss only does if it's their own.
pub spec fn Roster.report_event(
  self,
  volunteer: HouseholdId,
  id: HouseholdId,
  reporter: Person?,
  outcome: Outcome,
  homes: Homes,
) -> Event {
  is_own = reporter == :neighbor(volunteer)
  Event {
    reported: if is_own { id } else { none },
    last_door: if is_own or outcome is :answered { @last_door(volunteer, id, homes) } else { none },
  }
}

// If a visitor's round is called off, they start home from the door that they last reported on, and
// otherwise from their last door. Nothing else starts or changes a walk.
pub spec fn Roster.walk_follows(
  self,
  before: Roster,
  volunteer: HouseholdId,
  event: Event,
) -> Bool {
  opaque
  outing = @outings.get(volunteer)
  was = before.outings.get(volunteer)
    else return outing is none and @starts_home(before, volunteer, event.last_door)
  own_door = was.doors.first_where(door => event.reported == door.household)
  last_reported = own_door else was.last_reported
  is_stopped_now = event.is_stopped and before.task_of(volunteer) is :visit(_)
  turned_at = if is_stopped_now {
    last_reported
  } else if was.is_called_off and before.is_free(volunteer) {
    own_door
  } else {
    none
  }

  outing == Outing { ..was, last_reported, is_called_off: was.is_called_off or is_stopped_now }
    and @starts_home(before, volunteer, turned_at else event.last_door)
}

// The volunteer is on this door's way home, and isn't being timed yet. With no door, their walk is
// as it was.
pub spec fn Roster.starts_home(self, before: Roster, volunteer: HouseholdId, from: Door?) -> Bool {
  @walks_home.get(volunteer)
    == if from is some(door) {
      WalkHome { door: door.household, route: door.way_home }
    } else {
      before.walks_home.get(volunteer)
    }
}

// Returns a household's door, if it's all that's left of the round that a volunteer was last told
// of, and they haven't started home yet.
pub spec fn Roster.last_door(self, volunteer: HouseholdId, id: HouseholdId, homes: Homes) -> Door? {
  (told, task) = (@last_told(volunteer), @task_of(volunteer))
  has_another = any other: HouseholdId {
    is_unreached = homes.get(other) is some(home) and home.is_unreached()
    other != id and (task.has(other) or (told.has(other) and is_unreached))
  }

  if has_another or @walks_home.has(volunteer) { none } else { told.door_of(id) }
}

// Returns the walk that a plan at this time finds a volunteer on, or none if it finds them home.
pub spec fn Roster.walk_left(self, volunteer: HouseholdId, now: Moment) -> WalkHome? {
  walk = try @walks_home.get(volunteer)
  start = if walk.since is some(since) and since <= now { since } else { now }
  if now - start >= 1s * walk.route.meters { none } else { WalkHome { ..walk, since: start } }
}
