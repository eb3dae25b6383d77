// Where a visitor starts home from, how long they walk, and which way home they were sent.
//
// They start from the last door of their round to be crossed off. But if the round is called off,
// they start from the door that they last reported on, if there is one.

part of roster

// What decides where a visitor walks home from, if their round is called off.
pub data Outing {
  // The round's doors as they were first sent.
  doors: List<Door>,
  last_reported: Door? = none,
  is_called_off: Bool = false,
}

// A visitor's way back from a household's door. It's timed from the first plan that sees it.
pub data WalkHome { door: HouseholdId, route: Route, since: Moment? = none }

// What a report says of a household.
pub type Outcome = answered | missed

// Takes a household that has been reported on off its volunteer's task. Anyone's answer for a
// visitor's last door starts them home from it, but a miss only does if it's their own.
pub fn Roster.cross_off(
  edit self,
  id: HouseholdId,
  reporter: Person?,
  outcome: Outcome,
  homes: Homes,
) {
  claim @takes_back(old self, id, reporter)
  claim every volunteer: HouseholdId {
    event = (old self).report_event(volunteer, id, reporter, outcome, homes)
    @walk_follows(old self, volunteer, event)
  }

  if reporter is :neighbor(volunteer) { @note_door(volunteer, id) }
  @take_back(id, reporter)
  match outcome {
    :answered => if @visitor_to(id) is some(visitor) { @leave_if_last(visitor, id, homes) }
    :missed => if reporter is :neighbor(volunteer) { @leave_if_last(volunteer, id, homes) }
  }
}

// Takes a volunteer's task away. A visitor who has reported on a door starts home from there.
pub fn Roster.call_off(edit self, volunteer: HouseholdId) {
  claim every other: HouseholdId {
    @task_of(other) == (if other == volunteer { :nothing } else { (old self).task_of(other) })
      and @walk_follows(old self, other, Event { is_stopped: other == volunteer })
  }

  claim every other, _ in @tasks { @quiet_since.get(other) == (old @quiet_since).get(other) }
  claim identical(@told, old @told) and identical(@given_at, old @given_at)

  was_visiting = @task_of(volunteer) is :visit(_)
  @assign(volunteer, :nothing)
  if was_visiting and edit @outings.get(volunteer) is some(outing) {
    outing.is_called_off = true
    if outing.last_reported is some(door) { @leave_door(volunteer, door) }
  }
}

// Notes a volunteer's report, if it's on a door of their round. If that has been called off, they
// don't know it yet, and start home from this door.
fn Roster.note_door(edit self, volunteer: HouseholdId, id: HouseholdId) {
  claim identical(self, Roster { ..old self, outings: @outings, walks_home: @walks_home })
  claim every other: HouseholdId {
    @walk_follows(old self, other, Event { reported: if other == volunteer { id } else { none } })
  }

  edit outing = @outings.get(volunteer) else return
  door = outing.doors.first_where(door => door.household == id) else return
  outing.last_reported = door
  if outing.is_called_off and @is_free(volunteer) { @leave_door(volunteer, door) }
}

// Returns whoever thinks that they're to visit this household, even if that has been called off.
fn Roster.visitor_to(self, id: HouseholdId) -> HouseholdId? {
  claim every volunteer: HouseholdId {
    told = @last_told(volunteer)
    (result == volunteer) == (told is :visit(_) and told.has(id))
  }

  for volunteer, task in @told {
    if task is :visit(_) and task.has(id) { return volunteer }
  }

  none
}

// Starts a volunteer for home if this was the only door left of the round that they were last told
// of. That round may have been called off since, so it isn't enough that they have no task.
fn Roster.leave_if_last(edit self, volunteer: HouseholdId, id: HouseholdId, homes: Homes) {
  proved require @holder_of(id) is :coordinator
  claim identical(self, Roster { ..old self, walks_home: @walks_home })
  claim every other: HouseholdId {
    from = if other == volunteer { (old self).last_door(volunteer, id, homes) } else { none }
    @starts_home(old self, other, from)
  }

  proof @task_of(volunteer).has_someone()
  if not @is_free(volunteer) or @is_walking_home(volunteer) { return }
  told = @last_told(volunteer)
  door = told.door_of(id) else return
  has_another = told.households().any(other => {
    other != id and homes.get(other) is some(home) and home.is_unreached()
  })

  if not has_another { @leave_door(volunteer, door) }
}

// Every walk home starts here.
fn Roster.leave_door(edit self, volunteer: HouseholdId, door: Door) {
  proved require @is_free(volunteer)

  @walks_home[volunteer] = WalkHome { door: door.household, route: door.way_home }
}

// Starts following each new round.
pub fn Roster.start_outings(edit self) {
  claim every volunteer: HouseholdId {
    was = (old @outings).get(volunteer)
    @outings.get(volunteer)
      == if was is none and @task_of(volunteer) is :visit(round) {
        Outing { doors: round.doors }
      } else {
        was
      }
  }

  for volunteer, task in @tasks {
    if task is :visit(round) and not @outings.has(volunteer) {
      @outings[volunteer] = Outing { doors: round.doors }
    }
  }
}

// Forgets the rounds that are over.
pub fn Roster.end_outings(edit self) {
  claim every volunteer: HouseholdId {
    @outings.get(volunteer)
      == if @task_of(volunteer) is :visit(_) { (old @outings).get(volunteer) } else { none }
  }

  @outings.retain((volunteer, _) => @tasks.get(volunteer) is some(:visit(_)))
}

// Starts timing each new walk home, and ends those whose time is up. As with a task's timer, a
// start that's in the future is brought back to now.
pub fn Roster.time_walks(edit self, now: Moment) {
  claim every volunteer: HouseholdId {
    @walks_home.get(volunteer) == (old self).walk_left(volunteer, now)
  }

  for _, edit walk in @walks_home { walk.since = min(walk.since else now, now) }
  @walks_home.retain(
    (_, walk) => walk.since is some(since) and now - since < 1s * walk.route.meters
  )
}

// Notes the way home of each of these volunteers who is being sent a round.
fn Roster.note_sent_ways(edit self, volunteers: [HouseholdId]) {
  claim identical(self, Roster { ..old self, sent_ways: @sent_ways })
  claim every volunteer: HouseholdId {
    sent = if volunteers.has(volunteer) { @task_of(volunteer).way_home() } else { none }
    @sent_ways.get(volunteer) == (sent else (old @sent_ways).get(volunteer))
  }

  for at, volunteer in volunteers {
    invariant every other: HouseholdId {
      sent = if volunteers[..at].has(other) { @task_of(other).way_home() } else { none }
      @sent_ways.get(other) == (sent else (old @sent_ways).get(other))
    }

    if @task_of(volunteer).way_home() is some(way) { @sent_ways[volunteer] = way }
  }
}

// Gives a volunteer who is walking home a new route, timed from now. With no route, or one of no
// length, their walk is over.
pub fn Roster.redirect(edit self, volunteer: HouseholdId, route: Route?, now: Moment) {
  proved require @is_walking_home(volunteer)

  if route is some(way) {
    @sent_ways[volunteer] = way
  } else {
    _ = @sent_ways.swap_remove(volunteer)
  }

  if route is some(way) and way.meters > 0 {
    @walks_home[volunteer] = WalkHome { door: @walks_home[volunteer].door, route: way, since: now }
  } else {
    _ = @walks_home.swap_remove(volunteer)
  }
}
