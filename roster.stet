// Who has which households, what each volunteer was last told, and who is walking home.

import ./households { HouseholdId, Person }
import ./streets { Route }
import ./tasks { Door, Task }

// What decides where a visitor walks home from, if their round is called off.
pub data Outing {
  // The round's doors as they were first sent.
  doors: List<Door>,
  last_reported: Door? = none,
  is_called_off: Bool = false,
}

// A visitor's way back from a household's door. It's timed from the first plan that sees it.
pub data WalkHome { door: HouseholdId, route: Route, since: Moment? = none }

// A message for the daemon to send. It replaces whatever the volunteer was told before.
pub data Assignment { volunteer: HouseholdId, task: Task }

pub type Roster {
  // A volunteer who has nothing to do has no entry.
  pub readonly tasks: Map<HouseholdId, Task> = Map(),
  // The volunteer for each household that has one. The rest are the coordinator's.
  holders: Map<HouseholdId, HouseholdId> = Map(),
  // What each volunteer thinks is left of their task.
  told: Map<HouseholdId, Task> = Map(),
  // When each volunteer was sent their task, or last reported on it.
  pub readonly quiet_since: Map<HouseholdId, Moment> = Map(),
  // When each household was last sent to a volunteer who didn't have it.
  pub readonly given_at: Map<HouseholdId, Moment> = Map(),
  // Each is kept from the plan that sends its round to the one that finds it over.
  pub readonly outings: Map<HouseholdId, Outing> = Map(),
  // A volunteer who is at home has no entry.
  pub readonly walks_home: Map<HouseholdId, WalkHome> = Map(),
  // The last way home that each volunteer was sent, in a round or a warning. They may take it even
  // if their round ends at another door.
  pub readonly sent_ways: Map<HouseholdId, Route> = Map(),
}
  // A household is in its holder's task, and in nobody else's.
  claim every volunteer: HouseholdId {
    every id: HouseholdId {
      @task_of(volunteer).has(id) == (@holders.get(id) == volunteer)
    }
  }
  // No two volunteers think that they have the same household.
  claim every a, ours in @told {
    every b, theirs in @told {
      every id: HouseholdId { a == b or not (ours.has(id) and theirs.has(id)) }
    }
  }
  // No round has a household twice.
  claim every _, task in @tasks { task.has_distinct_doors() }
  claim every _, task in @told { task.has_distinct_doors() }
  // Only someone who has a task has an entry or a timer.
  claim every _, task in @tasks { task is not :nothing }
  claim every volunteer, _ in @quiet_since { @tasks.has(volunteer) }
  // Nobody has a task while they're walking home.
  claim every volunteer, _ in @walks_home { not @tasks.has(volunteer) }

pub fn Roster.new() -> Roster { Roster {} }

pub fn Roster.task_of(self, volunteer: HouseholdId) -> Task { @tasks.get(volunteer) else :nothing }

pub fn Roster.is_free(self, volunteer: HouseholdId) -> Bool { not @tasks.has(volunteer) }

pub fn Roster.is_walking_home(self, volunteer: HouseholdId) -> Bool { @walks_home.has(volunteer) }

pub fn Roster.holder_of(self, id: HouseholdId) -> Person {
  if @holders.get(id) is some(volunteer) { :neighbor(volunteer) } else { :coordinator }
}

// Replaces a volunteer's task. The households that it leaves out go back to the coordinator.
pub fn Roster.assign(edit self, volunteer: HouseholdId, task: Task) {
  proved require task is :nothing or not @is_walking_home(volunteer)
  proved require task.has_distinct_doors()
  proved require every id: HouseholdId {
    if task.has(id) {
      @holder_of(id) is :coordinator or @task_of(volunteer).has(id)
    }
  }

  claim @task_of(volunteer) == task
  claim every other: HouseholdId {
    other == volunteer or @task_of(other) == (old self).task_of(other)
  }

  claim every id: HouseholdId {
    @holder_of(id)
      == if task.has(id) {
        :neighbor(volunteer)
      } else if (old self).task_of(volunteer).has(id) {
        :coordinator
      } else {
        (old self).holder_of(id)
      }
  }

  claim every other: HouseholdId {
    @quiet_since.get(other)
      == if other == volunteer and task is :nothing { none } else { (old @quiet_since).get(other) }
  }

  claim identical(@told, old @told)

  dropped = @task_of(volunteer).households()
  for at, id in dropped {
    invariant every other: HouseholdId {
      @holders.get(other) == if dropped[..at].has(other) { none } else { (old @holders).get(other) }
    }

    _ = @holders.swap_remove(id)
  }

  spec kept = @holders
  given = task.households()
  for at, id in given {
    invariant every other: HouseholdId {
      @holders.get(other) == if given[..at].has(other) { volunteer } else { kept.get(other) }
    }

    @holders[id] = volunteer
  }

  if task is :nothing {
    _ = @tasks.swap_remove(volunteer)
    _ = @quiet_since.swap_remove(volunteer)
  } else {
    @tasks[volunteer] = task
  }
}

// Notes that a volunteer reported on a household, so they needn't be told that it's off their list.
// Only a report on what they were asked to do earns more time, or someone who's busy elsewhere
// could keep a list forever.
pub fn Roster.note_report(edit self, volunteer: HouseholdId, id: HouseholdId, at: Moment) {
  claim identical(self, Roster { ..old self, told: @told, quiet_since: @quiet_since })
  claim every other: HouseholdId {
    before = (old self).last_told(other)
    @last_told(other) == if other == volunteer { before.without(id, true) } else { before }
  }

  claim every other: HouseholdId {
    before = (old @quiet_since).get(other)
    is_credited = other == volunteer and (old self).last_told(other).has(id)
    @quiet_since.get(other)
      == if is_credited and before is some(since) and since < at { at } else { before }
  }

  edit told = @told.get(volunteer) else return
  if not told.has(id) { return }

  told = told.without(id, true)
  if edit @quiet_since.get(volunteer) is some(since) { since = max(since, at) }
}

// Starts timing each new task. A time that's in the future is brought back to now, so that a clock
// which was wrong once can't put off noticing a silence.
pub fn Roster.start_timers(edit self, now: Moment) {
  claim every volunteer, _ in @tasks {
    @quiet_since.get(volunteer) == min((old @quiet_since).get(volunteer) else now, now)
  }

  for volunteer, _ in @tasks {
    invariant every other, _ in @tasks {
      since = (old @quiet_since).get(other)
      @quiet_since.get(other) == if _rest.has(other) { since } else { min(since else now, now) }
    }

    @quiet_since[volunteer] = min(@quiet_since.get(volunteer) else now, now)
  }
}

// Notes the time for each household that its volunteer is about to be told of.
pub fn Roster.date_news(edit self, now: Moment) {
  claim every id: HouseholdId {
    is_news = @holder_of(id) is :neighbor(volunteer) and not @last_told(volunteer).has(id)
    @given_at.get(id) == if is_news { now } else { (old @given_at).get(id) }
  }

  for id, volunteer in @holders {
    if not @last_told(volunteer).has(id) { @given_at[id] = now }
  }
}

pub fn Roster.last_told(self, volunteer: HouseholdId) -> Task { @told.get(volunteer) else :nothing }

// Returns the task of each volunteer who doesn't know it yet, and counts them as told.
pub fn Roster.take_news(edit self) -> List<Assignment> {
  claim every news in result { news.task == @task_of(news.volunteer) }
  claim every volunteer: HouseholdId {
    (old self).last_told(volunteer) == @task_of(volunteer)
      or any news in result { news.volunteer == volunteer }
  }

  claim every volunteer: HouseholdId { @last_told(volunteer) == @task_of(volunteer) }
  claim every volunteer: HouseholdId {
    is_sent = any news in result { news.volunteer == volunteer }
    sent = if is_sent { @task_of(volunteer).way_home() } else { none }
    @sent_ways.get(volunteer) == (sent else (old @sent_ways).get(volunteer))
  }

  stopped = @told.keys().filter(volunteer => @is_free(volunteer))
  changed =
    (stopped + @tasks.keys()).filter(volunteer => @last_told(volunteer) != @task_of(volunteer))
  for at, volunteer in changed {
    invariant every other: HouseholdId {
      sent = if changed[..at].has(other) { @task_of(other).way_home() } else { none }
      @sent_ways.get(other) == (sent else (old @sent_ways).get(other))
    }

    if @task_of(volunteer).way_home() is some(way) { @sent_ways[volunteer] = way }
  }

  @told = @tasks
  changed.map(volunteer => Assignment { volunteer, task: @task_of(volunteer) })
}

// Returns whoever thinks that they're to visit this household, even if that has been called off.
pub fn Roster.visitor_to(self, id: HouseholdId) -> HouseholdId? {
  claim every volunteer: HouseholdId {
    told = @last_told(volunteer)
    (result == volunteer) == (told is :visit(_) and told.has(id))
  }

  for volunteer, task in @told {
    if task is :visit(_) and task.has(id) { return volunteer }
  }

  none
}

// Starts a volunteer for home from this door.
pub fn Roster.leave_door(edit self, volunteer: HouseholdId, door: Door) {
  proved require @is_free(volunteer)

  @walks_home[volunteer] = WalkHome { door: door.household, route: door.way_home }
}

// Takes a volunteer's task away. A visitor who has reported on a door starts home from there.
pub fn Roster.call_off(edit self, volunteer: HouseholdId) {
  claim every other: HouseholdId {
    @task_of(other) == (if other == volunteer { :nothing } else { (old self).task_of(other) })
      and @follows_visitor(old self, other, none, none, other == volunteer)
  }

  claim every other, _ in @tasks { @quiet_since.get(other) == (old @quiet_since).get(other) }
  claim identical(@told, old @told) and identical(@given_at, old @given_at)

  was_visiting = @task_of(volunteer) is :visit(_)
  @assign(volunteer, :nothing)
  if was_visiting and edit @outings.get(volunteer) is some(outing) {
    outing.is_called_off = true
    if outing.last_reported is some(door) { @leave_door(volunteer, door) }
  }
}

// Notes a volunteer's report, if it's on a door of their round. If that has been called off, they
// don't know it yet, and start home from this door.
pub fn Roster.note_door(edit self, volunteer: HouseholdId, id: HouseholdId) {
  claim identical(self, Roster { ..old self, outings: @outings, walks_home: @walks_home })
  claim every other: HouseholdId {
    @follows_visitor(old self, other, if other == volunteer { id } else { none }, none, false)
  }

  edit outing = @outings.get(volunteer) else return
  door = outing.doors.first_where(door => door.household == id) else return
  outing.last_reported = door
  if outing.is_called_off and @is_free(volunteer) { @leave_door(volunteer, door) }
}

// What a report, an offer or a closure does to a visitor. They may have `reported` on a household,
// had their `last_door` crossed off, or been stopped. If their round is called off, they start home
// from the door that they last reported on, and otherwise from that last door. Nothing else starts
// or changes a walk.
pub spec fn Roster.follows_visitor(
  self,
  before: Roster,
  volunteer: HouseholdId,
  reported: HouseholdId?,
  last_door: Door?,
  is_stopped: Bool,
) -> Bool {
  opaque
  outing = @outings.get(volunteer)
  was = before.outings.get(volunteer)
    else return outing is none and @starts_home(before, volunteer, last_door)
  own_door = was.doors.first_where(door => reported == door.household)
  last_reported = own_door else was.last_reported
  is_stopped_now = is_stopped and before.task_of(volunteer) is :visit(_)
  turned_at = if is_stopped_now {
    last_reported
  } else if was.is_called_off and before.is_free(volunteer) {
    own_door
  } else {
    none
  }

  outing == Outing { ..was, last_reported, is_called_off: was.is_called_off or is_stopped_now }
    and @starts_home(before, volunteer, turned_at else last_door)
}

// The volunteer is on this door's way home, and isn't being timed yet. With no door, their walk is
// as it was.
pub spec fn Roster.starts_home(self, before: Roster, volunteer: HouseholdId, from: Door?) -> Bool {
  @walks_home.get(volunteer)
    == if from is some(door) {
      WalkHome { door: door.household, route: door.way_home }
    } else {
      before.walks_home.get(volunteer)
    }
}

// Forgets the rounds that are over.
pub fn Roster.end_outings(edit self) {
  claim every volunteer: HouseholdId {
    @outings.get(volunteer)
      == if @task_of(volunteer) is :visit(_) { (old @outings).get(volunteer) } else { none }
  }

  @outings.retain((volunteer, _) => @tasks.get(volunteer) is some(:visit(_)))
}

// Starts following each new round.
pub fn Roster.start_outings(edit self) {
  claim every volunteer: HouseholdId {
    was = (old @outings).get(volunteer)
    @outings.get(volunteer)
      == if was is none and @task_of(volunteer) is :visit(round) {
        Outing { doors: round.doors }
      } else {
        was
      }
  }

  for volunteer, task in @tasks {
    if task is :visit(round) and not @outings.has(volunteer) {
      @outings[volunteer] = Outing { doors: round.doors }
    }
  }
}

// Starts timing each new walk home, and ends those whose time is up. As with a task's timer, a
// start that's in the future is brought back to now.
pub fn Roster.time_walks(edit self, now: Moment) {
  claim every volunteer: HouseholdId {
    @walks_home.get(volunteer) == (old self).walk_left(volunteer, now)
  }

  for _, edit walk in @walks_home { walk.since = min(walk.since else now, now) }
  @walks_home.retain(
    (_, walk) => walk.since is some(since) and now - since < 1s * walk.route.meters
  )
}

// Returns the walk that a plan at this time finds a volunteer on, or none if it finds them home.
pub spec fn Roster.walk_left(self, volunteer: HouseholdId, now: Moment) -> WalkHome? {
  walk = try @walks_home.get(volunteer)
  start = if walk.since is some(since) and since <= now { since } else { now }
  if now - start >= 1s * walk.route.meters { none } else { WalkHome { ..walk, since: start } }
}

// Gives a volunteer who is walking home a new route, timed from now. With no route, or one of no
// length, their walk is over.
pub fn Roster.redirect(edit self, volunteer: HouseholdId, route: Route?, now: Moment) {
  proved require @is_walking_home(volunteer)

  if route is some(way) {
    @sent_ways[volunteer] = way
  } else {
    _ = @sent_ways.swap_remove(volunteer)
  }

  if route is some(way) and way.meters > 0 {
    @walks_home[volunteer] = WalkHome { door: @walks_home[volunteer].door, route: way, since: now }
  } else {
    _ = @walks_home.swap_remove(volunteer)
  }
}
