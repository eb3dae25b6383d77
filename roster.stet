// Who has which households, what each volunteer was last told, and how long they've been quiet.

part walk_home, walk_terms

import ./households { Homes, HouseholdId, Person }
import ./streets { Route }
import ./tasks { Door, Task }

// A message for the daemon to send. It replaces whatever the volunteer was told before.
pub data Assignment { volunteer: HouseholdId, task: Task }

pub type Roster {
  // A volunteer who has nothing to do has no entry.
  pub readonly tasks: Map<HouseholdId, Task> = Map(),
  // The volunteer for each household that has one. The rest are the coordinator's.
  holders: Map<HouseholdId, HouseholdId> = Map(),
  // What each volunteer thinks is left of their task.
  told: Map<HouseholdId, Task> = Map(),
  // When each volunteer was sent their task, or last reported on it.
  pub readonly quiet_since: Map<HouseholdId, Moment> = Map(),
  // When each household was last sent to a volunteer who didn't have it.
  pub readonly given_at: Map<HouseholdId, Moment> = Map(),
  // Each is kept from the plan that sends its round to the one that finds it over.
  pub readonly outings: Map<HouseholdId, Outing> = Map(),
  // A volunteer who is at home has no entry.
  pub readonly walks_home: Map<HouseholdId, WalkHome> = Map(),
  // The last way home that each volunteer was sent, in a round or a warning. They may take it even
  // if their round ends at another door.
  pub readonly sent_ways: Map<HouseholdId, Route> = Map(),
}
  // A household is in its holder's task, and in nobody else's.
  claim every volunteer: HouseholdId {
    every id: HouseholdId {
      @task_of(volunteer).has(id) == (@holders.get(id) == volunteer)
    }
  }
  // No two volunteers think that they have the same household.
  claim every a, ours in @told {
    every b, theirs in @told {
      every id: HouseholdId { a == b or not (ours.has(id) and theirs.has(id)) }
    }
  }
  // No round has a household twice.
  claim every _, task in @tasks { task.has_distinct_doors() }
  claim every _, task in @told { task.has_distinct_doors() }
  // Only someone who has a task has an entry or a timer.
  claim every _, task in @tasks { not task.is_empty() }
  claim every volunteer, _ in @quiet_since { @tasks.has(volunteer) }
  // Nobody has a task while they're walking home.
  claim every volunteer, _ in @walks_home { not @tasks.has(volunteer) }

pub fn Roster.new() -> Roster { Roster {} }

pub fn Roster.task_of(self, volunteer: HouseholdId) -> Task { @tasks.get(volunteer) else :nothing }

pub fn Roster.is_free(self, volunteer: HouseholdId) -> Bool { not @tasks.has(volunteer) }

pub fn Roster.is_walking_home(self, volunteer: HouseholdId) -> Bool { @walks_home.has(volunteer) }

pub fn Roster.holder_of(self, id: HouseholdId) -> Person {
  if @holders.get(id) is some(volunteer) { :neighbor(volunteer) } else { :coordinator }
}

// Replaces a volunteer's task. The households that it leaves out go back to the coordinator.
pub fn Roster.assign(edit self, volunteer: HouseholdId, task: Task) {
  proved require task is :nothing or not @is_walking_home(volunteer)
  proved require task is :nothing or not task.is_empty()
  proved require task.has_distinct_doors()
  proved require every id: HouseholdId {
    if task.has(id) {
      @holder_of(id) is :coordinator or @task_of(volunteer).has(id)
    }
  }

  claim @task_of(volunteer) == task
  claim every other: HouseholdId {
    other == volunteer or @task_of(other) == (old self).task_of(other)
  }

  claim every id: HouseholdId {
    @holder_of(id)
      == if task.has(id) {
        :neighbor(volunteer)
      } else if (old self).task_of(volunteer).has(id) {
        :coordinator
      } else {
        (old self).holder_of(id)
      }
  }

  claim every other: HouseholdId {
    @quiet_since.get(other)
      == if other == volunteer and task is :nothing { none } else { (old @quiet_since).get(other) }
  }

  claim identical(@told, old @told)

  dropped = @task_of(volunteer).households()
  for at, id in dropped {
    invariant every other: HouseholdId {
      @holders.get(other) == if dropped[..at].has(other) { none } else { (old @holders).get(other) }
    }

    _ = @holders.swap_remove(id)
  }

  spec kept = @holders
  given = task.households()
  for at, id in given {
    invariant every other: HouseholdId {
      @holders.get(other) == if given[..at].has(other) { volunteer } else { kept.get(other) }
    }

    @holders[id] = volunteer
  }

  if task is :nothing {
    _ = @tasks.swap_remove(volunteer)
    _ = @quiet_since.swap_remove(volunteer)
  } else {
    @tasks[volunteer] = task
  }
}

// Gives a household that has been reported on back to the coordinator.
fn Roster.take_back(edit self, id: HouseholdId, reporter: Person?) {
  claim @takes_back(old self, id, reporter)

  :neighbor(holder) = @holder_of(id) else return
  @assign(holder, @task_of(holder).without(id, reporter == :neighbor(holder)))
}

// The household is off its task. Nobody has been told, and no timer that's running has moved.
pub spec fn Roster.takes_back(self, before: Roster, id: HouseholdId, reporter: Person?) -> Bool {
  @holder_of(id) is :coordinator
    and identical(@told, before.told)
    and (every volunteer, _ in @tasks {
      @quiet_since.get(volunteer) == before.quiet_since.get(volunteer)
    })
    and every volunteer: HouseholdId {
      (task, had) = (@task_of(volunteer), before.task_of(volunteer))
      if had.has(id) {
        task.is_rest_of(had, id, reporter == :neighbor(volunteer))
      } else {
        task == had
      }
    }
}

// Notes that a volunteer reported on a household, so they needn't be told that it's off their list.
// Only a report on what they were asked to do earns more time, or someone who's busy elsewhere
// could keep a list forever.
pub fn Roster.note_report(edit self, volunteer: HouseholdId, id: HouseholdId, at: Moment) {
  claim identical(self, Roster { ..old self, told: @told, quiet_since: @quiet_since })
  claim every other: HouseholdId {
    before = (old self).last_told(other)
    @last_told(other) == if other == volunteer { before.without(id, true) } else { before }
  }

  claim every other: HouseholdId {
    before = (old @quiet_since).get(other)
    is_credited = other == volunteer and (old self).last_told(other).has(id)
    @quiet_since.get(other)
      == if is_credited and before is some(since) and since < at { at } else { before }
  }

  edit told = @told.get(volunteer) else return
  if not told.has(id) { return }

  told = told.without(id, true)
  if edit @quiet_since.get(volunteer) is some(since) { since = max(since, at) }
}

// Starts timing each new task. A time that's in the future is brought back to now, so that a clock
// which was wrong once can't put off noticing a silence.
pub fn Roster.start_timers(edit self, now: Moment) {
  claim every volunteer, _ in @tasks {
    @quiet_since.get(volunteer) == min((old @quiet_since).get(volunteer) else now, now)
  }

  for volunteer, _ in @tasks {
    invariant every other, _ in @tasks {
      since = (old @quiet_since).get(other)
      @quiet_since.get(other) == if _rest.has(other) { since } else { min(since else now, now) }
    }

    @quiet_since[volunteer] = min(@quiet_since.get(volunteer) else now, now)
  }
}

// Notes the time for each household that its volunteer is about to be told of.
pub fn Roster.date_news(edit self, now: Moment) {
  claim every id: HouseholdId {
    is_news = @holder_of(id) is :neighbor(volunteer) and not @last_told(volunteer).has(id)
    @given_at.get(id) == if is_news { now } else { (old @given_at).get(id) }
  }

  for id, volunteer in @holders {
    if not @last_told(volunteer).has(id) { @given_at[id] = now }
  }
}

pub fn Roster.last_told(self, volunteer: HouseholdId) -> Task { @told.get(volunteer) else :nothing }

// Returns the task of each volunteer who doesn't know it yet, and counts them as told. A round's
// last way home becomes its visitor's sent way.
pub fn Roster.take_news(edit self) -> List<Assignment> {
  claim every news in result { news.task == @task_of(news.volunteer) }
  claim every volunteer: HouseholdId {
    (old self).last_told(volunteer) == @task_of(volunteer)
      or any news in result { news.volunteer == volunteer }
  }

  claim every volunteer: HouseholdId { @last_told(volunteer) == @task_of(volunteer) }
  claim every volunteer: HouseholdId {
    is_sent = any news in result { news.volunteer == volunteer }
    sent = if is_sent { @task_of(volunteer).way_home() } else { none }
    @sent_ways.get(volunteer) == (sent else (old @sent_ways).get(volunteer))
  }

  stopped = @told.keys().filter(volunteer => @is_free(volunteer))
  changed =
    (stopped + @tasks.keys()).filter(volunteer => @last_told(volunteer) != @task_of(volunteer))
  @note_sent_ways(changed)
  @told = @tasks
  changed.map(volunteer => Assignment { volunteer, task: @task_of(volunteer) })
}
