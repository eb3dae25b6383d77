// The terms that the claims use. They're written from NOTES.md and kept apart from the code that
// makes each decision, so that one slip can't change both. README.md names the few tests, such as
// that for a shared language, which they take from the code.

part of phonetree

// Any answer takes a household off the list of unreached homes, so this covers all but "safe".
spec fn Tree.needs_help(self, id: HouseholdId) -> Bool {
  @answer_of(id) is some(answer) and answer.condition is not :safe
}

spec fn Tree.leads_to_doors(self, volunteer: HouseholdId, round: Round) -> Bool {
  every at, door in round.doors {
    from = if at == 0 { round.from } else { round.doors[at - 1].household }
    @leads(door.route, from, door.household) and @leads(door.way_home, door.household, volunteer)
  }
}

spec fn Tree.leads(self, route: Route, from: HouseholdId, to: HouseholdId) -> Bool {
  @homes.get(from) is some(start)
    and @homes.get(to) is some(end)
    and route.leads(start.household.place, end.household.place, @streets.stretches)
}

spec fn Tree.is_open(self, round: Round) -> Bool {
  every door in round.doors {
    not @is_blocked(door.route) and not @is_blocked(door.way_home)
  }
}

spec fn Tree.covers_half(self, volunteer: HouseholdId, meters: Int) -> Bool {
  @offer_of(volunteer) is some(offer) and offer.will_visit and meters <= 2 * offer.max_meters
}

// A visitor gets a second for each meter of their round's length.
spec fn Tree.is_silent(self, volunteer: HouseholdId, now: Moment) -> Bool {
  @roster.quiet_since.get(volunteer) is some(since) and match @task_of(volunteer) {
    :nothing => false
    :calls(_) => now - since >= @policy.patience
    :visit(round) => now - since >= @policy.patience + 1s * round.meters
  }
}

// Returns when a volunteer was found silent, if they haven't come back since.
spec fn Tree.found_silent(self, volunteer: HouseholdId) -> Moment? {
  if (try @homes.get(volunteer)).contact is :silent(found) { found } else { none }
}

// A report on a household that its reporter was told to check moves their timer forward to its
// date. It never moves a timer back, or anyone else's at all.
spec fn Tree.credits_report(
  self,
  before: Tree,
  reporter: Person?,
  id: HouseholdId,
  at: Moment,
) -> Bool {
  every volunteer, _ in @roster.tasks {
    is_credited = reporter == :neighbor(volunteer) and before.roster.last_told(volunteer).has(id)
    @roster.quiet_since.get(volunteer)
      == if is_credited and before.roster.quiet_since.get(volunteer) is some(since) and since < at {
        at
      } else {
        before.roster.quiet_since.get(volunteer)
      }
  }
}

spec fn Tree.is_past_phoning(self, id: HouseholdId) -> Bool {
  @homes.get(id) is some(home)
    and (not home.household.has_phone
      or home.has_dead_line
      or home.calls.count >= @policy.calls_before_knock)
}

// The phone won't reach this household, or nobody who would call can talk to it.
spec fn Tree.needs_visitor(self, id: HouseholdId) -> Bool {
  every volunteer: HouseholdId { not @may_call(volunteer, id) }
}

spec fn Tree.has_knocks_left(self, id: HouseholdId) -> Bool {
  @homes.get(id) is some(home) and home.visits.count < @policy.knocks_before_coordinator
}

// Some open way between the two homes is within what the volunteer offered.
spec fn Tree.could_walk_to(self, volunteer: HouseholdId, id: HouseholdId) -> Bool {
  @homes.get(volunteer) is some(visitor)
    and visitor.is_on_duty()
    and visitor.offer.will_visit
    and @homes.get(id) is some(home)
    and @streets.has_way(home.household.place, visitor.household.place, visitor.offer.max_meters)
}

// This volunteer is one who could knock for a household that needs it, now or once they're free.
spec fn Tree.could_knock(self, volunteer: HouseholdId, id: HouseholdId) -> Bool {
  @needs_visitor(id) and @has_knocks_left(id) and @could_walk_to(volunteer, id)
}

spec fn Tree.is_stranded(self, id: HouseholdId) -> Bool {
  @needs_visitor(id) and every volunteer: HouseholdId { not @could_knock(volunteer, id) }
}

// The household is due a try that this volunteer could make, and nobody has been given it.
spec fn Tree.waits_for(self, id: HouseholdId, volunteer: HouseholdId, now: Moment) -> Bool {
  @is_unreached(id)
    and @roster.holder_of(id) is :coordinator
    and ((@may_call(volunteer, id) and @is_call_due(id, now))
      or (@could_knock(volunteer, id) and @is_knock_due(id, now)))
}

spec fn Tree.is_call_due(self, id: HouseholdId, now: Moment) -> Bool {
  @homes.get(id) is some(home)
    and is_wait_over(home.calls.waiting_since, now, @policy.call_again_after)
}

spec fn Tree.is_knock_due(self, id: HouseholdId, now: Moment) -> Bool {
  @homes.get(id) is some(home)
    and is_wait_over(home.visits.waiting_since, now, @policy.visit_again_after)
}

spec fn is_wait_over(waiting_since: Moment?, now: Moment, wait: Duration) -> Bool {
  since = waiting_since else return true
  now - since >= wait
}

// Each home's misses are as they were, except that a date which was ahead is now.
spec fn Tree.caps_misses(self, before: Tree, now: Moment) -> Bool {
  every id, was in before.homes {
    @homes.get(id) is some(home)
      and are_capped(home.calls, was.calls, now)
      and are_capped(home.visits, was.visits, now)
      and home.has_dead_line == was.has_dead_line
      and home.counted == was.counted
  }
}

spec fn are_capped(misses: Misses, before: Misses, now: Moment) -> Bool {
  misses.count == before.count
    and is_capped(misses.last, before.last, now)
    and is_capped(misses.waiting_since, before.waiting_since, now)
}

spec fn is_capped(date: Moment?, before: Moment?, now: Moment) -> Bool {
  date == if before is some(was) and was > now { now } else { before }
}

// A household waits for a volunteer who has no good reason to keep it waiting. `before` is the tree
// as the plan found it.
spec fn Tree.is_passed_over(self, id: HouseholdId, now: Moment, before: Tree) -> Bool {
  any volunteer: HouseholdId {
    @waits_for(id, volunteer, now) and not @is_excused(volunteer, id, before)
  }
}

// Any task excuses a volunteer from an ordinary household. From an early one, only other early
// households do, or a visit that they had already set out on. Walking home excuses them from both.
spec fn Tree.is_excused(self, volunteer: HouseholdId, id: HouseholdId, before: Tree) -> Bool {
  if @roster.walks_home.has(volunteer) { return true }
  task = @task_of(volunteer)
  if not @is_early(id) { return task is not :nothing }
  match task {
    :nothing => false
    :visit(round) => (round.doors.first() is some(door) and @is_early(door.household))
      or task == before.task_of(volunteer)
    :calls(ids) => if @may_call(volunteer, id) {
      @is_full_of_early(ids)
    } else {
      any other in ids { @is_early(other) }
    }
  }
}

spec fn Tree.is_full_of_early(self, ids: [HouseholdId]) -> Bool {
  ids.size >= @policy.calls_per_list and every id in ids { @is_early(id) }
}

// Each call or knock that's new since `before` is due, and a knock is only where a call won't do.
spec fn Tree.gives_only_due(self, before: Tree, now: Moment) -> Bool {
  every volunteer: HouseholdId {
    had = before.task_of(volunteer)
    match @task_of(volunteer) {
      :nothing => true
      :calls(ids) => every id in ids { had.has(id) or @is_call_due(id, now) }
      :visit(round) => had == :visit(round) or every door in round.doors {
        @needs_visitor(door.household) and @is_knock_due(door.household, now)
      }
    }
  }
}

// A report crosses one household off what its reporter thinks they have to do, and nothing else.
spec fn Tree.crosses_off(self, before: Tree, reporter: Person?, id: HouseholdId) -> Bool {
  every volunteer: HouseholdId {
    told = before.roster.last_told(volunteer)
    @roster.last_told(volunteer)
      == if reporter == :neighbor(volunteer) { told.without(id, true) } else { told }
  }
}

spec fn Tree.keeps_homes_except(self, before: Tree, id: HouseholdId) -> Bool {
  every other: HouseholdId {
    other == id or identical(@homes.get(other), before.homes.get(other))
  }
}

// Returns a household's door, if it's all that's left of the round that a volunteer was last told
// of, and they haven't started home yet.
spec fn Tree.last_door(self, volunteer: HouseholdId, id: HouseholdId) -> Door? {
  told = @roster.last_told(volunteer)
  is_last = every other: HouseholdId {
    other == id or not (told.has(other) and @is_unreached(other))
  }

  if is_last and not @roster.walks_home.has(volunteer) { told.door_of(id) } else { none }
}

// What a report or a closure does to a visitor. They may have `reported` on a household, have had
// their `last_door` crossed off, or have been stopped. They start home from the door that they last
// reported on if their round is called off, or else from that last door. Otherwise any walk goes
// on.
spec fn Tree.follows_visitor(
  self,
  before: Tree,
  volunteer: HouseholdId,
  reported: HouseholdId?,
  last_door: Door?,
  is_stopped: Bool,
) -> Bool {
  outing = @roster.outings.get(volunteer)
  was = before.roster.outings.get(volunteer)
    else return outing is none and @starts_home(before, volunteer, last_door)
  own_door = was.doors.first_where(door => reported == door.household)
  last_reported = own_door else was.last_reported
  is_stopped_now = is_stopped and last_door is none and before.task_of(volunteer) is :visit(_)
  turned_at = if is_stopped_now {
    last_reported
  } else if was.is_called_off {
    own_door
  } else {
    none
  }

  outing == Outing { ..was, last_reported, is_called_off: was.is_called_off or is_stopped_now }
    and @starts_home(before, volunteer, turned_at else last_door)
}

// The volunteer is on this door's way home, and isn't being timed yet. With no door, their walk is
// as it was.
spec fn Tree.starts_home(self, before: Tree, volunteer: HouseholdId, from: Door?) -> Bool {
  @roster.walks_home.get(volunteer)
    == if from is some(door) {
      WalkHome { door: door.household, route: door.way_home }
    } else {
      before.roster.walks_home.get(volunteer)
    }
}

// The volunteer was found at home, or on a walk with no closed street, and is left as they were.
spec fn Tree.leaves_alone(self, before: Tree, volunteer: HouseholdId, found_on: WalkHome?) -> Bool {
  not (found_on is some(walk) and @is_blocked(walk.route))
    and @roster.walks_home.get(volunteer) == found_on
    and @offer_of(volunteer) == before.offer_of(volunteer)
}

spec fn Tree.is_blocked(self, route: Route) -> Bool {
  any leg in route.legs { @streets.closed.has(leg.street) }
}

// The volunteer was found on a walk with closed streets, and the warning names just those. Any
// route that it gives is open, and leads from the door to their home.
spec fn Tree.is_true_warning(self, warning: Warning, found_on: WalkHome?) -> Bool {
  walk = found_on else return false
  names_closures = every street: StreetId {
    warning.closed_streets.has(street)
      == (@streets.closed.has(street) and any leg in walk.route.legs { leg.street == street })
  }

  if not (@is_blocked(walk.route) and names_closures) { return false }
  route = warning.route else return true
  @homes.get(walk.door) is some(door)
    and @homes.get(warning.volunteer) is some(home)
    and route.leads(door.household.place, home.household.place, @streets.stretches)
    and not @is_blocked(route)
}

// A warning's route becomes the way home, timed from now. With none, the walk and the offer end.
spec fn Tree.heeds(self, before: Tree, warning: Warning, now: Moment) -> Bool {
  (left, offer) = (@roster.walks_home.get(warning.volunteer), @offer_of(warning.volunteer))
  route = warning.route else return left is none and offer == Offer {}
  walk = before.roster.walks_home.get(warning.volunteer) else return false
  offer == before.offer_of(warning.volunteer)
    and left
      == if route.meters > 0 { WalkHome { door: walk.door, route, since: now } } else { none }
}

spec fn Tree.offer_of(self, id: HouseholdId) -> Offer? { @homes.get(id)?.offer }

// They go by the volunteer's number, and nobody has two.
spec fn are_in_order(warnings: [Warning]) -> Bool {
  every later in 0..warnings.size {
    every sooner in 0..later {
      Int(warnings[sooner].volunteer) < Int(warnings[later].volunteer)
    }
  }
}
