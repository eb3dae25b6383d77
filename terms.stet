// The terms that the claims use. They're written from NOTES.md and kept apart from the code that
// makes each decision, so that one slip can't change both. README.md names the few tests, such as
// that for a shared language, which they take from the code.

part of phonetree

// Any answer takes a household off the list of unreached homes, so this covers all but "safe".
spec fn Tree.needs_help(self, id: HouseholdId) -> Bool {
  @answer_of(id) is some(answer) and answer.condition is not :safe
}

// The terms about a round take just the fields that they read, so that a proof needn't look inside
// them when only the roster changes.
spec fn leads_to_doors(round: Round, volunteer: HouseholdId, homes: Homes, map: [Stretch]) -> Bool {
  opaque
  every at, door in round.doors {
    from = if at == 0 { round.from } else { round.doors[at - 1].household }
    leads(door.route, from, door.household, homes, map)
      and leads(door.way_home, door.household, volunteer, homes, map)
  }
}

spec fn leads(
  route: Route,
  from: HouseholdId,
  to: HouseholdId,
  homes: Homes,
  map: [Stretch],
) -> Bool {
  homes.get(from) is some(start)
    and homes.get(to) is some(end)
    and route.leads(start.household.place, end.household.place, map)
}

spec fn avoids(round: Round, closed: Set<StreetId>) -> Bool {
  opaque
  every door in round.doors {
    (every leg in door.route.legs { not closed.has(leg.street) })
      and every leg in door.way_home.legs { not closed.has(leg.street) }
  }
}

spec fn Tree.has_early_first(self, ids: [HouseholdId]) -> Bool {
  every later in 0..ids.size {
    every sooner in 0..later { @is_early(ids[sooner]) or not @is_early(ids[later]) }
  }
}

spec fn has_early_doors_first(round: Round, homes: Homes) -> Bool {
  opaque
  every later in 0..round.doors.size {
    every sooner in 0..later {
      is_early_door(round.doors[sooner], homes) or not is_early_door(round.doors[later], homes)
    }
  }
}

spec fn is_early_door(door: Door, homes: Homes) -> Bool {
  homes.get(door.household) is some(home) and home.household.is_early
}

// A new round starts at its visitor's home, and is as long as it says. Its first door's way home is
// that door's route backwards.
spec fn is_whole(round: Round, volunteer: HouseholdId) -> Bool {
  opaque
  round.from == volunteer
    and round.doors.first() is some(first)
    and first.way_home.retraces(first.route)
    and round.doors.last() is some(last)
    and round.meters == round.doors.sum(door => door.route.meters) + last.way_home.meters
}

spec fn Tree.covers_half(self, volunteer: HouseholdId, meters: Int) -> Bool {
  @offer_of(volunteer) is some(offer) and offer.will_visit and meters <= 2 * offer.max_meters
}

// A visitor gets a second for each meter of their round's length.
spec fn Tree.is_silent(self, volunteer: HouseholdId, now: Moment) -> Bool {
  @roster.quiet_since.get(volunteer) is some(since) and match @task_of(volunteer) {
    :nothing => false
    :calls(_) => now - since >= @policy.patience
    :visit(round) => now - since >= @policy.patience + 1s * round.meters
  }
}

// Returns when a volunteer was found silent, if they haven't come back since.
spec fn Tree.found_silent(self, volunteer: HouseholdId) -> Moment? {
  if (try @homes.get(volunteer)).contact is :silent(found) { found } else { none }
}

// These volunteers were found silent now, and are off duty with no task. The rest are as they were.
spec fn Tree.stands_down(self, before: Tree, silent: [HouseholdId], now: Moment) -> Bool {
  every id: HouseholdId {
    if silent.has(id) {
      @found_silent(id) == now and not @is_on_duty(id) and @roster.is_free(id)
    } else {
      @found_silent(id) == before.found_silent(id)
        and @is_on_duty(id) == before.is_on_duty(id)
        and @task_of(id) == before.task_of(id)
        and @roster.quiet_since.get(id) == before.roster.quiet_since.get(id)
    }
  }
}

// A report on a household that its reporter was told to check moves their timer forward to its
// date. It never moves a timer back, or anyone else's at all.
spec fn Tree.credits_report(
  self,
  before: Tree,
  reporter: Person?,
  id: HouseholdId,
  at: Moment,
) -> Bool {
  every volunteer, _ in @roster.tasks {
    is_credited = reporter == :neighbor(volunteer) and before.roster.last_told(volunteer).has(id)
    @roster.quiet_since.get(volunteer)
      == if is_credited and before.roster.quiet_since.get(volunteer) is some(since) and since < at {
        at
      } else {
        before.roster.quiet_since.get(volunteer)
      }
  }
}

spec fn Tree.is_past_phoning(self, id: HouseholdId) -> Bool {
  @homes.get(id) is some(home)
    and (not home.household.has_phone
      or home.has_dead_line
      or home.calls.count >= @policy.calls_before_knock)
}

// The phone won't reach this household, or nobody who would call can talk to it.
spec fn Tree.needs_visitor(self, id: HouseholdId) -> Bool {
  every volunteer: HouseholdId { not @may_call(volunteer, id) }
}

// With no caller on duty at all, a household's language isn't what keeps it from being phoned.
spec fn Tree.needs_knock(self, id: HouseholdId) -> Bool {
  @is_past_phoning(id) or (@has_caller() and @needs_visitor(id))
}

spec fn Tree.has_caller(self) -> Bool {
  any volunteer: HouseholdId {
    @is_on_duty(volunteer) and @offer_of(volunteer)?.will_call == true
  }
}

// Of two households that are as early and have had as many knocks, one that the phone can't reach
// comes before one that it can, and one that nobody could call comes before a call.
spec fn Tree.has_knocks_first(self, ids: [HouseholdId]) -> Bool {
  opaque
  every later in 0..ids.size {
    every sooner in 0..later { @may_come_before(ids[sooner], ids[later]) }
  }
}

spec fn Tree.may_come_before(self, sooner: HouseholdId, later: HouseholdId) -> Bool {
  @is_early(sooner) != @is_early(later)
    or @homes.get(sooner)?.visits.count != @homes.get(later)?.visits.count
    or ((@is_past_phoning(sooner) or not @is_past_phoning(later))
      and (@needs_visitor(sooner) or not @needs_visitor(later)))
}

spec fn Tree.has_knocks_left(self, id: HouseholdId) -> Bool {
  @homes.get(id) is some(home) and home.visits.count < @policy.knocks_before_coordinator
}

// Some open way between the two homes is no longer than this.
spec fn Tree.has_way(self, from: HouseholdId, to: HouseholdId, meters: Int) -> Bool {
  @homes.get(from) is some(start)
    and @homes.get(to) is some(end)
    and @streets.has_way(start.household.place, end.household.place, meters)
}

// Some open way between the two homes is within what the volunteer offered.
spec fn Tree.could_walk_to(self, volunteer: HouseholdId, id: HouseholdId) -> Bool {
  @homes.get(volunteer) is some(visitor)
    and visitor.is_on_duty()
    and visitor.offer.will_visit
    and @homes.get(id) is some(home)
    and @streets.has_way(home.household.place, visitor.household.place, visitor.offer.max_meters)
}

// This volunteer is one who could knock for a household that needs it, now or once they're free.
spec fn Tree.could_knock(self, volunteer: HouseholdId, id: HouseholdId) -> Bool {
  @needs_visitor(id) and @has_knocks_left(id) and @could_walk_to(volunteer, id)
}

spec fn Tree.is_stranded(self, id: HouseholdId) -> Bool {
  @needs_visitor(id) and every volunteer: HouseholdId { not @could_knock(volunteer, id) }
}

// The household is due a try that this volunteer could make, and nobody has been given it.
spec fn Tree.waits_for(self, id: HouseholdId, volunteer: HouseholdId, now: Moment) -> Bool {
  @is_unreached(id)
    and @roster.holder_of(id) is :coordinator
    and ((@may_call(volunteer, id) and @is_call_due(id, now))
      or (@could_knock(volunteer, id) and @is_knock_due(id, now)))
}

spec fn Tree.is_call_due(self, id: HouseholdId, now: Moment) -> Bool {
  @homes.get(id) is some(home)
    and is_wait_over(home.calls.waiting_since, now, @policy.call_again_after)
}

spec fn Tree.is_knock_due(self, id: HouseholdId, now: Moment) -> Bool {
  @homes.get(id) is some(home)
    and is_wait_over(home.visits.waiting_since, now, @policy.visit_again_after)
}

spec fn is_wait_over(waiting_since: Moment?, now: Moment, wait: Duration) -> Bool {
  since = waiting_since else return true
  now - since >= wait
}

// Each home's misses are as they were, except that a date which was ahead is now.
spec fn Tree.caps_misses(self, before: Tree, now: Moment) -> Bool {
  every id, was in before.homes {
    @homes.get(id) is some(home)
      and are_capped(home.calls, was.calls, now)
      and are_capped(home.visits, was.visits, now)
      and home.has_dead_line == was.has_dead_line
      and home.counted == was.counted
  }
}

spec fn are_capped(misses: Misses, before: Misses, now: Moment) -> Bool {
  misses.count == before.count
    and is_capped(misses.last, before.last, now)
    and is_capped(misses.waiting_since, before.waiting_since, now)
}

spec fn is_capped(date: Moment?, before: Moment?, now: Moment) -> Bool {
  date == if before is some(was) and was > now { now } else { before }
}

// A household waits for a volunteer who has no good reason to keep it waiting. `before` is the tree
// as the plan found it.
spec fn Tree.is_passed_over(self, id: HouseholdId, now: Moment, before: Tree) -> Bool {
  any volunteer: HouseholdId {
    @waits_for(id, volunteer, now) and not @is_excused(volunteer, id, before)
  }
}

// Any task excuses a volunteer from an ordinary household. From an early one, only other early
// households do, or a visit that they had already set out on. Walking home excuses them from both.
spec fn Tree.is_excused(self, volunteer: HouseholdId, id: HouseholdId, before: Tree) -> Bool {
  if @roster.walks_home.has(volunteer) { return true }
  task = @task_of(volunteer)
  if not @is_early(id) { return task is not :nothing }
  match task {
    :nothing => false
    :visit(round) => (round.doors.first() is some(door) and @is_early(door.household))
      or task == before.task_of(volunteer)
    :calls(ids) => if @may_call(volunteer, id) {
      @is_full_of_early(ids)
    } else {
      any other in ids { @is_early(other) }
    }
  }
}

spec fn Tree.is_full_of_early(self, ids: [HouseholdId]) -> Bool {
  ids.size >= @policy.calls_per_list and every id in ids { @is_early(id) }
}

// The round has an ordinary door, though an early household waits for a call or a knock that its
// visitor could make.
spec fn Tree.keeps_early_waiting(self, volunteer: HouseholdId, round: Round, now: Moment) -> Bool {
  (any door in round.doors { not @is_early(door.household) })
    and any id: HouseholdId { @is_early(id) and @waits_for(id, volunteer, now) }
}

// Each round that's new since `before` is whole, and keeps no early household waiting.
spec fn Tree.makes_fair_rounds(self, before: Tree, now: Moment) -> Bool {
  every volunteer: HouseholdId {
    if @task_of(volunteer) is :visit(round) and @task_of(volunteer) != before.task_of(volunteer) {
      is_whole(round, volunteer) and not @keeps_early_waiting(volunteer, round, now)
    }
  }
}

// Each call or knock that's new since `before` is due, and a knock is only where a call won't do.
spec fn Tree.gives_only_due(self, before: Tree, now: Moment) -> Bool {
  every volunteer: HouseholdId {
    had = before.task_of(volunteer)
    match @task_of(volunteer) {
      :nothing => true
      :calls(ids) => every id in ids { had.has(id) or @is_call_due(id, now) }
      :visit(round) => had == :visit(round) or every door in round.doors {
        @needs_visitor(door.household) and @is_knock_due(door.household, now)
      }
    }
  }
}

// A report crosses one household off what its reporter thinks they have to do, and nothing else.
spec fn Tree.crosses_off(self, before: Tree, reporter: Person?, id: HouseholdId) -> Bool {
  every volunteer: HouseholdId {
    told = before.roster.last_told(volunteer)
    @roster.last_told(volunteer)
      == if reporter == :neighbor(volunteer) { told.without(id, true) } else { told }
  }
}

// A task has lost this household and no other. A round keeps its length, and where it starts only
// moves to the first door, on its visitor's own report.
spec fn loses_only(task: Task, had: Task, id: HouseholdId, is_own_report: Bool) -> Bool {
  opaque
  (every other: HouseholdId { task.has(other) == (other != id and had.has(other)) })
    and (task is not :calls(_) or had is :calls(_))
    and if task is :visit(round) {
      had is :visit(was)
        and round.meters == was.meters
        and round.from
          == if is_own_report and was.doors.first()?.household == id { id } else { was.from }
    }
}

spec fn Tree.keeps_homes_except(self, before: Tree, id: HouseholdId) -> Bool {
  every other: HouseholdId {
    other == id or identical(@homes.get(other), before.homes.get(other))
  }
}

// An answer is a report, and also stops its own household if that needs help.
spec fn Tree.answer_event(self, volunteer: HouseholdId, id: HouseholdId, answer: Answer) -> Event {
  Event {
    ..@roster.report_event(volunteer, id, answer.source.reporter(), :answered, @homes),
    is_stopped: volunteer == id and answer.condition is :needs_help,
  }
}

spec fn Tree.is_outdated(self, id: HouseholdId, answer: Answer) -> Bool {
  @answer_of(id) is some(last) and last.condition is :needs_help and last.at >= answer.at
}

// Returns the answer that stands for a household once this one has been taken.
spec fn Tree.answer_after(self, id: HouseholdId, answer: Answer) -> Answer? {
  if @is_outdated(id, answer) { @answer_of(id) } else { answer }
}

spec fn Tree.refuses(self, id: HouseholdId, answer: Answer) -> Bool {
  not @homes.has(id)
    or (answer.source.reporter() is :neighbor(reporter) and not @homes.has(reporter))
    or (answer.condition is :safe and (answer.source is :hearsay(_) or @is_outdated(id, answer)))
}

// The household gave this answer itself, and hasn't gone silent since.
spec fn Tree.is_fresh_word(self, id: HouseholdId, answer: Answer, is_named: Bool) -> Bool {
  is_own = answer.source == :visit(:neighbor(id))
    or (is_named and answer.source is :own_message | :call(_))
  is_own and not @is_before_silence(id, answer)
}

// The household is the one who reported that it's safe, in whatever way, and hasn't gone silent
// since.
spec fn Tree.reports_itself_safe(self, id: HouseholdId, answer: Answer) -> Bool {
  answer.condition is :safe
    and answer.source.reporter() == :neighbor(id)
    and not @is_before_silence(id, answer)
}

spec fn Tree.is_before_silence(self, id: HouseholdId, answer: Answer) -> Bool {
  @found_silent(id) is some(found) and answer.at < found
}

spec fn Tree.place_of(self, id: HouseholdId) -> PlaceId? { (try @homes.get(id)).household.place }

// An answer for the building of `named` goes to this household too.
spec fn Tree.shares(self, id: HouseholdId, named: HouseholdId, answer: Answer) -> Bool {
  id != named
    and @homes.has(id)
    and @place_of(id) == @place_of(named)
    and (answer.condition is not :safe or (answer.source is :visit(_) and @is_unreached(id)))
}

// The answer is kept with its date, unless it only repeats an earlier need for help. Its household
// comes off every task, and its reporter is credited. Nobody loses any other household, unless they
// need help themselves, and each visitor's walk home follows from that.
spec fn Tree.counts_answer(self, before: Tree, id: HouseholdId, answer: Answer) -> Bool {
  opaque
  reporter = answer.source.reporter()
  @answer_of(id) == before.answer_after(id, answer)
    and @keeps_homes_except(before, id)
    and @crosses_off(before, reporter, id)
    and @credits_report(before, reporter, id, answer.at)
    and every volunteer: HouseholdId {
      event = before.answer_event(volunteer, id, answer)
      is_own = reporter == :neighbor(volunteer)
      @roster.walk_follows(before.roster, volunteer, event)
        and (event.is_stopped
          or loses_only(@task_of(volunteer), before.task_of(volunteer), id, is_own))
    }
}

// The tree came from `start` by counting the answer for each of these households in turn.
spec fn Tree.counts_each(self, start: Tree, ids: [HouseholdId], answer: Answer) -> Bool {
  last = ids.last() else return identical(self, start)
  any before: Tree {
    before.counts_each(start, ids[..ids.size - 1], answer) and @counts_answer(before, last, answer)
  }
}

// The volunteer was found at home, or on a walk with no closed street, and is left as they were.
spec fn Tree.leaves_alone(self, before: Tree, volunteer: HouseholdId, found_on: WalkHome?) -> Bool {
  not (found_on is some(walk) and before.may_meet_closure(volunteer, walk))
    and @roster.walks_home.get(volunteer) == found_on
    and @offer_of(volunteer) == before.offer_of(volunteer)
}

spec fn Tree.is_blocked(self, route: Route) -> Bool {
  any leg in route.legs { @streets.closed.has(leg.street) }
}

spec fn Tree.sent_way(self, volunteer: HouseholdId) -> Route? { @roster.sent_ways.get(volunteer) }

// A street is closed on the walk's own route, or on the way home that the volunteer was last sent.
spec fn Tree.may_meet_closure(self, volunteer: HouseholdId, walk: WalkHome) -> Bool {
  @is_blocked(walk.route) or (@sent_way(volunteer) is some(way) and @is_blocked(way))
}

// The volunteer was found on a walk with closed streets on either of those, and the warning names
// just them. Any route that it gives is open, and leads from the door to their home.
spec fn Tree.is_true_warning(self, warning: Warning, found_on: WalkHome?) -> Bool {
  walk = found_on else return false
  names_closures = every street: StreetId {
    is_on_way = (any leg in walk.route.legs { leg.street == street })
      or (@sent_way(warning.volunteer) is some(way)
        and any leg in way.legs { leg.street == street })
    warning.closed_streets.has(street) == (@streets.closed.has(street) and is_on_way)
  }

  if not (@may_meet_closure(warning.volunteer, walk) and names_closures) { return false }
  route = warning.route else return true
  @homes.get(walk.door) is some(door)
    and @homes.get(warning.volunteer) is some(home)
    and route.leads(door.household.place, home.household.place, @streets.stretches)
    and not @is_blocked(route)
}

// A warning's route becomes the way home, timed from now. With none, the walk and the offer end.
spec fn Tree.heeds(self, before: Tree, warning: Warning, now: Moment) -> Bool {
  (left, offer) = (@roster.walks_home.get(warning.volunteer), @offer_of(warning.volunteer))
  route = warning.route else return left is none and offer == Offer {}
  walk = before.roster.walks_home.get(warning.volunteer) else return false
  offer == before.offer_of(warning.volunteer)
    and left
      == if route.meters > 0 { WalkHome { door: walk.door, route, since: now } } else { none }
}

spec fn Tree.offer_of(self, id: HouseholdId) -> Offer? { @homes.get(id)?.offer }

// They go by the volunteer's number, and nobody has two.
spec fn are_in_order(warnings: [Warning]) -> Bool {
  every later in 0..warnings.size {
    every sooner in 0..later {
      Int(warnings[sooner].volunteer) < Int(warnings[later].volunteer)
    }
  }
}
