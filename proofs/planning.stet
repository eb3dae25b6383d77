// Why handing out households one at a time, early ones first, leaves nobody passed over.

part of phonetree

// What giving out one household may do. It gives out no other unless it starts a round, frees
// nobody, and turns no visitor back. It takes back only ordinary calls, and only for an early
// household.
spec fn Tree.gives_only(self, before: Tree, id: HouseholdId, is_knock: Bool) -> Bool {
  (every volunteer: HouseholdId {
    (had, task) = (before.task_of(volunteer), @task_of(volunteer))
    task == had
      or (had is not :visit(_)
        and task.has(id)
        and (task is :visit(_)) == is_knock
        and (if task is :visit(round) {
          round.doors.first() is some(first)
            and first.household == id
            and every other: HouseholdId { not (task.has(other) and had.has(other)) }
        } else {
          every other: HouseholdId { other == id or had.has(other) or not task.has(other) }
        })
        and not @is_full_of_early(had.households()))
  })
    and every other: HouseholdId {
      @roster.holder_of(other) == before.roster.holder_of(other)
        or other == id
        or (is_knock and before.roster.holder_of(other) is :coordinator)
        or (@is_early(id) and not @is_early(other))
    }
}

// A round that's new since `before` is whole, and has only these knocks. If one of them is
// ordinary, no early household is left that its visitor could knock for or call.
spec fn Tree.makes_rounds_of(self, before: Tree, knocks: [HouseholdId], now: Moment) -> Bool {
  every volunteer: HouseholdId {
    if @task_of(volunteer) is :visit(round) and @task_of(volunteer) != before.task_of(volunteer) {
      is_whole(round, volunteer) and every door in round.doors {
        knocks.has(door.household)
          and (@is_early(door.household) or @has_no_early_spare(volunteer, knocks, now))
      }
    }
  }
}

spec fn Tree.has_no_early_spare(
  self,
  visitor: HouseholdId,
  knocks: [HouseholdId],
  now: Moment,
) -> Bool {
  not @could_call_early(visitor, now)
    and every id in knocks { not (@is_early(id) and @is_spare(id, visitor, knocks)) }
}

spec fn Tree.could_call_early(self, visitor: HouseholdId, now: Moment) -> Bool {
  any id: HouseholdId {
    @is_early(id)
      and @is_unreached(id)
      and @roster.holder_of(id) is :coordinator
      and @may_call(visitor, id)
      and @is_call_due(id, now)
  }
}

spec fn Tree.calls_in(self, volunteer: HouseholdId, tag: Text) -> Bool {
  @homes.get(volunteer) is some(home) and home.is_caller() and home.household.languages.has(tag)
}

// These languages are enough to tell which households some caller could phone.
spec fn Tree.lists_languages(self, spoken: [Text]) -> Bool {
  every id: HouseholdId { @can_be_phoned(id, spoken) == not @needs_visitor(id) }
}

spec fn Tree.lists_knocks(
  self,
  unphoned: Set<HouseholdId>,
  knocks: [HouseholdId],
  now: Moment,
) -> Bool {
  opaque
  every id: HouseholdId {
    unphoned.has(id)
        == (@is_unreached(id) and @roster.holder_of(id) is :coordinator and @needs_visitor(id))
      and knocks.has(id) == (unphoned.has(id) and @has_knocks_left(id) and @is_knock_due(id, now))
  }
}

// Handing out work turns no visitor back, and clears a timer only for a new visit.
spec fn Tree.keeps_work_under_way(self, before: Tree) -> Bool {
  every volunteer: HouseholdId {
    task = @task_of(volunteer)
    is_new_visit = task is :visit(_) and task != before.task_of(volunteer)
    (before.task_of(volunteer) is not :visit(_) or task == before.task_of(volunteer))
      and (@is_on_duty(volunteer) or task == before.task_of(volunteer))
      and @roster.quiet_since.get(volunteer)
        == if is_new_visit { none } else { before.roster.quiet_since.get(volunteer) }
  }
}

// Everyone who could call this household or knock for it has a good reason not to.
spec fn Tree.has_nobody(self, id: HouseholdId) -> Bool {
  opaque
  every volunteer: HouseholdId {
    if @may_call(volunteer, id) or @could_knock(volunteer, id) { @is_excused(volunteer, id, self) }
  }
}

spec fn Tree.rules_out(self, outlook: Outlook, id: HouseholdId) -> Bool {
  if @needs_visitor(id) {
    outlook.too_far.has(id)
  } else {
    not @can_be_phoned(id, outlook.languages)
  }
}

// The outlook rules out none of these households that a volunteer could take.
spec fn Tree.foresees(self, outlook: Outlook, ids: [HouseholdId]) -> Bool {
  every id in ids {
    if @rules_out(outlook, id) { @has_nobody(id) }
  }
}

proof fn Tree.waits_fairly(self, start: Tree, id: HouseholdId, now: Moment) {
  require @has_nobody(id)
  require not @is_early(id) or every volunteer: HouseholdId {
    if @task_of(volunteer) is :visit(round) and @task_of(volunteer) != start.task_of(volunteer) {
      round.doors.first() is some(door) and @is_early(door.household)
    }
  }

  claim not @is_passed_over(id, now, start)
}

// Giving out one household frees no volunteer for another.
proof fn Tree.still_foresees(
  self,
  before: Tree,
  outlook: Outlook,
  ids: [HouseholdId],
  id: HouseholdId,
  is_knock: Bool,
) {
  require identical(self, Tree { ..before, roster: @roster })
  require identical(@roster.walks_home, before.roster.walks_home)
  require @gives_only(before, id, is_knock) and before.roster.holder_of(id) is :coordinator
  require before.foresees(outlook, ids)
    and every other in ids { @is_early(id) or not @is_early(other) }
  claim @foresees(outlook, ids)

  prove every other in ids {
    every volunteer: HouseholdId {
      if before.is_excused(volunteer, other, before) { @is_excused(volunteer, other, self) }
    }
  }
}

// A household that has had its turn isn't passed over because a later one is given out.
proof fn Tree.keeps_turn(
  self,
  before: Tree,
  start: Tree,
  done: HouseholdId,
  id: HouseholdId,
  is_knock: Bool,
  now: Moment,
) {
  require identical(self, Tree { ..before, roster: @roster })
  require identical(@roster.walks_home, before.roster.walks_home)
  require @gives_only(before, id, is_knock) and before.roster.holder_of(id) is :coordinator
  require @is_early(done) or not @is_early(id)
  require not before.is_passed_over(done, now, start)
  claim not @is_passed_over(done, now, start)

  prove every volunteer: HouseholdId {
    if @waits_for(done, volunteer, now) { before.waits_for(done, volunteer, now) }
  }

  prove every volunteer: HouseholdId {
    if @waits_for(done, volunteer, now) and before.is_excused(volunteer, done, start) {
      @is_excused(volunteer, done, start)
    }
  }
}

proof fn Tree.keeps_giving_due(
  self,
  before: Tree,
  start: Tree,
  id: HouseholdId,
  is_knock: Bool,
  knocks: [HouseholdId],
  now: Moment,
) {
  require identical(self, Tree { ..before, roster: @roster })
  require @gives_only(before, id, is_knock) and @makes_rounds_of(before, knocks, now)
  require every other in knocks { @needs_visitor(other) and @is_knock_due(other, now) }
  require is_knock or @is_call_due(id, now) or identical(self, before)
  require before.gives_only_due(start, now)
  claim @gives_only_due(start, now)
}

// What a plan found out about knocks at its start is still true partway through.
proof fn Tree.knocks_still_hold(
  self,
  start: Tree,
  id: HouseholdId,
  unphoned: Set<HouseholdId>,
  knocks: [HouseholdId],
  now: Moment,
) {
  require identical(self, Tree { ..start, roster: @roster }) and @keeps_work_under_way(start)
  require start.lists_knocks(unphoned, knocks, now)
  require @is_unreached(id) and @roster.holder_of(id) is :coordinator
  claim unphoned.has(id) == @needs_visitor(id)
  claim knocks.has(id) == (unphoned.has(id) and @has_knocks_left(id) and @is_knock_due(id, now))
  claim every other in knocks {
    @is_unreached(other)
      and @needs_visitor(other)
      and @has_knocks_left(other)
      and @is_knock_due(other, now)
  }

  prove every other: HouseholdId { @needs_visitor(other) == start.needs_visitor(other) }

  if start.roster.holder_of(id) is :neighbor(holder) {
    prove start.task_of(holder).has(id) and not @task_of(holder).has(id)
  }
}

// By an ordinary household's turn, no early one is left that a free volunteer could check.
proof fn Tree.early_had_their_turn(
  self,
  start: Tree,
  id: HouseholdId,
  knocks: [HouseholdId],
  now: Moment,
) {
  require every other in knocks {
    @is_unreached(other)
      and @needs_visitor(other)
      and @has_knocks_left(other)
      and @is_knock_due(other, now)
  }

  require @is_early(id) or every other: HouseholdId {
    not (@is_early(other) and @is_passed_over(other, now, start))
  }

  claim @is_early(id) or every volunteer: HouseholdId {
    @task_of(volunteer) is not :nothing
      or @roster.is_walking_home(volunteer)
      or @has_no_early_spare(volunteer, knocks, now)
  }
}

proof fn Tree.rounds_are_fair(
  self,
  start: Tree,
  unphoned: Set<HouseholdId>,
  knocks: [HouseholdId],
  now: Moment,
) {
  require identical(self, Tree { ..start, roster: @roster }) and @keeps_work_under_way(start)
  require start.lists_knocks(unphoned, knocks, now) and @makes_rounds_of(start, knocks, now)
  claim @makes_fair_rounds(start, now)

  prove every id: HouseholdId {
    if @is_unreached(id) and @roster.holder_of(id) is :coordinator {
      knocks.has(id) == (@needs_visitor(id) and @has_knocks_left(id) and @is_knock_due(id, now))
    }
  } by {
    @knocks_still_hold(start, id, unphoned, knocks, now)
  }
}

// The rounds that a plan has made stay fair as it gives out another household.
proof fn Tree.keeps_rounds_fair(
  self,
  before: Tree,
  start: Tree,
  id: HouseholdId,
  is_knock: Bool,
  knocks: [HouseholdId],
  now: Moment,
) {
  require identical(self, Tree { ..before, roster: @roster })
  require @gives_only(before, id, is_knock) and before.roster.holder_of(id) is :coordinator
  require before.makes_rounds_of(start, knocks, now) and @makes_rounds_of(before, knocks, now)
  claim @makes_rounds_of(start, knocks, now)

  prove every volunteer: HouseholdId {
    if @could_call_early(volunteer, now) { before.could_call_early(volunteer, now) }
  }

  prove every volunteer: HouseholdId {
    if before.has_no_early_spare(volunteer, knocks, now) {
      @has_no_early_spare(volunteer, knocks, now)
    }
  }
}

// Who is passed over depends only on who has what, and on the rounds that were already under way.
proof fn Tree.shares_turn(
  self,
  other: Tree,
  ready: Tree,
  start: Tree,
  id: HouseholdId,
  now: Moment,
) {
  require identical(self, Tree { ..other, roster: @roster })
  require identical(@roster.tasks, other.roster.tasks)
    and identical(@roster.walks_home, other.roster.walks_home)
  require @roster.holder_of(id) == other.roster.holder_of(id)
  require every volunteer: HouseholdId {
    ready.task_of(volunteer) is :nothing or ready.task_of(volunteer) == start.task_of(volunteer)
  }

  require not other.is_passed_over(id, now, ready)
  claim not @is_passed_over(id, now, start)

  prove every volunteer: HouseholdId {
    if @waits_for(id, volunteer, now) { other.waits_for(id, volunteer, now) }
  }

  prove every volunteer: HouseholdId {
    if other.is_excused(volunteer, id, ready) { @is_excused(volunteer, id, start) }
  }
}

// Whether a warning is true depends only on the streets, the sent ways and where each home is.
proof fn Tree.shares_warning(self, other: Tree, warning: Warning, found_on: WalkHome?) {
  require other.is_true_warning(warning, found_on) and identical(@streets, other.streets)
  require identical(@roster.sent_ways, other.roster.sent_ways)
  require every id: HouseholdId { @homes.get(id)?.household == other.homes.get(id)?.household }
  claim @is_true_warning(warning, found_on)
}
