// Why handing out households one at a time, early ones first, leaves nobody passed over.

part of phonetree

// What holds once the households before `at` in the queue have had their turn.
spec fn Tree.is_partway(
  self,
  start: Tree,
  queue: [HouseholdId],
  at: Size,
  outlook: Outlook,
  now: Moment,
) -> Bool {
  at <= queue.size
    and identical(self, Tree { ..start, roster: @roster })
    and identical(@roster.walks_home, start.roster.walks_home)
    and start.lists_knocks(outlook.unphoned, outlook.knocks, now)
    and @keeps_work_under_way(start)
    and @gives_only_due(start, now)
    and @makes_rounds_of(start, outlook.knocks, now)
    and @starts_rounds_at(start, queue[..at])
    and @foresees(outlook, queue[at..])
    and every done in queue[..at] { not @is_passed_over(done, now, start) }
}

// Each round that's new since `start` has one of these as its first door.
spec fn Tree.starts_rounds_at(self, start: Tree, ids: [HouseholdId]) -> Bool {
  every volunteer: HouseholdId {
    if @task_of(volunteer) is :visit(round) and @task_of(volunteer) != start.task_of(volunteer) {
      round.doors.first() is some(door) and ids.has(door.household)
    }
  }
}

// The household is waiting, and the outlook is still right about knocks. If it's an ordinary one,
// no early one is left that a free volunteer could check.
spec fn Tree.is_turn_of(self, id: HouseholdId, outlook: Outlook, now: Moment) -> Bool {
  @is_unreached(id)
    and @roster.holder_of(id) is :coordinator
    and outlook.unphoned.has(id) == @needs_visitor(id)
    and outlook.knocks.has(id)
      == (outlook.unphoned.has(id) and @has_knocks_left(id) and @is_knock_due(id, now))
    and @are_due_knocks(outlook.knocks, now)
    and (@is_early(id) or @leaves_no_early(outlook.knocks, now))
}

spec fn Tree.are_due_knocks(self, ids: [HouseholdId], now: Moment) -> Bool {
  every id in ids {
    @is_unreached(id) and @needs_visitor(id) and @has_knocks_left(id) and @is_knock_due(id, now)
  }
}

spec fn Tree.leaves_no_early(self, knocks: [HouseholdId], now: Moment) -> Bool {
  every volunteer: HouseholdId {
    @task_of(volunteer) is not :nothing
      or @roster.is_walking_home(volunteer)
      or @has_no_early_spare(volunteer, knocks, now)
  }
}

// None of these volunteers is walking home, and anyone else on duty is too busy for the household.
spec fn Tree.lists_volunteers(self, id: HouseholdId, volunteers: [HouseholdId]) -> Bool {
  (every volunteer in volunteers { not @roster.is_walking_home(volunteer) })
    and every volunteer: HouseholdId {
      if @is_on_duty(volunteer) and not volunteers.has(volunteer) {
        @roster.is_walking_home(volunteer)
          or (not @is_early(id) and @task_of(volunteer) is not :nothing)
      }
    }
}

// The household was given a try that's due. Or else nothing changed, and either the outlook had
// ruled it out or nobody who could take it was passed over.
spec fn Tree.took_turn(self, before: Tree, id: HouseholdId, outlook: Outlook, now: Moment) -> Bool {
  is_knock = outlook.unphoned.has(id)
  identical(self, Tree { ..before, roster: @roster })
    and @keeps_work_under_way(before)
    and @gives_only(before, id, is_knock)
    and @makes_rounds_of(before, outlook.knocks, now)
    and if @roster.holder_of(id) is :coordinator {
      identical(self, before) and (@rules_out(outlook, id) or not @is_passed_over(id, now, self))
    } else {
      is_knock or @is_call_due(id, now)
    }
}

// Of the households that may come after `id`, the outlook has only ruled out some that have nobody.
spec fn Tree.narrows(self, outlook: Outlook, was: Outlook, id: HouseholdId) -> Bool {
  identical(outlook.unphoned, was.unphoned)
    and outlook.knocks == was.knocks
    and every other: HouseholdId {
      if (@is_early(id) or not @is_early(other)) and @rules_out(outlook, other) {
        @rules_out(was, other) or @has_nobody(other)
      }
    }
}

// What giving out one household may do. It gives out no other unless it starts a round, frees
// nobody, and turns no visitor back. It takes back only ordinary calls, and only for an early
// household.
spec fn Tree.gives_only(self, before: Tree, id: HouseholdId, is_knock: Bool) -> Bool {
  (every volunteer: HouseholdId {
    (had, task) = (before.task_of(volunteer), @task_of(volunteer))
    task == had
      or (had is not :visit(_)
        and task.has(id)
        and (task is :visit(_)) == is_knock
        and (if task is :visit(round) {
          round.doors.first() is some(first)
            and first.household == id
            and every other: HouseholdId { not (task.has(other) and had.has(other)) }
        } else {
          every other: HouseholdId { other == id or had.has(other) or not task.has(other) }
        })
        and not @is_full_of_early(had.households()))
  })
    and every other: HouseholdId {
      @roster.holder_of(other) == before.roster.holder_of(other)
        or other == id
        or (is_knock and before.roster.holder_of(other) is :coordinator)
        or (@is_early(id) and not @is_early(other))
    }
}

// A round that's new since `before` is whole, and has only these knocks. If one of them is
// ordinary, no early household is left that its visitor could knock for or call.
spec fn Tree.makes_rounds_of(self, before: Tree, knocks: [HouseholdId], now: Moment) -> Bool {
  every volunteer: HouseholdId {
    if @task_of(volunteer) is :visit(round) and @task_of(volunteer) != before.task_of(volunteer) {
      is_whole(round, volunteer) and every door in round.doors {
        knocks.has(door.household)
          and (@is_early(door.household) or @has_no_early_spare(volunteer, knocks, now))
      }
    }
  }
}

spec fn Tree.has_no_early_spare(
  self,
  visitor: HouseholdId,
  knocks: [HouseholdId],
  now: Moment,
) -> Bool {
  not @could_call_early(visitor, now)
    and every id in knocks { not (@is_early(id) and @is_spare(id, visitor, knocks)) }
}

spec fn Tree.could_call_early(self, visitor: HouseholdId, now: Moment) -> Bool {
  any id: HouseholdId {
    @is_early(id)
      and @is_unreached(id)
      and @roster.holder_of(id) is :coordinator
      and @may_call(visitor, id)
      and @is_call_due(id, now)
  }
}

spec fn Tree.calls_in(self, volunteer: HouseholdId, tag: Text) -> Bool {
  @homes.get(volunteer) is some(home) and home.is_caller() and home.household.languages.has(tag)
}

// These languages are enough to tell which households some caller could phone.
spec fn Tree.lists_languages(self, spoken: [Text]) -> Bool {
  every id: HouseholdId { @can_be_phoned(id, spoken) == not @needs_visitor(id) }
}

spec fn Tree.lists_knocks(
  self,
  unphoned: Set<HouseholdId>,
  knocks: [HouseholdId],
  now: Moment,
) -> Bool {
  opaque
  every id: HouseholdId {
    unphoned.has(id)
        == (@is_unreached(id) and @roster.holder_of(id) is :coordinator and @needs_visitor(id))
      and knocks.has(id) == (unphoned.has(id) and @has_knocks_left(id) and @is_knock_due(id, now))
  }
}

// Handing out work turns no visitor back, and clears a timer only for a new visit.
spec fn Tree.keeps_work_under_way(self, before: Tree) -> Bool {
  every volunteer: HouseholdId {
    task = @task_of(volunteer)
    is_new_visit = task is :visit(_) and task != before.task_of(volunteer)
    (before.task_of(volunteer) is not :visit(_) or task == before.task_of(volunteer))
      and (@is_on_duty(volunteer) or task == before.task_of(volunteer))
      and @roster.quiet_since.get(volunteer)
        == if is_new_visit { none } else { before.roster.quiet_since.get(volunteer) }
  }
}

// Everyone who could call this household or knock for it has a good reason not to.
spec fn Tree.has_nobody(self, id: HouseholdId) -> Bool {
  opaque
  every volunteer: HouseholdId {
    if @may_call(volunteer, id) or @could_knock(volunteer, id) { @is_excused(volunteer, id, self) }
  }
}

spec fn Tree.rules_out(self, outlook: Outlook, id: HouseholdId) -> Bool {
  if @needs_visitor(id) {
    outlook.too_far.has(id)
  } else {
    not @can_be_phoned(id, outlook.languages)
  }
}

// The outlook rules out none of these households that a volunteer could take.
spec fn Tree.foresees(self, outlook: Outlook, ids: [HouseholdId]) -> Bool {
  every id in ids {
    if @rules_out(outlook, id) { @has_nobody(id) }
  }
}

proof fn Tree.turn_starts(
  self,
  start: Tree,
  queue: [HouseholdId],
  at: Size,
  outlook: Outlook,
  now: Moment,
) {
  require @has_early_first(queue) and every id: HouseholdId { queue.has(id) == @is_unreached(id) }
  require at < queue.size and @roster.holder_of(queue[at]) is :coordinator
  require @is_partway(start, queue, at, outlook, now)
  claim @is_turn_of(queue[at], outlook, now)

  id = queue[at]
  @knocks_still_hold(start, id, outlook.unphoned, outlook.knocks, now)

  // Early households head the queue, so by an ordinary one's turn they've all had theirs.
  prove @is_early(id) or every other: HouseholdId {
    not (@is_early(other) and @is_passed_over(other, now, start))
  }

  @early_had_their_turn(start, id, outlook.knocks, now)
}

proof fn Tree.turn_ends(
  self,
  before: Tree,
  start: Tree,
  queue: [HouseholdId],
  at: Size,
  was: Outlook,
  outlook: Outlook,
  now: Moment,
) {
  require @has_early_first(queue)
  require at < queue.size and before.roster.holder_of(queue[at]) is :coordinator
  require before.is_partway(start, queue, at, was, now) and before.are_due_knocks(was.knocks, now)
  require @took_turn(before, queue[at], was, now) and @narrows(outlook, was, queue[at])
  require identical(@roster.walks_home, before.roster.walks_home)
  claim @is_partway(start, queue, at + 1, outlook, now)

  id = queue[at]
  is_knock = was.unphoned.has(id)
  @still_foresees(before, was, queue[at..], id, is_knock)
  @keeps_giving_due(before, start, id, is_knock, was.knocks, now)
  @keeps_rounds_fair(before, start, id, is_knock, was.knocks, now)
  prove every done in queue[..at] { not @is_passed_over(done, now, start) } by {
    @keeps_turn(before, start, done, id, is_knock, now)
  }

  if @roster.holder_of(id) is :coordinator {
    prove if @rules_out(was, id) { @has_nobody(id) }
    @waits_fairly(start, id, now)
  }

  prove not @is_passed_over(id, now, start)
}

proof fn Tree.waits_fairly(self, start: Tree, id: HouseholdId, now: Moment) {
  require not @is_passed_over(id, now, self)
  require not @is_early(id) or every volunteer: HouseholdId {
    if @task_of(volunteer) is :visit(round) and @task_of(volunteer) != start.task_of(volunteer) {
      round.doors.first() is some(door) and @is_early(door.household)
    }
  }

  claim not @is_passed_over(id, now, start)
}

// Giving out one household frees no volunteer for another.
proof fn Tree.still_foresees(
  self,
  before: Tree,
  outlook: Outlook,
  ids: [HouseholdId],
  id: HouseholdId,
  is_knock: Bool,
) {
  require identical(self, Tree { ..before, roster: @roster })
  require identical(@roster.walks_home, before.roster.walks_home)
  require @gives_only(before, id, is_knock) and before.roster.holder_of(id) is :coordinator
  require before.foresees(outlook, ids)
    and every other in ids { @is_early(id) or not @is_early(other) }
  claim @foresees(outlook, ids)

  prove every other in ids {
    every volunteer: HouseholdId {
      if before.is_excused(volunteer, other, before) { @is_excused(volunteer, other, self) }
    }
  }
}

// A household that has had its turn isn't passed over because a later one is given out.
proof fn Tree.keeps_turn(
  self,
  before: Tree,
  start: Tree,
  done: HouseholdId,
  id: HouseholdId,
  is_knock: Bool,
  now: Moment,
) {
  require identical(self, Tree { ..before, roster: @roster })
  require identical(@roster.walks_home, before.roster.walks_home)
  require @gives_only(before, id, is_knock) and before.roster.holder_of(id) is :coordinator
  require @is_early(done) or not @is_early(id)
  require not before.is_passed_over(done, now, start)
  claim not @is_passed_over(done, now, start)

  prove every volunteer: HouseholdId {
    if @waits_for(done, volunteer, now) { before.waits_for(done, volunteer, now) }
  }

  prove every volunteer: HouseholdId {
    if @waits_for(done, volunteer, now) and before.is_excused(volunteer, done, start) {
      @is_excused(volunteer, done, start)
    }
  }
}

proof fn Tree.keeps_giving_due(
  self,
  before: Tree,
  start: Tree,
  id: HouseholdId,
  is_knock: Bool,
  knocks: [HouseholdId],
  now: Moment,
) {
  require identical(self, Tree { ..before, roster: @roster })
  require @gives_only(before, id, is_knock) and @makes_rounds_of(before, knocks, now)
  require every other in knocks { @needs_visitor(other) and @is_knock_due(other, now) }
  require is_knock or @is_call_due(id, now) or identical(self, before)
  require before.gives_only_due(start, now)
  claim @gives_only_due(start, now)
}

// What a plan found out about knocks at its start is still true partway through.
proof fn Tree.knocks_still_hold(
  self,
  start: Tree,
  id: HouseholdId,
  unphoned: Set<HouseholdId>,
  knocks: [HouseholdId],
  now: Moment,
) {
  require identical(self, Tree { ..start, roster: @roster }) and @keeps_work_under_way(start)
  require start.lists_knocks(unphoned, knocks, now)
  require @is_unreached(id) and @roster.holder_of(id) is :coordinator
  claim unphoned.has(id) == @needs_visitor(id)
  claim knocks.has(id) == (unphoned.has(id) and @has_knocks_left(id) and @is_knock_due(id, now))
  claim @are_due_knocks(knocks, now)

  prove every other: HouseholdId { @needs_visitor(other) == start.needs_visitor(other) }

  if start.roster.holder_of(id) is :neighbor(holder) {
    prove start.task_of(holder).has(id) and not @task_of(holder).has(id)
  }
}

// By an ordinary household's turn, no early one is left that a free volunteer could check.
proof fn Tree.early_had_their_turn(
  self,
  start: Tree,
  id: HouseholdId,
  knocks: [HouseholdId],
  now: Moment,
) {
  require @are_due_knocks(knocks, now)
  require @is_early(id) or every other: HouseholdId {
    not (@is_early(other) and @is_passed_over(other, now, start))
  }

  claim @is_early(id) or @leaves_no_early(knocks, now)
}

proof fn Tree.rounds_are_fair(
  self,
  start: Tree,
  unphoned: Set<HouseholdId>,
  knocks: [HouseholdId],
  now: Moment,
) {
  require identical(self, Tree { ..start, roster: @roster }) and @keeps_work_under_way(start)
  require start.lists_knocks(unphoned, knocks, now) and @makes_rounds_of(start, knocks, now)
  claim @makes_fair_rounds(start, now)

  prove every id: HouseholdId {
    if @is_unreached(id) and @roster.holder_of(id) is :coordinator {
      knocks.has(id) == (@needs_visitor(id) and @has_knocks_left(id) and @is_knock_due(id, now))
    }
  } by {
    @knocks_still_hold(start, id, unphoned, knocks, now)
  }
}

// The rounds that a plan has made stay fair as it gives out another household.
proof fn Tree.keeps_rounds_fair(
  self,
  before: Tree,
  start: Tree,
  id: HouseholdId,
  is_knock: Bool,
  knocks: [HouseholdId],
  now: Moment,
) {
  require identical(self, Tree { ..before, roster: @roster })
  require @gives_only(before, id, is_knock) and before.roster.holder_of(id) is :coordinator
  require before.makes_rounds_of(start, knocks, now) and @makes_rounds_of(before, knocks, now)
  claim @makes_rounds_of(start, knocks, now)

  prove every volunteer: HouseholdId {
    if @could_call_early(volunteer, now) { before.could_call_early(volunteer, now) }
  }

  prove every volunteer: HouseholdId {
    if before.has_no_early_spare(volunteer, knocks, now) {
      @has_no_early_spare(volunteer, knocks, now)
    }
  }
}

// Who is passed over depends only on who has what, and on the rounds that were already under way.
proof fn Tree.shares_turn(
  self,
  other: Tree,
  ready: Tree,
  start: Tree,
  id: HouseholdId,
  now: Moment,
) {
  require identical(self, Tree { ..other, roster: @roster })
  require identical(@roster.tasks, other.roster.tasks)
    and identical(@roster.walks_home, other.roster.walks_home)
  require @roster.holder_of(id) == other.roster.holder_of(id)
  require every volunteer: HouseholdId {
    ready.task_of(volunteer) is :nothing or ready.task_of(volunteer) == start.task_of(volunteer)
  }

  require not other.is_passed_over(id, now, ready)
  claim not @is_passed_over(id, now, start)

  prove every volunteer: HouseholdId {
    if @waits_for(id, volunteer, now) { other.waits_for(id, volunteer, now) }
  }

  prove every volunteer: HouseholdId {
    if other.is_excused(volunteer, id, ready) { @is_excused(volunteer, id, start) }
  }
}

// Whether a warning is true depends only on the streets, the sent ways and where each home is.
proof fn Tree.shares_warning(self, other: Tree, warning: Warning, found_on: WalkHome?) {
  require other.is_true_warning(warning, found_on) and identical(@streets, other.streets)
  require identical(@roster.sent_ways, other.roster.sent_ways)
  require every id: HouseholdId { @homes.get(id)?.household == other.homes.get(id)?.household }
  claim @is_true_warning(warning, found_on)
}
