// Why a round keeps the rules as it gains and loses doors.

part of phonetree

// What holds of a round at each step of making it.
spec fn Tree.is_sound(self, visitor: HouseholdId, round: Round) -> Bool {
  round.doors.size > 0
    and is_whole(round, visitor)
    and leads_to_doors(round, visitor, @homes, @streets.stretches)
    and avoids(round, @streets.closed)
    and @covers_half(visitor, round.meters)
}

// The household is one of the knocks, nobody has it, and it's within this visitor's range.
spec fn Tree.is_spare(self, id: HouseholdId, visitor: HouseholdId, knocks: [HouseholdId]) -> Bool {
  knocks.has(id) and @roster.holder_of(id) is :coordinator and @could_walk_to(visitor, id)
}

spec fn Tree.takes_early_first(
  self,
  round: Round,
  visitor: HouseholdId,
  knocks: [HouseholdId],
) -> Bool {
  every at in 1..round.doors.size {
    @is_early(round.doors[at].household) or every id in knocks {
      not (@is_early(id) and @is_spare(id, visitor, knocks))
        or any sooner in 0..at { round.doors[sooner].household == id }
    }
  }
}

spec fn Tree.adds_only_early(self, round: Round) -> Bool {
  every at in 1..round.doors.size { @is_early(round.doors[at].household) }
}

// Giving a visitor a round that was just made leaves no early household behind an ordinary door.
proof fn Tree.round_is_fair(
  self,
  before: Tree,
  visitor: HouseholdId,
  round: Round,
  id: HouseholdId,
  knocks: [HouseholdId],
  now: Moment,
) {
  require identical(self, Tree { ..before, roster: @roster })
  require round.doors.size > 0 and round.doors[0].household == id and is_whole(round, visitor)
  require every door in round.doors {
    knocks.has(door.household) and before.roster.holder_of(door.household) is :coordinator
  }

  require before.takes_early_first(round, visitor, knocks)
  require not before.could_call_early(visitor, now) or @adds_only_early(round)
  require @is_early(id) or before.has_no_early_spare(visitor, knocks, now)
  require @task_of(visitor) == :visit(round)
  require every other: HouseholdId { other == visitor or @task_of(other) == before.task_of(other) }
  require before.task_of(visitor) is not :visit(_)
  require every other: HouseholdId {
    if before.task_of(visitor).has(other) { @is_early(id) and not @is_early(other) }
  }

  require every other: HouseholdId {
    @roster.holder_of(other)
      == if Task.visit(round).has(other) {
        :neighbor(visitor)
      } else if before.task_of(visitor).has(other) {
        :coordinator
      } else {
        before.roster.holder_of(other)
      }
  }

  claim @makes_rounds_of(before, knocks, now) and @gives_only(before, id, is_knock: true)

  prove every other: HouseholdId {
    if @is_early(other) and @is_spare(other, visitor, knocks) {
      before.is_spare(other, visitor, knocks) and not Task.visit(round).has(other)
    }
  }

  prove if @could_call_early(visitor, now) { before.could_call_early(visitor, now) }
  prove every door in round.doors {
    @is_early(door.household) or @has_no_early_spare(visitor, knocks, now)
  }

  prove before.task_of(visitor) is :nothing
    or (before.task_of(visitor) is :calls(ids) and before.task_of(visitor).has(ids[0]))
  prove not @is_full_of_early(before.task_of(visitor).households())
}

// What's left of a volunteer's task keeps the rules that the whole of it did.
proof fn Tree.rest_is_sound(
  self,
  volunteer: HouseholdId,
  rest: Task,
  id: HouseholdId,
  is_own: Bool,
) {
  spec task = @task_of(volunteer)

  require task.has(id) and rest.is_rest_of(task, id, is_own)

  claim loses_only(rest, task, id, is_own)
  claim if rest is :calls(ids) {
    task is :calls(had)
      and 0 < ids.size <= had.size
      and @has_early_first(ids)
      and every other in ids { had.has(other) }
  }

  claim if rest is :visit(round) { 0 < round.doors.size <= @policy.doors_per_round }

  claim if rest is :visit(round) {
    leads_to_doors(round, volunteer, @homes, @streets.stretches)
      and avoids(round, @streets.closed)
      and has_early_doors_first(round, @homes)
  }

  if task is :calls(had) { @filter_keeps_early_first(had, id) }
  if task is :visit(was)
      and rest is :visit(round)
      and was.doors.find_where(door => door.household == id) is some(gone) {
    @rest_leads(volunteer, was, round, gone, gone == 0 and is_own)
  }
}

proof fn Tree.rest_leads(
  self,
  visitor: HouseholdId,
  was: Round,
  round: Round,
  gone: Size,
  is_behind: Bool,
) {
  require round.is_rest_of(was, gone, is_behind) and (gone == 0 or not is_behind)
  require leads_to_doors(was, visitor, @homes, @streets.stretches) and avoids(was, @streets.closed)
  require has_early_doors_first(was, @homes)
  claim leads_to_doors(round, visitor, @homes, @streets.stretches)
    and avoids(round, @streets.closed)
  claim has_early_doors_first(round, @homes)

  if gone < round.doors.size and not is_behind {
    from = if gone == 0 { was.from } else { was.doors[gone - 1].household }
    (passed, next) = (was.doors[gone], was.doors[gone + 1])
    @joined_leads(
      round.doors[gone].route,
      passed.route,
      next.route,
      from,
      passed.household,
      next.household,
    )
  }
}

proof fn Tree.joined_leads(
  self,
  joined: Route,
  first: Route,
  second: Route,
  from: HouseholdId,
  via: HouseholdId,
  to: HouseholdId,
) {
  require joined.continues(first, second)
    and leads(first, from, via, @homes, @streets.stretches)
    and leads(second, via, to, @homes, @streets.stretches)
  require not @is_blocked(first) and not @is_blocked(second)
  claim leads(joined, from, to, @homes, @streets.stretches) and not @is_blocked(joined)

  joined.leads_on(
    first,
    second,
    @homes[from].household.place,
    @homes[via].household.place,
    @homes[to].household.place,
    @streets.stretches,
  )
}

// What's true of a round depends only on what each household gave at sign-up.
proof fn rounds_stay_true(before: Homes, after: Homes, map: [Stretch]) {
  require every id: HouseholdId { after.get(id)?.household == before.get(id)?.household }
  claim every round: Round {
    if has_early_doors_first(round, before) { has_early_doors_first(round, after) }
  }

  claim every round: Round {
    every visitor: HouseholdId {
      if leads_to_doors(round, visitor, before, map) { leads_to_doors(round, visitor, after, map) }
    }
  }
}
