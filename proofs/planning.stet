// Why handing out households one at a time, early ones first, leaves nobody passed over.

part of phonetree

// What giving out one household may do. It gives out no other, frees nobody, and turns no visitor
// back. It takes back only ordinary calls, and only for an early household.
spec fn Tree.gives_only(self, before: Tree, id: HouseholdId, is_knock: Bool) -> Bool {
  (every volunteer: HouseholdId {
    (had, task) = (before.task_of(volunteer), @task_of(volunteer))
    task == had
      or (had is not :visit(_)
        and task.has(id)
        and (task is :visit(_)) == is_knock
        and (every other: HouseholdId { other == id or had.has(other) or not task.has(other) })
        and not @is_full_of_early(had.households()))
  })
    and every other: HouseholdId {
      @roster.holder_of(other) == before.roster.holder_of(other)
        or other == id
        or (@is_early(id) and not @is_early(other))
    }
}

// Handing out work turns no visitor back, and clears a timer only for a new visit.
spec fn Tree.keeps_work_under_way(self, before: Tree) -> Bool {
  every volunteer: HouseholdId {
    task = @task_of(volunteer)
    is_new_visit = task is :visit(_) and task != before.task_of(volunteer)
    (before.task_of(volunteer) is not :visit(_) or task == before.task_of(volunteer))
      and (@is_on_duty(volunteer) or task == before.task_of(volunteer))
      and @roster.quiet_since.get(volunteer)
        == if is_new_visit { none } else { before.roster.quiet_since.get(volunteer) }
  }
}

// A household that has had its turn isn't passed over because a later one is given out.
proof fn Tree.keeps_turn(
  self,
  before: Tree,
  start: Tree,
  done: HouseholdId,
  id: HouseholdId,
  is_knock: Bool,
  now: Moment,
) {
  require identical(self, Tree { ..before, roster: @roster })
  require identical(@roster.walks_home, before.roster.walks_home)
  require @gives_only(before, id, is_knock) and before.roster.holder_of(id) is :coordinator
  require @is_early(done) or not @is_early(id)
  require not before.is_passed_over(done, now, start)
  claim not @is_passed_over(done, now, start)

  prove every volunteer: HouseholdId {
    if @waits_for(done, volunteer, now) { before.waits_for(done, volunteer, now) }
  }

  prove every volunteer: HouseholdId {
    if before.is_excused(volunteer, done, start) { @is_excused(volunteer, done, start) }
  }
}

// Whether a warning is true depends only on the streets, and on where each household lives.
proof fn Tree.shares_warning(self, other: Tree, warning: Warning, found_on: WalkHome?) {
  require other.is_true_warning(warning, found_on) and identical(@streets, other.streets)
  require every id: HouseholdId { @homes.get(id)?.household == other.homes.get(id)?.household }
  claim @is_true_warning(warning, found_on)
}
