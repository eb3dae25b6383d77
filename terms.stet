// The terms that the claims use. They're written from NOTES.md, apart from the code that makes each
// decision, so that one slip can't change both.

part of phonetree

// Any answer takes a household off the list of unreached homes, so this has to cover all but
// "safe".
spec fn Tree.needs_help(self, id: HouseholdId) -> Bool {
  @answer_of(id) is some(answer) and answer.condition is not :safe
}

spec fn Tree.leads_to_door(self, volunteer: HouseholdId, visit: Visit) -> Bool {
  @homes.get(volunteer) is some(visitor)
    and @homes.get(visit.household) is some(home)
    and visit.route.leads(visitor.household.place, home.household.place, @streets.stretches)
}

// A visitor gets a second for each meter there and back.
spec fn Tree.is_silent(self, volunteer: HouseholdId, now: Moment) -> Bool {
  @roster.quiet_since.get(volunteer) is some(since) and match @task_of(volunteer) {
    :nothing => false
    :calls(_) => now - since >= @policy.patience
    :visit(visit) => now - since >= @policy.patience + 2s * visit.route.meters
  }
}

// A report on a household that its reporter was told to check moves their timer forward to its
// date. It never moves a timer back, or anyone else's at all.
spec fn Tree.credits_report(
  self,
  before: Tree,
  reporter: Person?,
  id: HouseholdId,
  at: Moment,
) -> Bool {
  every volunteer, _ in @roster.tasks {
    is_credited = reporter == :neighbor(volunteer) and before.roster.last_told(volunteer).has(id)
    @roster.quiet_since.get(volunteer)
      == if is_credited and before.roster.quiet_since.get(volunteer) is some(since) and since < at {
        at
      } else {
        before.roster.quiet_since.get(volunteer)
      }
  }
}
