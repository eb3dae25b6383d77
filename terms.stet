// The terms that the claims use. They're written from NOTES.md, apart from the code that makes each
// decision, so that one slip can't change both.

part of phonetree

// Any answer takes a household off the list of unreached homes, so this has to cover all but
// "safe".
spec fn Tree.needs_help(self, id: HouseholdId) -> Bool {
  @answer_of(id) is some(answer) and answer.condition is not :safe
}

spec fn Tree.leads_to_door(self, volunteer: HouseholdId, visit: Visit) -> Bool {
  @homes.get(volunteer) is some(visitor)
    and @homes.get(visit.household) is some(home)
    and visit.route.leads(visitor.household.place, home.household.place, @streets.stretches)
}

// A visitor gets a second for each meter there and back.
spec fn Tree.is_silent(self, volunteer: HouseholdId, now: Moment) -> Bool {
  @roster.quiet_since.get(volunteer) is some(since) and match @task_of(volunteer) {
    :nothing => false
    :calls(_) => now - since >= @policy.patience
    :visit(visit) => now - since >= @policy.patience + 2s * visit.route.meters
  }
}

// A report on a household that its reporter was told to check moves their timer forward to its
// date. It never moves a timer back, or anyone else's at all.
spec fn Tree.credits_report(
  self,
  before: Tree,
  reporter: Person?,
  id: HouseholdId,
  at: Moment,
) -> Bool {
  every volunteer, _ in @roster.tasks {
    is_credited = reporter == :neighbor(volunteer) and before.roster.last_told(volunteer).has(id)
    @roster.quiet_since.get(volunteer)
      == if is_credited and before.roster.quiet_since.get(volunteer) is some(since) and since < at {
        at
      } else {
        before.roster.quiet_since.get(volunteer)
      }
  }
}

spec fn Tree.is_past_phoning(self, id: HouseholdId) -> Bool {
  @homes.get(id) is some(home)
    and (not home.household.has_phone
      or home.has_dead_line
      or home.calls.count >= @policy.calls_before_knock)
}

// The phone won't reach this household, or nobody who would call can talk to it.
spec fn Tree.needs_visitor(self, id: HouseholdId) -> Bool {
  every volunteer: HouseholdId { not @may_call(volunteer, id) }
}

spec fn Tree.has_knocks_left(self, id: HouseholdId) -> Bool {
  @homes.get(id) is some(home) and home.visits.count < @policy.knocks_before_coordinator
}

// Some open way between the two homes is within what the volunteer offered.
spec fn Tree.could_walk_to(self, volunteer: HouseholdId, id: HouseholdId) -> Bool {
  @homes.get(volunteer) is some(visitor)
    and visitor.is_on_duty()
    and visitor.offer.will_visit
    and @homes.get(id) is some(home)
    and @streets.has_way(home.household.place, visitor.household.place, visitor.offer.max_meters)
}

// This volunteer is one who could knock for a household that needs it, now or once they're free.
spec fn Tree.could_knock(self, volunteer: HouseholdId, id: HouseholdId) -> Bool {
  @needs_visitor(id) and @has_knocks_left(id) and @could_walk_to(volunteer, id)
}

spec fn Tree.is_stranded(self, id: HouseholdId) -> Bool {
  @needs_visitor(id) and every volunteer: HouseholdId { not @could_knock(volunteer, id) }
}
