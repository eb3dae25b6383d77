// Gives the households that are waiting to the volunteers who can take them.

part of phonetree

pub data Plan {
  // One for each volunteer whose task has changed, other than by their own reports.
  assignments: List<Assignment>,
}

// Hands out work, and returns the messages to send. Call it after each report or batch of reports.
export fn Tree.plan(edit self) -> Plan {
  claim every assignment in result.assignments { assignment.task == @task_of(assignment.volunteer) }

  // A list isn't topped up, so that a caller gets one message for it and can see its end.
  free = @crew().filter(volunteer => @roster.is_free(volunteer))
  for id in @queue() {
    if @roster.holder_of(id) is :coordinator { @find_caller(id, free) }
  }

  Plan { assignments: @roster.take_news() }
}

fn Tree.crew(self) -> List<HouseholdId> {
  @homes.filter_map((id, home) => if home.is_on_duty() { id } else { none })
}

// Returns the unreached households, in the order that they're to be checked.
fn Tree.queue(self) -> List<HouseholdId> {
  claim every id: HouseholdId { result.has(id) == @is_unreached(id) }

  @homes.filter_map((id, home) => if home.is_unreached() { id } else { none })
}

fn Tree.find_caller(edit self, id: HouseholdId, volunteers: [HouseholdId]) {
  proved require @is_unreached(id) and @roster.holder_of(id) is :coordinator
  claim identical(@homes, old @homes)

  able = volunteers.filter(volunteer => @may_call(volunteer, id) and @has_room(volunteer))
  caller = able.min_by(volunteer => @caller_rank(volunteer)) else return
  @roster.assign(caller, :calls(@task_of(caller).households() + [id]))
}

fn Tree.has_room(self, volunteer: HouseholdId) -> Bool {
  @task_of(volunteer).households().size < @policy.calls_per_list
}

// The lowest rank is chosen. That spreads the calls, and saves those who speak several languages
// for the households that need them.
fn Tree.caller_rank(self, volunteer: HouseholdId) -> (Int, Int) {
  (@task_of(volunteer).households().size, @home(volunteer).household.languages.size)
}
