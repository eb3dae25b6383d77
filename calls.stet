// Chooses a caller for a household, and its place in their list.

part of phonetree

// An early household that joins a full list pushes the last call back to the coordinator. That
// call is later in the queue, so the same plan looks for another caller for it.
fn Tree.find_caller(edit self, id: HouseholdId, volunteers: [HouseholdId]) {
  proved require every volunteer in volunteers { not @roster.is_walking_home(volunteer) }
  proved require @is_unreached(id) and @roster.holder_of(id) is :coordinator
  claim identical(self, Tree { ..old self, roster: @roster })
  claim @keeps_work_under_way(old self) and @gives_only(old self, id, is_knock: false)
  claim if @roster.holder_of(id) is :coordinator {
    identical(self, old self) and every volunteer in volunteers {
      if @may_call(volunteer, id) { @is_excused(volunteer, id, self) }
    }
  }

  able =
    volunteers.filter(volunteer => @may_call(volunteer, id) and @has_room_for_call(volunteer, id))
  caller = able.min_by(volunteer => @caller_rank(volunteer, id)) else return
  var list = @task_of(caller).households()
  list.insert(@place_in_list(caller, id), id)
  list.truncate(@policy.calls_per_list)

  // Only an ordinary call can fall off the end.
  spec before = @task_of(caller).households()
  prove every at in 0..before.size {
    if @is_early(before[at]) { at < list.size and list[at] == before[at] }
  }

  prove every other: HouseholdId {
    if @task_of(caller).has(other) and @is_early(other) { list.has(other) }
  }

  prove @has_early_first(list)
  @roster.assign(caller, :calls(list))
}

fn Tree.has_room_for_call(self, volunteer: HouseholdId, id: HouseholdId) -> Bool {
  claim if not result and @is_early(id) and @task_of(volunteer) is :calls(ids) {
    @is_full_of_early(ids)
  }

  @task_of(volunteer) is not :visit(_) and @place_in_list(volunteer, id) < @policy.calls_per_list
}

// Returns how many of a volunteer's households would come before this one.
fn Tree.place_in_list(self, volunteer: HouseholdId, id: HouseholdId) -> Size {
  spec task = @task_of(volunteer)
  claim if task is :nothing { result == 0 }
  claim if task is :calls(ids) {
    (result == 0) == (@is_early(id) and not any other in ids { @is_early(other) })
  }

  claim if task is :calls(ids) and @is_early(id) {
    result <= ids.size and every at in 0..result { @is_early(ids[at]) }
  }

  list = @task_of(volunteer).households()
  if not @is_early(id) { return list.size }
  list.find_where(other => not @is_early(other)) else list.size
}

// The lowest rank is chosen. That gets the call made soonest, and then saves those who can walk or
// speak several languages for the households that need them.
fn Tree.caller_rank(self, volunteer: HouseholdId, id: HouseholdId) -> (Int, Int, Bool, Int) {
  caller = @home(volunteer)
  list_size = @task_of(volunteer).households().size
  (
    @place_in_list(volunteer, id),
    list_size,
    caller.offer.will_visit,
    caller.household.languages.size,
  )
}

fn Tree.may_call(self, volunteer: HouseholdId, id: HouseholdId) -> Bool {
  @homes.get(volunteer) is some(caller)
    and caller.is_on_duty()
    and caller.offer.will_call
    and @homes.get(id) is some(home)
    and home.is_worth_phoning(@policy)
    and caller.shares_language(home)
}
