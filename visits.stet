// Chooses a visitor for a household that needs a knock.

part of phonetree

// An early household can take a volunteer off ordinary calls, but nobody who has set out is turned
// back for it. `knocks` has the households that are due one, in the order of the queue.
fn Tree.find_visitor(
  edit self,
  id: HouseholdId,
  volunteers: [HouseholdId],
  knocks: [HouseholdId],
  now: Moment,
) {
  proved require every volunteer in volunteers { not @roster.is_walking_home(volunteer) }
  proved require @is_unreached(id) and @roster.holder_of(id) is :coordinator
  proved require @needs_visitor(id) and knocks.has(id)
  proved require every other in knocks { @is_unreached(other) and @has_knocks_left(other) }
  proved require @is_early(id) or every volunteer in volunteers {
    @task_of(volunteer) is not :nothing or @has_no_early_spare(volunteer, knocks, now)
  }

  claim identical(self, Tree { ..old self, roster: @roster })
  claim @makes_rounds_of(old self, knocks, now)
  claim @keeps_work_under_way(old self) and @gives_only(old self, id, is_knock: true)
  claim if @roster.holder_of(id) is :coordinator {
    identical(self, old self) and every volunteer in volunteers {
      if @could_walk_to(volunteer, id) { @is_excused(volunteer, id, self) }
    }
  }

  able = volunteers.filter(volunteer => @could_set_out(volunteer, id))
  prove every volunteer in volunteers {
    if @could_walk_to(volunteer, id) { able.has(volunteer) or @is_excused(volunteer, id, self) }
  }

  walker = @walkers_in_range(id, able).min_by(walker => @visitor_rank(walker, id)) else return
  round = @make_round(walker.id, id, knocks, now)

  prove able.has(walker.id)
  prove @is_early(id) or @has_no_early_spare(walker.id, knocks, now)
  prove has_early_doors_first(round, @homes)
  prove every other: HouseholdId {
    if @task_of(walker.id).has(other) { not @is_early(other) }
  }

  // Ending the calls first gives the visit a timer of its own.
  spec before = self
  spec given = round
  @roster.assign(walker.id, :nothing)
  prove every door in round.doors { @roster.holder_of(door.household) is :coordinator }
  @roster.assign(walker.id, :visit(round))
  prove @roster.holder_of(id) == :neighbor(walker.id)
  proof @round_is_fair(before, walker.id, given, id, knocks, now)
}

fn Tree.could_set_out(self, volunteer: HouseholdId, id: HouseholdId) -> Bool {
  @is_walker(volunteer)
    and @task_of(volunteer) is not :visit(_)
    and @place_in_list(volunteer, id) == 0
}

// The lowest rank is chosen. Anyone can see whether a household is safe, so a shared language is
// only preferred.
fn Tree.visitor_rank(self, walker: Nearby, id: HouseholdId) -> (Bool, Bool, Int) {
  is_understood = @home(walker.id).shares_language(@home(id))
  (not is_understood, not @roster.is_free(walker.id), walker.meters)
}
