// Finds the volunteers who have gone silent, and takes their tasks back.

part of phonetree

// Takes each volunteer whose time is up off duty, and returns them.
fn Tree.stand_down_silent(edit self, now: Moment) -> List<HouseholdId> {
  claim every volunteer: HouseholdId {
    result.has(volunteer) == (old self).is_silent(volunteer, now)
  }

  claim @stands_down(old self, result, now)

  silent = @roster.tasks.keys().filter(volunteer => @is_overdue(volunteer, now))
  prove every volunteer: HouseholdId { silent.has(volunteer) == @is_silent(volunteer, now) }
  for at, volunteer in silent {
    invariant @stands_down(old self, silent[..at], now)
    invariant every id, home in old @homes {
      @homes.get(id) is some(kept) and kept.has_same_misses(home) and kept.offer == home.offer
    }

    @stand_down(volunteer, now)
  }

  silent
}

fn Tree.is_overdue(self, volunteer: HouseholdId, now: Moment) -> Bool {
  since = @roster.quiet_since.get(volunteer) else return false
  walking = if @task_of(volunteer) is :visit(round) { 1s * round.meters } else { 0s }
  now - since >= @policy.patience + walking
}

fn Tree.stand_down(edit self, volunteer: HouseholdId, now: Moment) {
  claim every id: HouseholdId {
    @is_on_duty(id) == (id != volunteer and (old self).is_on_duty(id))
      and @found_silent(id) == if id == volunteer { now } else { (old self).found_silent(id) }
  }

  claim @roster.is_free(volunteer)
  claim every id: HouseholdId {
    id == volunteer
      or (@task_of(id) == (old self).task_of(id)
        and @roster.quiet_since.get(id) == (old @roster).quiet_since.get(id))
  }

  @roster.assign(volunteer, :nothing)
  edit home = @homes.get(volunteer) else panic("only a household can have a task")
  home.mark_silent(now)
}
