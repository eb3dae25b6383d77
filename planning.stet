// A plan: what it promises, and the steps that it takes.

part of phonetree

pub data Plan {
  // One for each volunteer whose task has changed, other than by their own reports.
  assignments: List<Assignment>,
  // The volunteers whose tasks were just handed on. The coordinator may want to check on them.
  gone_silent: List<HouseholdId>,
  // One for each volunteer whose way home has a closed street, in the order of their numbers.
  warnings: List<Warning>,
}

// Hands on the tasks of silent volunteers, sees visitors home, hands out work, and returns the
// messages to send. Call it after each report or batch of reports, and about once a minute besides.
// `now` has to come from a clock that doesn't jump, since a jump looks like a silence.
export fn Tree.plan(edit self, now: Moment) -> Plan {
  claim every assignment in result.assignments { assignment.task == @task_of(assignment.volunteer) }

  // Everyone whose task isn't what they were last told gets a message.
  claim every volunteer: HouseholdId {
    (old @roster).last_told(volunteer) == @task_of(volunteer)
      or any assignment in result.assignments { assignment.volunteer == volunteer }
  }

  claim every volunteer: HouseholdId { @roster.last_told(volunteer) == @task_of(volunteer) }

  // No message sends anyone along a closed street, or leaves them to find part of the way.
  claim every assignment in result.assignments {
    if assignment.task is :visit(round) {
      leads_to_doors(round, assignment.volunteer, @homes, @streets.stretches)
        and avoids(round, old @streets.closed)
    }
  }

  // Nobody waits for a call or a knock that's due while someone who could make it is free. An early
  // household doesn't wait behind ordinary calls either, or behind an ordinary visit that's new.
  claim every id: HouseholdId { not @is_passed_over(id, now, old self) }

  // A new round starts at its visitor's home and is as long as it says. It has no ordinary door if
  // an early household that they could call or knock for is left waiting. Other rounds are left as
  // they are.
  claim @makes_fair_rounds(old self, now)
  claim every volunteer: HouseholdId {
    had = (old self).task_of(volunteer)
    had is not :visit(_) or @task_of(volunteer) == had or result.gone_silent.has(volunteer)
  }

  // Nobody is tried again before the policy's wait is over, or visited if they could be phoned.
  claim @gives_only_due(old self, now)

  // No miss is forgotten or made up, and none stays dated ahead, so that each wait comes to an end.
  claim @caps_misses(old self, now)

  // A household that's new to its volunteer counts as given out now.
  claim every id: HouseholdId {
    is_new = @roster.holder_of(id) is :neighbor(volunteer)
      and not (old @roster).last_told(volunteer).has(id)
    @roster.given_at.get(id) == if is_new { now } else { (old @roster).given_at.get(id) }
  }

  // Those who are silent are named and left with nothing, and nobody else is taken off duty.
  claim every volunteer: HouseholdId {
    is_silent = (old self).is_silent(volunteer, now)
    result.gone_silent.has(volunteer) == is_silent
      and @is_on_duty(volunteer) == ((old self).is_on_duty(volunteer) and not is_silent)
      and (not is_silent or every id: HouseholdId { not @task_of(volunteer).has(id) })
  }

  // A silence keeps the time at which it was found, unless that's ahead.
  claim every volunteer: HouseholdId {
    found = if result.gone_silent.has(volunteer) { now } else { (old self).found_silent(volunteer) }
    is_capped(@found_silent(volunteer), found, now)
  }

  // Whoever has a task is being timed. Someone who was free or has a new visit is timed from now,
  // and nobody else gets more time, even if their list has changed.
  claim every volunteer, task in @roster.tasks {
    is_new_visit = task is :visit(_) and task != (old self).task_of(volunteer)
    since = if is_new_visit { now } else { (old @roster).quiet_since.get(volunteer) else now }
    @roster.quiet_since.get(volunteer) == min(since, now)
  }

  // A new round has had no report, and a plan forgets nothing about one that goes on.
  claim every volunteer: HouseholdId {
    kept = if (old self).task_of(volunteer) is :visit(_) {
      (old @roster).outings.get(volunteer)
    } else {
      none
    }

    @roster.outings.get(volunteer)
      == if @task_of(volunteer) is :visit(round) {
        kept else Outing { doors: round.doors }
      } else {
        none
      }
  }

  // A walk home lasts a second for each meter, from the first plan that sees it. One that has a
  // closed street brings a warning, and nothing else does.
  claim every volunteer: HouseholdId {
    (any warning in result.warnings { warning.volunteer == volunteer })
      or @leaves_alone(old self, volunteer, (old @roster).walk_left(volunteer, now))
  }

  claim every warning in result.warnings {
    (old self).is_true_warning(warning, (old @roster).walk_left(warning.volunteer, now))
  }

  claim every warning in result.warnings { @heeds(old self, warning, now) }
  claim are_in_order(result.warnings)

  // A volunteer's sent way is that of the round that they're sent, or else of their warning. With
  // neither, it's as it was.
  claim every volunteer: HouseholdId {
    if (any assignment in result.assignments { assignment.volunteer == volunteer })
        and @task_of(volunteer) is :visit(round) {
      @sent_way(volunteer) == round.doors.last()?.way_home
    } else {
      (any warning in result.warnings {
        warning.volunteer == volunteer and @sent_way(volunteer) == warning.route
      })
        or (@sent_way(volunteer) == (old self).sent_way(volunteer)
          and every warning in result.warnings { warning.volunteer != volunteer })
    }
  }

  // Nobody who is walking home is left with a closed street on their way, or on their sent way.
  claim every _, walk in @roster.walks_home {
    every leg in walk.route.legs { not @streets.closed.has(leg.street) }
  }

  claim every volunteer, _ in @roster.walks_home {
    if @sent_way(volunteer) is some(way) { not @is_blocked(way) }
  }

  // Nobody is given a task, or found silent, while they're walking home.
  claim every assignment in result.assignments {
    assignment.task is :nothing or not @roster.walks_home.has(assignment.volunteer)
  }

  claim every volunteer in result.gone_silent { not (old @roster).walks_home.has(volunteer) }

  gone_silent = @stand_down_silent(now)
  @cap_dates(now)
  @roster.time_walks(now)
  prove every id: HouseholdId { @offer_of(id) == (old self).offer_of(id) }
  spec timed = self
  warnings = @warn_walkers(now)
  prove every warning in warnings {
    (old self).is_true_warning(warning, (old @roster).walk_left(warning.volunteer, now))
  } by {
    (old self).shares_warning(timed, warning, timed.roster.walks_home.get(warning.volunteer))
  }

  @roster.end_outings()
  prove every volunteer: HouseholdId {
    @task_of(volunteer)
      == if gone_silent.has(volunteer) { :nothing } else { (old self).task_of(volunteer) }
  }

  spec ready = self
  @hand_out(now)
  spec handed = self
  @roster.start_outings()
  @roster.date_news(now)
  @roster.start_timers(now)
  assignments = @roster.take_news()
  prove identical(self, Tree { ..handed, roster: @roster })
  prove identical(@roster.tasks, handed.roster.tasks)
    and identical(@roster.walks_home, handed.roster.walks_home)
  prove every id: HouseholdId { @roster.holder_of(id) == handed.roster.holder_of(id) }
  prove every id: HouseholdId { not @is_passed_over(id, now, old self) } by {
    @shares_turn(handed, ready, old self, id, now)
  }

  Plan { assignments, gone_silent, warnings }
}

fn Tree.cap_dates(edit self, now: Moment) {
  claim @caps_misses(old self, now)
  claim every id: HouseholdId {
    @is_on_duty(id) == (old self).is_on_duty(id)
      and is_capped(@found_silent(id), (old self).found_silent(id), now)
  }

  for _, edit home in @homes { home.cap_dates(now) }
}
