// What the daemon reports: answers, failed tries, offers and closed streets.

part of phonetree

// Records that a household is safe or needs help. One that says itself that it's safe goes on duty,
// but one that a neighbor only saw still has to answer or offer. One that needs help gives up its
// own task. Its visitor starts walking home, if they have no other door.
export fn Tree.report_answer(edit self, id: HouseholdId, answer: Answer) fails Refusal {
  // An answer about a neighbor and from one is always taken, unless it says "safe" and is hearsay
  // or is no later than a need for help.
  claim fails == (old self).refuses(id, answer)
  claim if succeeds { @counts_answer(old self, id, answer) } else { identical(self, old self) }

  // A household that says it's safe goes on duty, unless it has gone silent since it said so. No
  // other answer shows that it's in touch.
  spec is_fresh_word = (old self).is_fresh_word(id, answer, is_named: true)
  claim if succeeds and is_fresh_word and answer.condition is :safe { @is_on_duty(id) }
  claim if succeeds and not is_fresh_word { @homes[id].contact == old @homes[id].contact }

  @check_answer(id, answer)
  @take_answer(id, answer, is_named: true)
}

// Records a try that failed, and gives the household back to the coordinator until its next one.
// Only its holder can report that, so a message that's late doesn't take it from its next
// volunteer. A caller's miss counts as a call and a visitor's as a knock, whatever its kind. `at`
// is when the try was made, and has to be the same if the message comes again.
export fn Tree.report_miss(edit self, id: HouseholdId, miss: Miss, reporter: Person, at: Moment)
    fails Refusal {
  spec is_visitor = reporter is :neighbor(visitor) and (old self).task_of(visitor) is :visit(_)
  spec is_knock = is_visitor or (reporter is :coordinator and miss is :nobody_home)

  // The holder's miss is always taken, unless it has been counted before, or it's a visitor's and
  // is about the phone.
  spec may_be_repeat =
    (old @homes).get(id) is some(home) and home.calls.last is some(last) and at <= last
  claim succeeds
    == (old (@is_unreached(id) and @roster.holder_of(id) == reporter)
      and not (is_visitor and (miss is :dead_line or (miss is :no_answer and may_be_repeat)))
      and not (old @homes[id]).counted.has(MissReport { miss, reporter, at }))
  claim if succeeds {
    @homes[id].counted == old @homes[id].counted + [MissReport { miss, reporter, at }]
  }

  claim if succeeds { @roster.holder_of(id) is :coordinator } else { identical(self, old self) }
  claim if succeeds {
    @crosses_off(old self, reporter, id) and @credits_report(old self, reporter, id, at)
  }

  claim @keeps_homes_except(old self, id)
  claim if succeeds {
    @homes[id].has_dead_line == (old @homes[id].has_dead_line or miss is :dead_line)
  }

  claim if succeeds {
    every volunteer: HouseholdId {
      loses_only(@task_of(volunteer), (old self).task_of(volunteer), id, true)
    }
  }

  // Only a visitor's own miss starts them for home.
  claim if succeeds {
    every volunteer: HouseholdId {
      event = (old @roster).report_event(volunteer, id, reporter, :missed, old @homes)
      @roster.walk_follows(old @roster, volunteer, event)
    }
  }

  // It uses up one try of the sort that was asked for, so that the tries come to an end.
  claim if succeeds {
    (before, after) = (old @homes[id], @homes[id])
    given = if reporter is :coordinator { none } else { (old @roster).given_at.get(id) }
    if is_knock {
      after.visits.is_one_more(before.visits, at, given) and after.calls == before.calls
    } else {
      after.calls.is_one_more(before.calls, at, given) and after.visits == before.visits
    }
  }

  if not @homes.has(id) { fail :unknown_household(id) }
  if not @is_unreached(id) or @roster.holder_of(id) != reporter { fail :not_theirs }
  counts_as = match reporter {
    :coordinator => miss
    :neighbor(volunteer) => fit_to_task(miss, at, @task_of(volunteer), @home(id))
  }

  report = MissReport { miss, reporter, at }
  if @home(id).counted.has(report) { fail :already_counted }

  given_at = if reporter is :coordinator { none } else { @roster.given_at.get(id) }
  @cross_off(id, reporter, at, :missed)
  @homes[id].record_miss(report, counts_as, given_at)
  proof rounds_stay_true(old @homes, @homes, @streets.stretches)
}

// Replaces what a household will do for others. An empty offer withdraws it. An offer isn't an
// answer, so it only takes effect once the household is safe. It also brings back a volunteer who
// went silent.
export fn Tree.report_offer(edit self, id: HouseholdId, offer: Offer) fails Refusal {
  claim fails == not old @homes.has(id)
  claim if fails { identical(self, old self) }
  claim @keeps_homes_except(old self, id)
  claim if succeeds {
    @homes[id].offer == offer and @is_on_duty(id) == (@answer_of(id)?.condition == :safe)
  }

  // A task that the new offer still covers goes on, and so does everyone else's.
  claim every volunteer: HouseholdId {
    task = (old self).task_of(volunteer)
    is_kept = volunteer != id or match task {
      :nothing => true
      :calls(ids) => every other in ids { @may_call(id, other) }
      :visit(round) => @covers_half(id, round.meters)
    }

    @task_of(volunteer) == if is_kept { task } else { :nothing }
      and @roster.walk_follows(old @roster, volunteer, Event { is_stopped: not is_kept })
  }

  edit home = @homes.get(id) else fail :unknown_household(id)
  home.record_offer(offer)
  is_covered = match @roster.task_of(id) {
    :nothing => true
    :calls(_) => offer.will_call
    :visit(round) => offer.will_visit and round.meters <= 2 * Int(offer.max_meters)
  }

  if not is_covered { @roster.call_off(id) }
}

// Marks a street as closed, and calls off each round that uses it. Plan straight afterward, to get
// the messages for those visitors, and the warnings for those who are walking home.
export fn Tree.close_street(edit self, street: StreetId) fails Refusal {
  claim succeeds == (old @streets).has_street(street)
  claim if succeeds { @streets.closed.has(street) } else { identical(self, old self) }
  claim every other in @streets.closed { other == street or (old @streets.closed).has(other) }

  // No other task is disturbed.
  claim every volunteer: HouseholdId {
    task = (old self).task_of(volunteer)
    task.takes_street(street) or @task_of(volunteer) == task
  }

  claim if succeeds {
    every volunteer: HouseholdId {
      is_stopped = (old self).task_of(volunteer).takes_street(street)
      @roster.walk_follows(old @roster, volunteer, Event { is_stopped })
    }
  }

  if not @streets.has_street(street) { fail :unknown_street }
  blocked = @roster.tasks.keys().filter(volunteer => @task_of(volunteer).takes_street(street))
  prove every volunteer: HouseholdId {
    blocked.has(volunteer) == @task_of(volunteer).takes_street(street)
  }

  for at, volunteer in blocked {
    invariant every other: HouseholdId {
      if @task_of(other).takes_street(street) { blocked[at..].has(other) }
    }

    invariant every other: HouseholdId {
      @task_of(other) == if blocked[..at].has(other) { :nothing } else { (old self).task_of(other) }
    }

    invariant every other: HouseholdId {
      @roster.walk_follows(old @roster, other, Event { is_stopped: blocked[..at].has(other) })
    }

    invariant every other, _ in @roster.tasks {
      @roster.quiet_since.get(other) == (old @roster).quiet_since.get(other)
    }

    invariant every other: HouseholdId {
      @roster.last_told(other) == (old @roster).last_told(other)
    }

    spec before = @roster
    @roster.call_off(volunteer)
    prove every other: HouseholdId {
      is_stopped = blocked[..at].has(other) or other == volunteer
      @roster.walk_follows(old @roster, other, Event { is_stopped })
    } by {
      follows_on(
        old @roster,
        before,
        @roster,
        other,
        Event { is_stopped: blocked[..at].has(other) },
        is_stopped: other == volunteer,
      )
    }
  }

  @streets.set_closed(street, true)
}

export fn Tree.open_street(edit self, street: StreetId) fails Refusal {
  claim succeeds == (old @streets).has_street(street)
  claim every other in old @streets.closed { other == street or @streets.closed.has(other) }
  claim if succeeds { not @streets.closed.has(street) } else { identical(self, old self) }

  if not @streets.has_street(street) { fail :unknown_street }
  @streets.set_closed(street, false)
}

fn Tree.check_answer(self, id: HouseholdId, answer: Answer) fails Refusal {
  claim fails == @refuses(id, answer)

  if answer.source.reporter() is :neighbor(reporter) and not @homes.has(reporter) {
    fail :unknown_household(reporter)
  }

  home = @homes.get(id) else fail :unknown_household(id)
  if home.refusal(answer) is some(reason) { fail reason }
}

// Counts an answer for one household, which the report either named or covered with its building.
fn Tree.take_answer(edit self, id: HouseholdId, answer: Answer, is_named: Bool) {
  proved require not @refuses(id, answer)
  claim @counts_answer(old self, id, answer)
  claim @keeps_homes_except(old self, id)
  claim @answer_of(id) == (old self).answer_after(id, answer)

  spec is_heard = (old self).is_fresh_word(id, answer, is_named)
  claim if is_heard and answer.condition is :safe { @is_on_duty(id) }
  claim is_heard or @homes[id].contact == old @homes[id].contact

  var home = copy @home(id)
  home.record(answer, answer.source.is_word_of(id, is_named))

  // An answer makes nobody silent.
  prove home.contact is not :silent(_) or @found_silent(id) is not none
  @cross_off(id, answer.source.reporter(), answer.at, :answered)
  if answer.condition is :needs_help {
    spec crossed = @roster
    @roster.call_off(id)
    proof { (old self).stop_follows_answer(crossed, @roster, id, answer) }
  }

  // Proving this here keeps the search short.
  prove @credits_report(old self, answer.source.reporter(), id, answer.at)
  @homes[id] = home
  proof rounds_stay_true(old @homes, @homes, @streets.stretches)
}

// People say "no answer" of a door, and "nobody home" of a phone. Taken at their word, they'd never
// use up the tries of the sort that they were asked to make, and would be sent back forever.
fn fit_to_task(miss: Miss, at: Moment, task: Task, home: Home) -> Miss fails Refusal {
  if task is not :visit(_) {
    return if miss is :nobody_home { :no_answer } else { miss }
  }

  if home.is_about_phone(miss, at) { fail :not_a_knock }
  :nobody_home
}

// Takes a household that has been reported on off its volunteer's task, and credits the reporter.
fn Tree.cross_off(edit self, id: HouseholdId, reporter: Person?, at: Moment, outcome: Outcome) {
  claim @roster.holder_of(id) is :coordinator
  claim identical(self, Tree { ..old self, roster: @roster })
  claim @crosses_off(old self, reporter, id) and @credits_report(old self, reporter, id, at)
  claim every volunteer: HouseholdId {
    every other: HouseholdId {
      @task_of(volunteer).has(other) == (other != id and (old self).task_of(volunteer).has(other))
    }
  }

  claim every volunteer: HouseholdId {
    loses_only(
      @task_of(volunteer),
      (old self).task_of(volunteer),
      id,
      reporter == :neighbor(volunteer),
    )
  }

  claim every volunteer: HouseholdId {
    event = (old @roster).report_event(volunteer, id, reporter, outcome, old @homes)
    @roster.walk_follows(old @roster, volunteer, event)
  }

  @roster.cross_off(id, reporter, outcome, @homes)
  proof if (old @roster).holder_of(id) is :neighbor(holder) {
    (old self).rest_is_sound(holder, @roster.task_of(holder), id, reporter == :neighbor(holder))
  }

  if reporter is :neighbor(volunteer) { @roster.note_report(volunteer, id, at) }
}
