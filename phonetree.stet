// Decides who should call or visit whom after a storm. The daemon keeps the messages and the clock,
// and tells a Tree what it hears.

// A panic would end the daemon, so every index and sum has to be proved.
must only panic explicitly

part buildings, overview
part planning, silence, warnings, queue, hand_out, calls, visits, rounds, range
part terms, proofs/planning, proofs/rounds

import ./households {
  Answer, Home, Homes, Household, HouseholdId, Miss, MissReport, Misses, Offer, Person, Refusal,
}
import ./policy { BadPolicy, Policy }
import ./roster { Assignment, Event, Outcome, Outing, Roster, WalkHome }
import ./streets { PlaceId, Reach, Route, StreetId, StreetMap, Stretch }
import ./tasks { Door, Round, Task }

// One neighborhood's check-in after one storm.
pub type Tree {
  policy: Policy,
  streets: StreetMap,
  homes: Homes = Map(),
  roster: Roster = Roster.new(),
}
  // A neighborhood keeps the numbers that it chose.
  claim @policy.is_valid()
  claim every method { @policy == old @policy }
  // A volunteer is safe, and is only asked to check households that are unreached.
  claim every volunteer: HouseholdId {
    every id: HouseholdId {
      if @task_of(volunteer).has(id) { @is_on_duty(volunteer) and @is_unreached(id) }
    }
  }
  // Someone who has gone silent has nobody, and only an answer or an offer brings them back.
  claim every volunteer: HouseholdId {
    every id: HouseholdId {
      if @task_of(volunteer).has(id) { @found_silent(volunteer) is none }
    }
  }
  claim every pub method except [plan, report_answer, report_building, report_offer] {
    every id, home in old @homes { @homes.get(id)?.contact == home.contact }
  }
  // A caller is willing, and shares a language with each household.
  claim every volunteer: HouseholdId {
    if @task_of(volunteer) is :calls(ids) {
      every id in ids { @may_call(volunteer, id) }
    }
  }
  // Nobody is sent on a call or a knock once the policy says to give it up.
  claim every volunteer: HouseholdId {
    match @task_of(volunteer) {
      :nothing => true
      :calls(ids) => every id in ids { not @is_past_phoning(id) }
      :visit(round) => every door in round.doors { @has_knocks_left(door.household) }
    }
  }
  // A list is short, and begins with those who asked to be checked early.
  claim every volunteer: HouseholdId {
    if @task_of(volunteer) is :calls(ids) {
      0 < ids.size <= @policy.calls_per_list and @has_early_first(ids)
    }
  }
  // So is a round.
  claim every volunteer: HouseholdId {
    if @task_of(volunteer) is :visit(round) {
      0 < round.doors.size <= @policy.doors_per_round and has_early_doors_first(round, @homes)
    }
  }
  // A visitor has offered to walk half of their round's length.
  claim every volunteer: HouseholdId {
    if @task_of(volunteer) is :visit(round) { @covers_half(volunteer, round.meters) }
  }
  // A round leads from door to door, and home from each, with no leg left out.
  claim every volunteer: HouseholdId {
    if @task_of(volunteer) is :visit(round) {
      leads_to_doors(round, volunteer, @homes, @streets.stretches)
    }
  }
  // No door's route or way home has a closed street.
  claim every volunteer: HouseholdId {
    if @task_of(volunteer) is :visit(round) { avoids(round, @streets.closed) }
  }
  // The map, and what each household gave at sign-up, never change.
  claim every method { @streets.stretches == old @streets.stretches }
  claim every method {
    every id, home in old @homes { @homes.get(id)?.household == home.household }
  }
  // A street stays closed until it's reported open.
  claim every method except [open_street] {
    every street in old @streets.closed { @streets.closed.has(street) }
  }
  // And it stays open until it's reported closed.
  claim every method except [close_street] {
    every street in @streets.closed { (old @streets.closed).has(street) }
  }
  // An offer stands until it's replaced, or a plan finds no way home.
  claim every method except [report_offer, plan, warn_walkers, heed] {
    every id, home in old @homes { @homes.get(id)?.offer == home.offer }
  }
  // A failed try is neither forgotten nor made up.
  claim every method except [report_miss, plan, cap_dates] {
    every id, home in old @homes { @homes.get(id) is some(kept) and kept.has_same_misses(home) }
  }
  // Nothing but a reported answer changes what a household is known to have said.
  claim every method except [report_answer, report_building, take_answer] {
    every id: HouseholdId { @answer_of(id) == (old self).answer_of(id) }
  }
  // Nothing but a plan or a report on a household changes what a volunteer thinks they have to do,
  // so one whose task is called off is still owed a message. Nor does it touch a running timer.
  claim every pub method except [plan, report_answer, report_building, report_miss] {
    every volunteer: HouseholdId {
      @roster.last_told(volunteer) == (old @roster).last_told(volunteer)
    }
  }
  claim every pub method except [plan, report_answer, report_building, report_miss] {
    every volunteer, _ in @roster.tasks {
      @roster.quiet_since.get(volunteer) == (old @roster).quiet_since.get(volunteer)
    }
  }
  // Nor does anything but a plan change when a household was given out.
  claim every method except [plan] { identical(@roster.given_at, old @roster.given_at) }
  // Only a report on a household, or calling a round off, starts a walk home. Only a plan ends one.
  claim every method except [
    plan,
    warn_walkers,
    heed,
    report_answer,
    report_building,
    take_answer,
    report_miss,
    cross_off,
    report_offer,
    close_street,
  ] { identical(@roster.walks_home, old @roster.walks_home) }
  // Only a plan sends anyone a way home.
  claim every method except [plan, warn_walkers, heed] {
    identical(@roster.sent_ways, old @roster.sent_ways)
  }
  // Nobody who signed up is ever dropped, and they stay in the order that they signed up.
  claim every method {
    every id, _ in old @homes { @homes.has(id) }
  }
  claim every method except [sign_up] { @homes.keys() == old @homes.keys() }

// Every street starts out open.
export fn Tree.new(streets: [Stretch], policy: Policy) -> Tree fails BadPolicy {
  claim succeeds == policy.is_valid()
  claim if succeeds {
    result.policy == policy
      and result.streets.stretches == streets
      and result.streets.closed.is_empty()
  }

  if not policy.is_valid() { fail :not_positive }
  Tree { policy, streets: StreetMap.new(streets) }
}

// Adds a household, which starts out unreached. It may join at any time.
export fn Tree.sign_up(edit self, household: Household) fails Refusal {
  claim fails == (old @homes.has(household.id) or household.languages.is_empty())
  claim if succeeds { @is_unreached(household.id) } else { identical(self, old self) }
  claim if succeeds {
    home = @homes[household.id]
    home.household == household
      and home.offer == Offer { will_call: household.has_phone and not household.declines_to_call }
      and (home.calls, home.visits, home.has_dead_line) == (Misses {}, Misses {}, false)
      and home.counted.is_empty()
  }

  claim @keeps_homes_except(old self, household.id)
  claim if succeeds { @homes.keys() == old @homes.keys() + [household.id] }

  if @homes.has(household.id) { fail :already_signed_up }
  if household.languages.is_empty() { fail :no_language }
  @homes[household.id] = Home.new(household)
}

// Records that a household is safe or needs help. One that's safe becomes a caller, and one that
// needs help gives up its own task. Its visitor starts walking home, if they have no other door.
export fn Tree.report_answer(edit self, id: HouseholdId, answer: Answer) fails Refusal {
  claim if fails { identical(self, old self) }
  claim @keeps_homes_except(old self, id)

  // An answer about a neighbor and from one is always taken, unless it says "safe" and is hearsay
  // or is no later than a need for help.
  claim fails == (old self).refuses(id, answer)

  // It's kept with its date, unless it only repeats an earlier need for help.
  claim if succeeds { @answer_of(id) == (old self).answer_after(id, answer) }

  // A household that says it's safe goes on duty, unless it has gone silent since it said so. No
  // other answer shows that it's in touch.
  spec is_fresh_word = (old self).is_fresh_word(id, id, answer)
  claim if succeeds and is_fresh_word and answer.condition is :safe { @is_on_duty(id) }
  claim if succeeds and (old self).reports_itself_safe(id, answer) { @is_on_duty(id) }
  claim if succeeds and not is_fresh_word { @homes[id].contact == old @homes[id].contact }

  claim if succeeds {
    @crosses_off(old self, answer.source.reporter(), id)
      and @credits_report(old self, answer.source.reporter(), id, answer.at)
  }

  // Nobody loses any other household, unless they need help themselves.
  claim if succeeds {
    every volunteer: HouseholdId {
      is_own = answer.source.reporter() == :neighbor(volunteer)
      (volunteer == id and answer.condition is :needs_help)
        or loses_only(@task_of(volunteer), (old self).task_of(volunteer), id, is_own)
    }
  }

  // Whoever gave the answer, it starts a visitor for home if it's for their last door. A visitor's
  // own answer is noted, and their need for help calls their round off.
  claim if succeeds {
    every volunteer: HouseholdId {
      @roster.walk_follows(old @roster, volunteer, (old self).answer_event(volunteer, id, answer))
    }
  }

  // A household's own message is always taken, unless it would hide a need for help.
  claim if old @homes.has(id) and answer.source is :own_message and fails {
    answer.condition is :safe
      and @answer_of(id) is some(last)
      and last.condition is :needs_help
      and last.at >= answer.at
  }

  // Hearsay makes nobody safe, and a late message can't hide a need for help.
  claim if succeeds and answer.condition is :safe {
    answer.source is not :hearsay(_)
      and not ((old self).answer_of(id) is some(last)
        and last.condition is :needs_help
        and last.at >= answer.at)
  }

  @check_answer(id, answer)
  @take_answer(id, id, answer)
}

fn Tree.check_answer(self, id: HouseholdId, answer: Answer) fails Refusal {
  claim fails == @refuses(id, answer)

  if answer.source.reporter() is :neighbor(reporter) and not @homes.has(reporter) {
    fail :unknown_household(reporter)
  }

  home = @homes.get(id) else fail :unknown_household(id)
  if home.refusal(answer) is some(reason) { fail reason }
}

// Counts an answer for one household, which is the `named` one or shares its building.
fn Tree.take_answer(edit self, id: HouseholdId, named: HouseholdId, answer: Answer) {
  proved require not @refuses(id, answer)
  claim @counts_answer(old self, id, answer)
  claim @keeps_homes_except(old self, id)
  claim @answer_of(id) == (old self).answer_after(id, answer)

  spec is_heard = (old self).is_fresh_word(id, named, answer)
  claim if is_heard and answer.condition is :safe { @is_on_duty(id) }
  claim is_heard or @homes[id].contact == old @homes[id].contact

  var home = copy @home(id)
  home.record(answer, answer.source.is_word_of(id, named))

  // An answer makes nobody silent.
  prove home.contact is not :silent(_) or @found_silent(id) is not none
  @cross_off(id, answer.source.reporter(), answer.at, :answered)
  if answer.condition is :needs_help {
    spec crossed = self
    prove not (old self).task_of(id).has(id)
    prove (@task_of(id) is :visit(_)) == ((old self).task_of(id) is :visit(_)) by {
      stays_a_round(
        @task_of(id),
        (old self).task_of(id),
        id,
        answer.source.reporter() == :neighbor(id),
      )
    }

    @roster.call_off(id)
    prove every volunteer: HouseholdId {
      @roster.walk_follows(old @roster, volunteer, (old self).answer_event(volunteer, id, answer))
    } by {
      follows_on(
        old @roster,
        crossed.roster,
        @roster,
        volunteer,
        (old @roster).report_event(volunteer, id, answer.source.reporter(), :answered, old @homes),
        is_stopped: volunteer == id,
      )
    }
  }

  // Proving this here keeps the search short.
  prove @credits_report(old self, answer.source.reporter(), id, answer.at)
  @homes[id] = home
  proof rounds_stay_true(old @homes, @homes, @streets.stretches)
}

// Records a try that failed, and gives the household back to the coordinator until its next one.
// Only its holder can report that, so a message that's late doesn't take it from its next
// volunteer. A caller's miss counts as a call and a visitor's as a knock, whatever its kind. `at`
// is when the try was made, and has to be the same if the message comes again.
export fn Tree.report_miss(edit self, id: HouseholdId, miss: Miss, reporter: Person, at: Moment)
    fails Refusal {
  spec is_visitor = reporter is :neighbor(visitor) and (old self).task_of(visitor) is :visit(_)
  spec is_knock = is_visitor or (reporter is :coordinator and miss is :nobody_home)

  // The holder's miss is always taken, unless it has been counted before, or it's a visitor's and
  // is about the phone.
  spec may_be_repeat =
    (old @homes).get(id) is some(home) and home.calls.last is some(last) and at <= last
  claim succeeds
    == (old (@is_unreached(id) and @roster.holder_of(id) == reporter)
      and not (is_visitor and (miss is :dead_line or (miss is :no_answer and may_be_repeat)))
      and not (old @homes[id]).counted.has(MissReport { miss, reporter, at }))
  claim if succeeds {
    @homes[id].counted == old @homes[id].counted + [MissReport { miss, reporter, at }]
  }

  claim if succeeds { @roster.holder_of(id) is :coordinator } else { identical(self, old self) }
  claim if succeeds {
    @crosses_off(old self, reporter, id) and @credits_report(old self, reporter, id, at)
  }

  claim @keeps_homes_except(old self, id)
  claim if succeeds {
    @homes[id].has_dead_line == (old @homes[id].has_dead_line or miss is :dead_line)
  }

  claim if succeeds {
    every volunteer: HouseholdId {
      loses_only(@task_of(volunteer), (old self).task_of(volunteer), id, true)
    }
  }

  // Only a visitor's own miss starts them for home.
  claim if succeeds {
    every volunteer: HouseholdId {
      event = (old @roster).report_event(volunteer, id, reporter, :missed, old @homes)
      @roster.walk_follows(old @roster, volunteer, event)
    }
  }

  // It uses up one try of the sort that was asked for, so that the tries come to an end.
  claim if succeeds {
    (before, after) = (old @homes[id], @homes[id])
    given = if reporter is :coordinator { none } else { (old @roster).given_at.get(id) }
    if is_knock {
      after.visits.is_one_more(before.visits, at, given) and after.calls == before.calls
    } else {
      after.calls.is_one_more(before.calls, at, given) and after.visits == before.visits
    }
  }

  if not @homes.has(id) { fail :unknown_household(id) }
  if not @is_unreached(id) or @roster.holder_of(id) != reporter { fail :not_theirs }
  counts_as = match reporter {
    :coordinator => miss
    :neighbor(volunteer) => fit_to_task(miss, at, @task_of(volunteer), @home(id))
  }

  report = MissReport { miss, reporter, at }
  if @home(id).counted.has(report) { fail :already_counted }

  given_at = if reporter is :coordinator { none } else { @roster.given_at.get(id) }
  @cross_off(id, reporter, at, :missed)
  @homes[id].record_miss(report, counts_as, given_at)
  proof rounds_stay_true(old @homes, @homes, @streets.stretches)
}

// People say "no answer" of a door, and "nobody home" of a phone. Taken at their word, they'd never
// use up the tries of the sort that they were asked to make, and would be sent back forever.
fn fit_to_task(miss: Miss, at: Moment, task: Task, home: Home) -> Miss fails Refusal {
  if task is not :visit(_) {
    return if miss is :nobody_home { :no_answer } else { miss }
  }

  if home.is_about_phone(miss, at) { fail :not_a_knock }
  :nobody_home
}

// Replaces what a household will do for others. An empty offer withdraws it. An offer isn't an
// answer, so it only takes effect once the household is safe. It also brings back a volunteer who
// went silent.
export fn Tree.report_offer(edit self, id: HouseholdId, offer: Offer) fails Refusal {
  claim fails == not old @homes.has(id)
  claim if fails { identical(self, old self) }
  claim @keeps_homes_except(old self, id)
  claim if succeeds {
    @homes[id].offer == offer and @is_on_duty(id) == (@answer_of(id)?.condition == :safe)
  }

  // A task that the new offer still covers goes on, and so does everyone else's.
  claim every volunteer: HouseholdId {
    task = (old self).task_of(volunteer)
    is_kept = volunteer != id or match task {
      :nothing => true
      :calls(ids) => every other in ids { @may_call(id, other) }
      :visit(round) => @covers_half(id, round.meters)
    }

    @task_of(volunteer) == if is_kept { task } else { :nothing }
      and @roster.walk_follows(old @roster, volunteer, Event { is_stopped: not is_kept })
  }

  edit home = @homes.get(id) else fail :unknown_household(id)
  home.record_offer(offer)
  is_covered = match @roster.task_of(id) {
    :nothing => true
    :calls(_) => offer.will_call
    :visit(round) => offer.will_visit and round.meters <= 2 * Int(offer.max_meters)
  }

  if not is_covered { @roster.call_off(id) }
}

// Marks a street as closed, and calls off each round that uses it. Plan straight afterward, to get
// the messages for those visitors, and the warnings for those who are walking home.
export fn Tree.close_street(edit self, street: StreetId) fails Refusal {
  claim succeeds == (old @streets).has_street(street)
  claim if succeeds { @streets.closed.has(street) } else { identical(self, old self) }
  claim every other in @streets.closed { other == street or (old @streets.closed).has(other) }

  // No other task is disturbed.
  claim every volunteer: HouseholdId {
    task = (old self).task_of(volunteer)
    task.takes_street(street) or @task_of(volunteer) == task
  }

  claim if succeeds {
    every volunteer: HouseholdId {
      is_stopped = (old self).task_of(volunteer).takes_street(street)
      @roster.walk_follows(old @roster, volunteer, Event { is_stopped })
    }
  }

  if not @streets.has_street(street) { fail :unknown_street }
  blocked = @roster.tasks.keys().filter(volunteer => @task_of(volunteer).takes_street(street))
  prove every volunteer: HouseholdId {
    blocked.has(volunteer) == @task_of(volunteer).takes_street(street)
  }

  for at, volunteer in blocked {
    invariant every other: HouseholdId {
      if @task_of(other).takes_street(street) { blocked[at..].has(other) }
    }

    invariant every other: HouseholdId {
      @task_of(other) == if blocked[..at].has(other) { :nothing } else { (old self).task_of(other) }
    }

    invariant every other: HouseholdId {
      @roster.walk_follows(old @roster, other, Event { is_stopped: blocked[..at].has(other) })
    }

    invariant every other, _ in @roster.tasks {
      @roster.quiet_since.get(other) == (old @roster).quiet_since.get(other)
    }

    invariant every other: HouseholdId {
      @roster.last_told(other) == (old @roster).last_told(other)
    }

    spec before = @roster
    @roster.call_off(volunteer)
    prove every other: HouseholdId {
      is_stopped = blocked[..at].has(other) or other == volunteer
      @roster.walk_follows(old @roster, other, Event { is_stopped })
    } by {
      follows_on(
        old @roster,
        before,
        @roster,
        other,
        Event { is_stopped: blocked[..at].has(other) },
        is_stopped: other == volunteer,
      )
    }
  }

  @streets.set_closed(street, true)
}

export fn Tree.open_street(edit self, street: StreetId) fails Refusal {
  claim succeeds == (old @streets).has_street(street)
  claim every other in old @streets.closed { other == street or @streets.closed.has(other) }
  claim if succeeds { not @streets.closed.has(street) } else { identical(self, old self) }

  if not @streets.has_street(street) { fail :unknown_street }
  @streets.set_closed(street, false)
}

// Takes a household that has been reported on off its volunteer's task, and credits the reporter.
fn Tree.cross_off(edit self, id: HouseholdId, reporter: Person?, at: Moment, outcome: Outcome) {
  claim @roster.holder_of(id) is :coordinator
  claim identical(self, Tree { ..old self, roster: @roster })
  claim @crosses_off(old self, reporter, id) and @credits_report(old self, reporter, id, at)
  claim every volunteer: HouseholdId {
    every other: HouseholdId {
      @task_of(volunteer).has(other) == (other != id and (old self).task_of(volunteer).has(other))
    }
  }

  claim every volunteer: HouseholdId {
    loses_only(
      @task_of(volunteer),
      (old self).task_of(volunteer),
      id,
      reporter == :neighbor(volunteer),
    )
  }

  claim every volunteer: HouseholdId {
    event = (old @roster).report_event(volunteer, id, reporter, outcome, old @homes)
    @roster.walk_follows(old @roster, volunteer, event)
  }

  proof if @roster.holder_of(id) is :neighbor(holder) {
    task = @task_of(holder)
    is_own = reporter == :neighbor(holder)
    @filter_keeps_early_first(task.households(), id)
    @rest_is_sound(holder, task, task.without(id, is_own), id, is_own)
  }

  @roster.cross_off(id, reporter, outcome, @homes)
  if reporter is :neighbor(volunteer) { @roster.note_report(volunteer, id, at) }
}

proof fn Tree.filter_keeps_early_first(self, ids: [HouseholdId], id: HouseholdId) {
  require @has_early_first(ids)
  claim @has_early_first(ids.filter(other => other != id))

  if ids.size > 0 { @filter_keeps_early_first(ids[..ids.size - 1], id) }
}

fn Tree.home(self, id: HouseholdId) -> read Home {
  @homes.get(id) else panic("a household's id is checked when it comes in")
}

fn Tree.is_unreached(self, id: HouseholdId) -> Bool {
  @homes.get(id) is some(home) and home.is_unreached()
}

fn Tree.is_on_duty(self, id: HouseholdId) -> Bool {
  @homes.get(id) is some(home) and home.is_on_duty()
}

fn Tree.is_early(self, id: HouseholdId) -> Bool {
  @homes.get(id) is some(home) and home.household.is_early
}

spec fn Tree.has_early_first(self, ids: [HouseholdId]) -> Bool {
  every later in 0..ids.size {
    every sooner in 0..later { @is_early(ids[sooner]) or not @is_early(ids[later]) }
  }
}
