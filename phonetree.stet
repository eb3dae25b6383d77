// Decides who should call or visit whom after a storm. The daemon keeps the messages and the clock,
// and tells a Tree what it hears.

// A panic would end the daemon, so every index and sum has to be proved.
must only panic explicitly

part reports, buildings, overview
part planning, silence, warnings, queue, hand_out, calls, visits, rounds, range
part terms, proofs/reports, proofs/planning, proofs/rounds

import ./households {
  Answer, Home, Homes, Household, HouseholdId, Miss, MissReport, Misses, Offer, Person, Refusal,
}
import ./policy { BadPolicy, Policy }
import ./roster { Assignment, Event, Outcome, Outing, Roster, WalkHome }
import ./streets { PlaceId, Reach, Route, StreetId, StreetMap, Stretch }
import ./tasks { Door, Round, Task }

// One neighborhood's check-in after one storm.
pub type Tree {
  policy: Policy,
  streets: StreetMap,
  homes: Homes = Map(),
  roster: Roster = Roster.new(),
}
  // ---- The rules that hold of every tree ----
  claim @policy.is_valid()
  // A volunteer is safe, and is only asked to check households that are unreached.
  claim every volunteer: HouseholdId {
    every id: HouseholdId {
      if @task_of(volunteer).has(id) { @is_on_duty(volunteer) and @is_unreached(id) }
    }
  }
  // Someone who has gone silent has nobody.
  claim every volunteer: HouseholdId {
    every id: HouseholdId {
      if @task_of(volunteer).has(id) { @found_silent(volunteer) is none }
    }
  }
  // A caller is willing, and shares a language with each household.
  claim every volunteer: HouseholdId {
    if @task_of(volunteer) is :calls(ids) {
      every id in ids { @may_call(volunteer, id) }
    }
  }
  // Nobody is sent on a call or a knock once the policy says to give it up.
  claim every volunteer: HouseholdId {
    match @task_of(volunteer) {
      :nothing => true
      :calls(ids) => every id in ids { not @is_past_phoning(id) }
      :visit(round) => every door in round.doors { @has_knocks_left(door.household) }
    }
  }
  // A list is short, and begins with those who asked to be checked early.
  claim every volunteer: HouseholdId {
    if @task_of(volunteer) is :calls(ids) {
      0 < ids.size <= @policy.calls_per_list and @has_early_first(ids)
    }
  }
  // So is a round.
  claim every volunteer: HouseholdId {
    if @task_of(volunteer) is :visit(round) {
      0 < round.doors.size <= @policy.doors_per_round and has_early_doors_first(round, @homes)
    }
  }
  // A visitor has offered to walk half of their round's length.
  claim every volunteer: HouseholdId {
    if @task_of(volunteer) is :visit(round) { @covers_half(volunteer, round.meters) }
  }
  // A round leads from door to door, and home from each, with no leg left out.
  claim every volunteer: HouseholdId {
    if @task_of(volunteer) is :visit(round) {
      leads_to_doors(round, volunteer, @homes, @streets.stretches)
    }
  }
  // No door's route or way home has a closed street.
  claim every volunteer: HouseholdId {
    if @task_of(volunteer) is :visit(round) { avoids(round, @streets.closed) }
  }

  // ---- The rules for how a tree changes ----

  // A neighborhood keeps the numbers that it chose.
  claim every method { @policy == old @policy }
  // The map, and what each household gave at sign-up, never change.
  claim every method { @streets.stretches == old @streets.stretches }
  claim every method {
    every id, home in old @homes { @homes.get(id)?.household == home.household }
  }
  // A street stays closed until it's reported open.
  claim every method except [open_street] {
    every street in old @streets.closed { @streets.closed.has(street) }
  }
  // And it stays open until it's reported closed.
  claim every method except [close_street] {
    every street in @streets.closed { (old @streets.closed).has(street) }
  }
  // Nobody who signed up is ever dropped, and they stay in the order that they signed up.
  claim every method {
    every id, _ in old @homes { @homes.has(id) }
  }
  claim every method except [sign_up] { @homes.keys() == old @homes.keys() }
  // Only a plan finds someone silent, and only an answer or an offer brings them back.
  claim every pub method except [plan, report_answer, report_building, report_offer] {
    every id, home in old @homes { @homes.get(id)?.contact == home.contact }
  }
  // Nothing but a plan or a report on a household changes what a volunteer thinks they have to do,
  // so one whose task is called off is still owed a message. Nor does it touch a running timer.
  claim every pub method except [plan, report_answer, report_building, report_miss] {
    every volunteer: HouseholdId {
      @roster.last_told(volunteer) == (old @roster).last_told(volunteer)
    }
  }
  claim every pub method except [plan, report_answer, report_building, report_miss] {
    every volunteer, _ in @roster.tasks {
      @roster.quiet_since.get(volunteer) == (old @roster).quiet_since.get(volunteer)
    }
  }

  // ---- What each method leaves alone ----
  // These name private helpers too, since their callers' proofs rely on them. A new helper that
  // changes one of these fields has to join its list.

  // An offer stands until it's replaced, or a plan finds no way home.
  claim every method except [report_offer, plan, warn_walkers, heed] {
    every id, home in old @homes { @homes.get(id)?.offer == home.offer }
  }
  // A failed try is neither forgotten nor made up.
  claim every method except [report_miss, plan, cap_dates] {
    every id, home in old @homes { @homes.get(id) is some(kept) and kept.has_same_misses(home) }
  }
  // Nothing but a reported answer changes what a household is known to have said.
  claim every method except [report_answer, report_building, take_answer] {
    every id: HouseholdId { @answer_of(id) == (old self).answer_of(id) }
  }
  // Only a plan changes when a household was given out.
  claim every method except [plan] { identical(@roster.given_at, old @roster.given_at) }
  // Only a report on a household, or calling a round off, starts a walk home. Only a plan ends one.
  claim every method except [
    plan,
    warn_walkers,
    heed,
    report_answer,
    report_building,
    take_answer,
    report_miss,
    cross_off,
    report_offer,
    close_street,
  ] { identical(@roster.walks_home, old @roster.walks_home) }
  // Only a plan sends anyone a way home.
  claim every method except [plan, warn_walkers, heed] {
    identical(@roster.sent_ways, old @roster.sent_ways)
  }

// Every street starts out open.
export fn Tree.new(streets: [Stretch], policy: Policy) -> Tree fails BadPolicy {
  claim succeeds == policy.is_valid()
  claim if succeeds {
    result.policy == policy
      and result.streets.stretches == streets
      and result.streets.closed.is_empty()
  }

  if not policy.is_valid() { fail :not_positive }
  Tree { policy, streets: StreetMap.new(streets) }
}

// Adds a household, which starts out unreached. It may join at any time.
export fn Tree.sign_up(edit self, household: Household) fails Refusal {
  claim fails == (old @homes.has(household.id) or household.languages.is_empty())
  claim if succeeds { @is_unreached(household.id) } else { identical(self, old self) }
  claim if succeeds {
    home = @homes[household.id]
    home.household == household
      and home.offer == Offer { will_call: household.has_phone and not household.declines_to_call }
      and (home.calls, home.visits, home.has_dead_line) == (Misses {}, Misses {}, false)
      and home.counted.is_empty()
  }

  claim @keeps_homes_except(old self, household.id)
  claim if succeeds { @homes.keys() == old @homes.keys() + [household.id] }

  if @homes.has(household.id) { fail :already_signed_up }
  if household.languages.is_empty() { fail :no_language }
  @homes[household.id] = Home.new(household)
}

fn Tree.home(self, id: HouseholdId) -> read Home {
  @homes.get(id) else panic("a household's id is checked when it comes in")
}

fn Tree.is_unreached(self, id: HouseholdId) -> Bool {
  @homes.get(id) is some(home) and home.is_unreached()
}

fn Tree.is_on_duty(self, id: HouseholdId) -> Bool {
  @homes.get(id) is some(home) and home.is_on_duty()
}

fn Tree.is_early(self, id: HouseholdId) -> Bool {
  @homes.get(id) is some(home) and home.household.is_early
}
