// Gives each report to a tree and to a plain record, and checks the one against the other.

import ../households { Answer, Condition, Household, Miss, Offer, Source }
import ../phonetree { HelpNeeded, Tree }
import ../roster { Assignment }
import ../streets { StreetId }
import ../tasks { Round }
import ./helpers { id, minute, neighbor }
import ./storm_record { Record, Resident, SentMiss, stop_of }

pub data Storm {
  tree: Tree,
  record: Record,
  // How many in five have no phone. Long rounds need many.
  phoneless_fifths: Int,
}

// ---- Reports ----

pub fn Storm.sign_up(edit self, household: Household) {
  @tree.sign_up(household)
  @record.sign_up(household)
}

pub fn Storm.answer(
  edit self,
  number: Int,
  condition: Condition,
  source: Source,
  is_for_building: Bool = false,
) {
  answer = Answer { condition, source, at: minute(@record.stamp) }
  if @record.answer_refusal(number, answer) is some(reason) {
    expect @send(number, answer, is_for_building) fails reason
  } else {
    taken_for = @record.take_answer(number, answer, is_for_building)
    expect @send(number, answer, is_for_building) == taken_for
  }
}

// Returns the households that the tree took the answer for.
fn Storm.send(edit self, number: Int, answer: Answer, is_for_building: Bool) -> List<Int> {
  if is_for_building {
    return @tree.report_building(id(number), answer).map(each => Int(each))
  }

  @tree.report_answer(id(number), answer)
  [number]
}

pub fn Storm.miss(edit self, reporter: Int?, number: Int, miss: Miss) {
  person = if reporter is some(volunteer) { neighbor(volunteer) } else { :coordinator }
  sent = SentMiss { reporter, number, miss, stamp: @record.stamp }
  if @record.miss_refusal(sent) is some(reason) {
    expect @tree.report_miss(id(number), miss, person, minute(sent.stamp)) fails reason
  } else {
    @tree.report_miss(id(number), miss, person, minute(sent.stamp))
    @record.count_miss(sent)
  }
}

pub fn Storm.offer(edit self, number: Int, offer: Offer) {
  @tree.report_offer(id(number), offer)
  @record.offer(number, offer)
}

pub fn Storm.close(edit self, street: Int) {
  @tree.close_street(StreetId(street))
  @record.close(street)
}

pub fn Storm.open(edit self, street: Int) {
  @tree.open_street(StreetId(street))
  @record.open(street)
}

// ---- Plans ----

// Has the tree make a plan, and checks each part of it as the record follows.
pub fn Storm.plan(edit self) {
  plan = @tree.plan(minute(@record.now))
  warnings = @record.warn_walkers()
  expect plan.warnings == warnings
  silent = @record.stand_down_silent()
  expect plan.gone_silent.map(each => Int(each)).sorted() == silent

  kept = @record.kept_households()
  @record.restart_timers()
  @record.end_tasks(silent)
  @record.cap_dates()
  for assignment in plan.assignments {
    @check_message(assignment)
    @record.receive(assignment)
  }

  @record.forget_lost_doors()
  @start_rounds(kept)
}

// A message adds only tries that are due, and a round is only sent again if it has lost a door.
fn Storm.check_message(self, assignment: Assignment) {
  expect @record.added_by(assignment)
    .all(number => @record.is_due(number, assignment.task is :calls(_)))
  volunteer = @record.residents[Int(assignment.volunteer)]
  expect volunteer.stops.is_empty() or volunteer.has_lost_door
}

// Checks the rounds that a plan has just made, in the order that it made them, and notes them.
// `kept` has the households that still had a volunteer when it began to hand out work.
fn Storm.start_rounds(edit self, kept: [Int]) {
  var taken = copy kept
  for first in @record.queue() {
    if @record.holder(first) is some(holder) and not @record.residents[holder].is_visiting {
      taken.push(first)
    }

    visitor = @record.residents.find_where(each => {
      each.is_visiting and each.stops.is_empty() and each.list.first() == first
    }) else continue

    :visit(round) = @tree.task_of(id(visitor)) else panic("a visitor has a round")
    expect @record.residents[visitor].list == @record.plain_round(visitor, first, taken)
    @check_routes(visitor, round)
    taken += @record.residents[visitor].list
    @record.start_round(visitor, round)
  }
}

fn Storm.check_routes(self, visitor: Int, round: Round) {
  expect round.from == id(visitor)
  expect round.doors[0].way_home == round.doors[0].route.reversed()
  var here = @record.place(visitor)
  for door in round.doors {
    there = @record.place(Int(door.household))
    expect @record.shortest_ways(here, there).has(door.route)
    expect @record.shortest_ways(there, @record.place(visitor)).has(door.way_home)
    here = there
  }

  expect round.meters
    == round.doors.sum(door => door.route.meters)
      + round.doors[round.doors.size - 1].way_home.meters
}

// ---- What holds after each plan ----

pub fn Storm.check(self) {
  rows = @tree.unreached()
  expect rows.map(row => Int(row.household)) == @record.queue()
  expect @tree.needing_help() == @record.residents.filter_map(each => {
    answer = try each.answer
    if answer.condition is :safe { return none }
    HelpNeeded { household: each.household.id, answer }
  })

  for number, resident in @record.residents {
    expect @tree.answer_of(id(number)) == resident.answer
    expect @tree.task_of(id(number)).households().map(each => Int(each)) == resident.list
    expect resident.way_home is none
      or not resident.sent_way.any(street => @record.closed.has(street))
    @check_volunteer(resident)
  }

  for row in rows {
    number = Int(row.household)
    holder = @record.holder(number)
    expect @record.residents.sum(each => each.list.count(other => other == number)) <= 1
    expect row.holder == if holder is some(volunteer) { neighbor(volunteer) } else { :coordinator }
    expect row.is_stranded == not @record.residents.any(
      each => @record.could_call(each, number) or @record.could_walk(each, number)
    )
    home = @record.residents[number]
    if @record.residents.any(each => each.is_on_duty() and each.offer.will_call) {
      expect row.needs_knock == not @record.residents.any(each => @record.could_call(each, number))
    } else {
      expect row.needs_knock == not @record.has_working_phone(home)
    }

    expect (row.failed_calls, row.failed_visits)
      == (home.failed_calls.size, home.failed_knocks.size)
    if holder is none { @check_wait(number) }
  }
}

fn Storm.check_volunteer(self, volunteer: Resident) {
  if volunteer.list.is_empty() { return }

  expect volunteer.way_home is none
  expect volunteer.list.all(number => @record.residents[number].answer is none)
  expect volunteer.list.map(number => not @record.is_early(number)).is_sorted()
  if @tree.task_of(volunteer.household.id) is :visit(round) {
    stops = volunteer.stops
    expect round.doors.map(stop_of) == stops and round.meters == volunteer.length
    expect volunteer.list.size <= @record.policy.doors_per_round
    expect volunteer.list.all(number => @record.could_walk(volunteer, number))
    left = stops.flat_map(stop => stop.streets) + stops[stops.size - 1].way_home
    expect left.size * 100 <= volunteer.length <= 2 * volunteer.offer.max_meters
    expect not stops.any(
      stop => (stop.streets + stop.way_home).any(street => @record.closed.has(street))
    )
  } else {
    expect volunteer.list.size <= @record.policy.calls_per_list
    expect volunteer.list.all(number => @record.could_call(volunteer, number))
  }
}

// A household that's due a try waits only if all who could make it have a good reason not to.
fn Storm.check_wait(self, number: Int) {
  home = @record.residents[number]
  callers = @record.residents.filter(each => @record.could_call(each, number))
  is_call = not callers.is_empty()
  if not @record.is_due(number, is_call) { return }

  able = if is_call {
    callers
  } else {
    @record.residents.filter(each => @record.could_walk(each, number))
  }

  for volunteer in able.filter(each => each.way_home is none) {
    expect not volunteer.list.is_empty()
    if home.household.is_early and not volunteer.is_visiting {
      early = volunteer.list.count(other => @record.residents[other].household.is_early)
      expect early >= if is_call { @record.policy.calls_per_list } else { 1 }
    }
  }
}
