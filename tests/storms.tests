// Runs random storms. A plain record of what was reported is kept beside the tree, along with the
// messages that each volunteer was sent, and the rules are checked against those after every plan.

import random
import ../households { Answer, Condition, Household, Miss, Offer, Person, Source }
import ../phonetree { HelpNeeded, Tree }
import ../policy { Policy }
import ../roster { Assignment }
import ../streets { PlaceId, StreetId }
import ./helpers { id, minute, neighbor, ring }
import ../tasks { Round }
import ./storm_record { Record, Resident, SentMiss, stop_of }

data Storm {
  tree: Tree,
  record: Record,
  // How many in five have no phone. Long rounds need many.
  phoneless_fifths: Int,
}

fn Storm.sign_up(edit self, edit rng: random.Rng) {
  languages: [List<Text>; 4] = [["en"], ["en"], ["es"], ["en", "es"]]
  household = Household {
    id: id(@record.residents.size),
    place: PlaceId(rng.below(10) + 1),
    languages: languages[rng.below(4)],
    has_phone: rng.below(5) >= @phoneless_fifths,
    is_early: rng.below(3) == 0,
    declines_to_call: rng.below(4) == 0,
  }

  @tree.sign_up(household)
  @record.sign_up(household)
}

// Returns the households that the tree took the answer for.
fn Storm.send(edit self, number: Int, answer: Answer, is_for_building: Bool) -> List<Int> {
  if is_for_building {
    return @tree.report_building(id(number), answer).map(each => Int(each))
  }

  @tree.report_answer(id(number), answer)
  [number]
}

fn Storm.answer(
  edit self,
  number: Int,
  condition: Condition,
  source: Source,
  is_for_building: Bool = false,
) {
  answer = Answer { condition, source, at: minute(@record.stamp) }
  if @record.answer_refusal(number, answer) is some(reason) {
    expect @send(number, answer, is_for_building) fails reason
  } else {
    taken_for = @record.take_answer(number, answer, is_for_building)
    expect @send(number, answer, is_for_building) == taken_for
  }
}

fn Storm.miss(edit self, reporter: Int?, number: Int, miss: Miss) {
  person = if reporter is some(volunteer) { neighbor(volunteer) } else { :coordinator }
  sent = SentMiss { reporter, number, miss, stamp: @record.stamp }
  if @record.miss_refusal(sent) is some(reason) {
    expect @tree.report_miss(id(number), miss, person, minute(sent.stamp)) fails reason
  } else {
    @tree.report_miss(id(number), miss, person, minute(sent.stamp))
    @record.count_miss(sent)
  }
}

// A volunteer reports on one household of their task. A miss may be of any kind.
fn Storm.work(edit self, volunteer: Int, edit rng: random.Rng) {
  number = rng.choice(@record.residents[volunteer].list) else return
  match (@record.residents[volunteer].is_visiting, rng.below(8)) {
    (true, 0 | 1) => @answer(number, :safe, :visit(neighbor(volunteer)))
    (false, 0 | 1) => @answer(number, :safe, :call(neighbor(volunteer)))
    (true, 2..=4) => @miss(volunteer, number, :nobody_home)
    (false, 2..=4) => @miss(volunteer, number, :no_answer)
    (false, 5) => @miss(volunteer, number, :dead_line)
    else => @miss(volunteer, number, Miss.all[rng.below(3)])
  }
}

fn Storm.offer(edit self, number: Int, offer: Offer) {
  @tree.report_offer(id(number), offer)
  @record.offer(number, offer)
}

fn Storm.close(edit self, street: Int) {
  @tree.close_street(StreetId(street))
  @record.close(street)
}

fn Storm.open(edit self, street: Int) {
  @tree.open_street(StreetId(street))
  @record.open(street)
}

// Most reports have the right date. The rest are off by a little or a lot, either way.
fn clock_error(edit rng: random.Rng) -> Int {
  match rng.below(12) {
    0 | 1 => -rng.below(40)
    2 => rng.below(40)
    3 => if rng.below(2) == 0 { -1_000_000 } else { 1_000_000 }
    else => 0
  }
}

fn Storm.any_answer(edit self, number: Int, other: Person, edit rng: random.Rng) {
  sources = [Source.own_message, :own_message, :call(other), :visit(other), :hearsay(other)]
  condition: Condition = if rng.below(4) == 0 { :needs_help } else { :safe }
  @answer(number, condition, sources[rng.below(5)], is_for_building: rng.below(3) == 0)
}

// What may happen in a minute of a storm, and how often compared with the others.
table Event                 | odds: Int {
  sign_up                   | 2
  any_answer                | 1
  offer                     | 3
  any_closure               | 1
  reopening                 | 2
  lull                      | 1
  any_miss                  | 1
  repeated_miss             | 2
  word_from_silent          | 1
  answer_for_door           | 1
  closure_on_walk_home      | 1
  visitors_answer           | 1
  closure_on_doors_way_home | 1
  answer_from_building      | 1
  work                      | 8
}

const events: List<Event> = Event.all.flat_map(event => List.filled(event.odds, event))

fn Storm.happen(edit self, edit rng: random.Rng) {
  @record.now += 1
  @record.stamp = @record.now + clock_error(edit rng)
  number = rng.below(@record.residents.size)
  other = neighbor(rng.below(@record.residents.size))
  match events[rng.below(events.size)] {
    :sign_up => @sign_up(edit rng)
    :any_answer => @any_answer(number, other, edit rng)
    :offer => @offer(number, random_offer(edit rng))
    :any_closure => @close(rng.below(10) + 1)
    :reopening => if rng.choice(@record.closed.keys()) is some(street) { @open(street) }
    :lull => @record.now += rng.below(40)
    :any_miss => @any_miss(number, edit rng)
    :repeated_miss => @repeat_miss(edit rng)
    :word_from_silent => @hear_from_silent(other, edit rng)
    :answer_for_door => @answer_for_door(other, edit rng)
    :closure_on_walk_home => @close_walk_home(edit rng)
    :visitors_answer => @hear_from_visitor(edit rng)
    :closure_on_doors_way_home => @close_doors_way_home(edit rng)
    :answer_from_building => @hear_from_building(number, edit rng)
    :work => @any_work(edit rng)
  }
}

fn random_offer(edit rng: random.Rng) -> Offer {
  max_meters = u32(rng.below(10) * 100)
  Offer { will_call: rng.below(4) > 0, will_visit: rng.below(4) > 0, max_meters }
}

// Its reporter may not have the household.
fn Storm.any_miss(edit self, number: Int, edit rng: random.Rng) {
  reporter: Int? = if rng.below(2) == 0 { none } else { rng.below(@record.residents.size) }
  @miss(reporter, number, Miss.all[rng.below(3)])
}

fn Storm.repeat_miss(edit self, edit rng: random.Rng) {
  sent = rng.choice(@record.counted) else return
  @record.stamp = sent.stamp
  @miss(sent.reporter, sent.number, sent.miss)
}

// Someone who was once named as silent says that they're safe, with a date from any time so far.
fn Storm.hear_from_silent(edit self, caller: Person, edit rng: random.Rng) {
  silent = rng.choice(@record.residents.filter(each => each.silent_at is not none)) else return
  @record.stamp = rng.below(@record.now + 1)
  sources = [Source.own_message, :call(caller), :visit(:neighbor(silent.household.id))]
  @answer(Int(silent.household.id), :safe, sources[rng.below(3)])
}

// Anyone answers for a household that a visitor has been sent to.
fn Storm.answer_for_door(edit self, reporter: Person, edit rng: random.Rng) {
  doors = @record.residents.filter(each => each.is_visiting).flat_map(each => each.list)
  if rng.choice(doors) is some(door) { @any_answer(door, reporter, edit rng) }
}

// The answer is for any door of a visitor's round, even one that has been crossed off.
fn Storm.hear_from_visitor(edit self, edit rng: random.Rng) {
  visitor = rng.choice(@record.residents.filter(each => not each.first_sent.is_empty())) else return
  door = visitor.first_sent[rng.below(visitor.first_sent.size)]
  @any_answer(door.number, :neighbor(visitor.household.id), edit rng)
}

// The reporter lives at the same place as the household, and may be that household.
fn Storm.hear_from_building(edit self, number: Int, edit rng: random.Rng) {
  flats = @record.residents.filter(each => each.household.place == @record.place(number))
  @any_answer(number, :neighbor(flats[rng.below(flats.size)].household.id), edit rng)
}

fn Storm.close_walk_home(edit self, edit rng: random.Rng) {
  streets = @record.residents.filter_map(each => each.way_home).flat_map(way => way.streets)
  if rng.choice(streets) is some(street) { @close(street) }
}

fn Storm.close_doors_way_home(edit self, edit rng: random.Rng) {
  stops = @record.residents.flat_map(each => each.first_sent)
  if rng.choice(stops.flat_map(stop => stop.way_home)) is some(street) { @close(street) }
}

fn Storm.any_work(edit self, edit rng: random.Rng) {
  busy =
    @record.residents.filter(each => not each.list.is_empty()).map(each => Int(each.household.id))
  if rng.choice(busy) is some(volunteer) { @work(volunteer, edit rng) }
}

// Checks the rounds that a plan has just made, in the order that it made them, and notes them.
// `kept` has the households that still had a volunteer when it began to hand out work.
fn Storm.start_rounds(edit self, kept: [Int]) {
  var taken = copy kept
  for first in @record.queue() {
    if @record.holder(first) is some(holder) and not @record.residents[holder].is_visiting {
      taken.push(first)
    }

    visitor = @record.residents.find_where(each => {
      each.is_visiting and each.stops.is_empty() and each.list.first() == first
    }) else continue

    :visit(round) = @tree.task_of(id(visitor)) else panic("a visitor has a round")
    expect @record.residents[visitor].list == @record.plain_round(visitor, first, taken)
    @check_routes(visitor, round)
    taken += @record.residents[visitor].list
    @record.start_round(visitor, round)
  }
}

fn Storm.check_routes(self, visitor: Int, round: Round) {
  expect round.from == id(visitor)
  expect round.doors[0].way_home == round.doors[0].route.reversed()
  var here = @record.place(visitor)
  for door in round.doors {
    there = @record.place(Int(door.household))
    expect @record.shortest_ways(here, there).has(door.route)
    expect @record.shortest_ways(there, @record.place(visitor)).has(door.way_home)
    here = there
  }

  expect round.meters
    == round.doors.sum(door => door.route.meters)
      + round.doors[round.doors.size - 1].way_home.meters
}

// Has the tree make a plan, and checks each part of it as the record follows.
fn Storm.plan(edit self) {
  plan = @tree.plan(minute(@record.now))
  warnings = @record.warn_walkers()
  expect plan.warnings == warnings
  silent = @record.stand_down_silent()
  expect plan.gone_silent.map(each => Int(each)).sorted() == silent

  kept = @record.kept_households()
  @record.restart_timers()
  @record.end_tasks(silent)
  @record.cap_dates()
  for assignment in plan.assignments {
    @check_message(assignment)
    @record.receive(assignment)
  }

  @record.forget_lost_doors()
  @start_rounds(kept)
}

// A message adds only tries that are due, and a round is only sent again if it has lost a door.
fn Storm.check_message(self, assignment: Assignment) {
  expect @record.added_by(assignment)
    .all(number => @record.is_due(number, assignment.task is :calls(_)))
  volunteer = @record.residents[Int(assignment.volunteer)]
  expect volunteer.stops.is_empty() or volunteer.has_lost_door
}

fn Storm.check_volunteer(self, volunteer: Resident) {
  if volunteer.list.is_empty() { return }

  expect volunteer.way_home is none
  expect volunteer.list.all(number => @record.residents[number].answer is none)
  expect volunteer.list.map(number => not @record.is_early(number)).is_sorted()
  if @tree.task_of(volunteer.household.id) is :visit(round) {
    stops = volunteer.stops
    expect round.doors.map(stop_of) == stops and round.meters == volunteer.length
    expect volunteer.list.size <= @record.policy.doors_per_round
    expect volunteer.list.all(number => @record.could_walk(volunteer, number))
    left = stops.flat_map(stop => stop.streets) + stops[stops.size - 1].way_home
    expect left.size * 100 <= volunteer.length <= 2 * volunteer.offer.max_meters
    expect not stops.any(
      stop => (stop.streets + stop.way_home).any(street => @record.closed.has(street))
    )
  } else {
    expect volunteer.list.size <= @record.policy.calls_per_list
    expect volunteer.list.all(number => @record.could_call(volunteer, number))
  }
}

// A household that's due a try waits only if all who could make it have a good reason not to.
fn Storm.check_wait(self, number: Int) {
  home = @record.residents[number]
  callers = @record.residents.filter(each => @record.could_call(each, number))
  is_call = not callers.is_empty()
  if not @record.is_due(number, is_call) { return }

  able = if is_call {
    callers
  } else {
    @record.residents.filter(each => @record.could_walk(each, number))
  }

  for volunteer in able.filter(each => each.way_home is none) {
    expect not volunteer.list.is_empty()
    if home.household.is_early and not volunteer.is_visiting {
      early = volunteer.list.count(other => @record.residents[other].household.is_early)
      expect early >= if is_call { @record.policy.calls_per_list } else { 1 }
    }
  }
}

fn Storm.check(self) {
  rows = @tree.unreached()
  expect rows.map(row => Int(row.household)) == @record.queue()
  expect @tree.needing_help() == @record.residents.filter_map(each => {
    answer = try each.answer
    if answer.condition is :safe { return none }
    HelpNeeded { household: each.household.id, answer }
  })

  for number, resident in @record.residents {
    expect @tree.answer_of(id(number)) == resident.answer
    expect @tree.task_of(id(number)).households().map(each => Int(each)) == resident.list
    expect resident.way_home is none
      or not resident.sent_way.any(street => @record.closed.has(street))
    @check_volunteer(resident)
  }

  for row in rows {
    number = Int(row.household)
    holder = @record.holder(number)
    expect @record.residents.sum(each => each.list.count(other => other == number)) <= 1
    expect row.holder == if holder is some(volunteer) { neighbor(volunteer) } else { :coordinator }
    expect row.is_stranded == not @record.residents.any(
      each => @record.could_call(each, number) or @record.could_walk(each, number)
    )
    home = @record.residents[number]
    if @record.residents.any(each => each.is_on_duty() and each.offer.will_call) {
      expect row.needs_knock == not @record.residents.any(each => @record.could_call(each, number))
    } else {
      expect row.needs_knock == not @record.has_working_phone(home)
    }

    expect (row.failed_calls, row.failed_visits)
      == (home.failed_calls.size, home.failed_knocks.size)
    if holder is none { @check_wait(number) }
  }
}

fn random_policy(edit rng: random.Rng) -> Policy {
  Policy {
    calls_per_list: 1 + rng.below(4),
    patience: 1m * (11 + rng.below(30)),
    calls_before_knock: 1 + rng.below(3),
    call_again_after: 1m * (1 + rng.below(20)),
    knocks_before_coordinator: 1 + rng.below(4),
    visit_again_after: 1m * (1 + rng.below(90)),
    doors_per_round: 1 + rng.below(5),
    meters_between_doors: 100 * rng.below(5),
  }
}

fn random_storm(edit rng: random.Rng) -> Storm {
  policy = random_policy(edit rng)
  var storm = Storm {
    tree: Tree.new(ring(), policy),
    record: Record { policy },
    phoneless_fifths: [1, 1, 3, 4][rng.below(4)],
  }

  for _ in 0..14 { storm.sign_up(edit rng) }
  for number in 0..3 {
    storm.answer(number, :safe, :own_message)
    storm.offer(number, Offer { will_call: true, will_visit: true, max_meters: 500 })
  }

  for _ in 0..150 {
    storm.happen(edit rng)
    if rng.below(3) > 0 {
      storm.plan()
      storm.check()
    }
  }

  storm
}

test "the rules hold all through a storm, which ends with each home answered or stranded" (
  seed: u64,
) {
  set_time_limit(120s)
  var rng = random.new(seed)
  var storm = random_storm(edit rng)

  // From here on, every volunteer reports promptly.
  for _ in 0..500 {
    storm.plan()
    storm.check()
    if storm.tree.unreached().all(row => row.is_stranded) { break }

    storm.record.now += 10
    storm.record.stamp = storm.record.now
    for volunteer in 0..storm.record.residents.size { storm.work(volunteer, edit rng) }
  }

  expect storm.tree.unreached().all(row => row.is_stranded and row.holder is :coordinator)
}
