// Runs random storms. After every plan, storm_checks.tests checks the tree against the plain record
// in storm_record.tests.

import random
import ../households { Condition, Household, Miss, Offer, Person, Source }
import ../phonetree { Tree }
import ../policy { Policy }
import ../streets { PlaceId }
import ./helpers { id, neighbor, ring }
import ./storm_checks { Storm }
import ./storm_record { Record }

// What may happen in a minute of a storm, and how often compared with the others.
table Event                 | odds: Int {
  sign_up                   | 2
  any_answer                | 1
  offer                     | 3
  any_closure               | 1
  reopening                 | 2
  lull                      | 1
  any_miss                  | 1
  repeated_miss             | 2
  word_from_silent          | 1
  answer_for_door           | 1
  closure_on_walk_home      | 1
  visitors_answer           | 1
  closure_on_doors_way_home | 1
  answer_from_building      | 1
  work                      | 8
}

const events: List<Event> = Event.all.flat_map(event => List.filled(event.odds, event))

fn Storm.happen(edit self, edit rng: random.Rng) {
  @record.now += 1
  @record.stamp = @record.now + clock_error(edit rng)
  number = rng.below(@record.residents.size)
  other = neighbor(rng.below(@record.residents.size))
  match events[rng.below(events.size)] {
    :sign_up => @any_sign_up(edit rng)
    :any_answer => @any_answer(number, other, edit rng)
    :offer => @offer(number, random_offer(edit rng))
    :any_closure => @close(rng.below(10) + 1)
    :reopening => if rng.choice(@record.closed.keys()) is some(street) { @open(street) }
    :lull => @record.now += rng.below(40)
    :any_miss => @any_miss(number, edit rng)
    :repeated_miss => @repeat_miss(edit rng)
    :word_from_silent => @hear_from_silent(other, edit rng)
    :answer_for_door => @answer_for_door(other, edit rng)
    :closure_on_walk_home => @close_walk_home(edit rng)
    :visitors_answer => @hear_from_visitor(edit rng)
    :closure_on_doors_way_home => @close_doors_way_home(edit rng)
    :answer_from_building => @hear_from_building(number, edit rng)
    :work => @any_work(edit rng)
  }
}

// Most reports have the right date. The rest are off by a little or a lot, either way.
fn clock_error(edit rng: random.Rng) -> Int {
  match rng.below(12) {
    0 | 1 => -rng.below(40)
    2 => rng.below(40)
    3 => if rng.below(2) == 0 { -1_000_000 } else { 1_000_000 }
    else => 0
  }
}

fn Storm.any_sign_up(edit self, edit rng: random.Rng) {
  languages: [List<Text>; 4] = [["en"], ["en"], ["es"], ["en", "es"]]
  household = Household {
    id: id(@record.residents.size),
    place: PlaceId(rng.below(10) + 1),
    languages: languages[rng.below(4)],
    has_phone: rng.below(5) >= @phoneless_fifths,
    is_early: rng.below(3) == 0,
    declines_to_call: rng.below(4) == 0,
  }

  @sign_up(household)
}

fn Storm.any_answer(edit self, number: Int, other: Person, edit rng: random.Rng) {
  sources = [Source.own_message, :own_message, :call(other), :visit(other), :hearsay(other)]
  condition: Condition = if rng.below(4) == 0 { :needs_help } else { :safe }
  @answer(number, condition, sources[rng.below(5)], is_for_building: rng.below(3) == 0)
}

fn random_offer(edit rng: random.Rng) -> Offer {
  max_meters = u32(rng.below(10) * 100)
  Offer { will_call: rng.below(4) > 0, will_visit: rng.below(4) > 0, max_meters }
}

// Its reporter may not have the household.
fn Storm.any_miss(edit self, number: Int, edit rng: random.Rng) {
  reporter: Int? = if rng.below(2) == 0 { none } else { rng.below(@record.residents.size) }
  @miss(reporter, number, Miss.all[rng.below(3)])
}

fn Storm.repeat_miss(edit self, edit rng: random.Rng) {
  sent = rng.choice(@record.counted) else return
  @record.stamp = sent.stamp
  @miss(sent.reporter, sent.number, sent.miss)
}

// Someone who was once named as silent says that they're safe, with a date from any time so far.
fn Storm.hear_from_silent(edit self, caller: Person, edit rng: random.Rng) {
  silent = rng.choice(@record.residents.filter(each => each.silent_at is not none)) else return
  @record.stamp = rng.below(@record.now + 1)
  sources = [Source.own_message, :call(caller), :visit(:neighbor(silent.household.id))]
  @answer(Int(silent.household.id), :safe, sources[rng.below(3)])
}

// Anyone answers for a household that a visitor has been sent to.
fn Storm.answer_for_door(edit self, reporter: Person, edit rng: random.Rng) {
  doors = @record.residents.filter(each => each.is_visiting).flat_map(each => each.list)
  if rng.choice(doors) is some(door) { @any_answer(door, reporter, edit rng) }
}

// The answer is for any door of a visitor's round, even one that has been crossed off.
fn Storm.hear_from_visitor(edit self, edit rng: random.Rng) {
  visitor = rng.choice(@record.residents.filter(each => not each.first_sent.is_empty())) else return
  door = visitor.first_sent[rng.below(visitor.first_sent.size)]
  @any_answer(door.number, :neighbor(visitor.household.id), edit rng)
}

// The reporter lives at the same place as the household, and may be that household.
fn Storm.hear_from_building(edit self, number: Int, edit rng: random.Rng) {
  flats = @record.residents.filter(each => each.household.place == @record.place(number))
  @any_answer(number, :neighbor(flats[rng.below(flats.size)].household.id), edit rng)
}

fn Storm.close_walk_home(edit self, edit rng: random.Rng) {
  streets = @record.residents.filter_map(each => each.way_home).flat_map(way => way.streets)
  if rng.choice(streets) is some(street) { @close(street) }
}

fn Storm.close_doors_way_home(edit self, edit rng: random.Rng) {
  stops = @record.residents.flat_map(each => each.first_sent)
  if rng.choice(stops.flat_map(stop => stop.way_home)) is some(street) { @close(street) }
}

fn Storm.any_work(edit self, edit rng: random.Rng) {
  busy =
    @record.residents.filter(each => not each.list.is_empty()).map(each => Int(each.household.id))
  if rng.choice(busy) is some(volunteer) { @work(volunteer, edit rng) }
}

// A volunteer reports on one household of their task. A miss may be of any kind.
fn Storm.work(edit self, volunteer: Int, edit rng: random.Rng) {
  number = rng.choice(@record.residents[volunteer].list) else return
  match (@record.residents[volunteer].is_visiting, rng.below(8)) {
    (true, 0 | 1) => @answer(number, :safe, :visit(neighbor(volunteer)))
    (false, 0 | 1) => @answer(number, :safe, :call(neighbor(volunteer)))
    (true, 2..=4) => @miss(volunteer, number, :nobody_home)
    (false, 2..=4) => @miss(volunteer, number, :no_answer)
    (false, 5) => @miss(volunteer, number, :dead_line)
    else => @miss(volunteer, number, Miss.all[rng.below(3)])
  }
}

fn random_policy(edit rng: random.Rng) -> Policy {
  Policy {
    calls_per_list: 1 + rng.below(4),
    patience: 1m * (11 + rng.below(30)),
    calls_before_knock: 1 + rng.below(3),
    call_again_after: 1m * (1 + rng.below(20)),
    knocks_before_coordinator: 1 + rng.below(4),
    visit_again_after: 1m * (1 + rng.below(90)),
    doors_per_round: 1 + rng.below(5),
    meters_between_doors: 100 * rng.below(5),
  }
}

fn random_storm(edit rng: random.Rng) -> Storm {
  policy = random_policy(edit rng)
  var storm = Storm {
    tree: Tree.new(ring(), policy),
    record: Record { policy },
    phoneless_fifths: [1, 1, 3, 4][rng.below(4)],
  }

  for _ in 0..14 { storm.any_sign_up(edit rng) }
  for number in 0..3 {
    storm.answer(number, :safe, :own_message)
    storm.offer(number, Offer { will_call: true, will_visit: true, max_meters: 500 })
  }

  for _ in 0..150 {
    storm.happen(edit rng)
    if rng.below(3) > 0 {
      storm.plan()
      storm.check()
    }
  }

  storm
}

test "the rules hold all through a storm, which ends with each home answered or stranded" (
  seed: u64,
) {
  set_time_limit(120s)
  var rng = random.new(seed)
  var storm = random_storm(edit rng)

  // From here on, every volunteer reports promptly.
  for _ in 0..500 {
    storm.plan()
    storm.check()
    if storm.tree.unreached().all(row => row.is_stranded) { break }

    storm.record.now += 10
    storm.record.stamp = storm.record.now
    for volunteer in 0..storm.record.residents.size { storm.work(volunteer, edit rng) }
  }

  expect storm.tree.unreached().all(row => row.is_stranded and row.holder is :coordinator)
}
