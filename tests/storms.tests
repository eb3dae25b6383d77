// Runs random storms. A plain record of what was reported is kept beside the tree, along with the
// messages that each volunteer was sent, and the rules are checked against those after every plan.

import random
import ../households {
  Answer, Condition, Household, HouseholdId, Miss, Offer, Person, Refusal, Source,
}
import ../phonetree { HelpNeeded, Tree, Warning }
import ../policy { Policy }
import ../roster { Assignment }
import ../streets { PlaceId, Route, StreetId, Stretch }
import ./helpers { id, minute, neighbor, ring }
import ../tasks { Door, Round }

// A try that failed. Its times are in minutes, and the coordinator's was never given out.
data FailedTry { date: Int, given_at: Int? }

// Its streets are in walking order, and it has no start until a plan has seen it.
data WayHome { door: PlaceId, streets: List<Int>, start: Int? = none }

// A door of a round, with the streets that lead to it and those that lead home from it.
data Stop { number: Int, streets: List<Int>, way_home: List<Int> }

fn streets_of(route: Route) -> List<Int> { route.legs.map(leg => Int(leg.street)) }

fn stop_of(door: Door) -> Stop {
  Stop {
    number: Int(door.household),
    streets: streets_of(door.route),
    way_home: streets_of(door.way_home),
  }
}

data Resident {
  household: Household,
  offer: Offer,
  answer: Answer? = none,
  is_in_touch: Bool = false,
  // When a plan last named them as silent.
  silent_at: Int? = none,
  failed_calls: List<FailedTry> = [],
  failed_knocks: List<FailedTry> = [],
  has_dead_line: Bool = false,
  // When a volunteer was last given this household, by the true clock.
  given_at: Int = 0,
  // The last message, less the households that they've reported on.
  list: List<Int> = [],
  is_visiting: Bool = false,
  // The doors of their round that nobody has crossed off, and its length as it was first sent.
  stops: List<Stop> = [],
  length: Int = 0,
  // All the doors that it had then, and the one that they last reported on.
  first_sent: List<Stop> = [],
  last_reported: Stop? = none,
  // Someone else has answered for one of those doors since the last plan.
  has_lost_door: Bool = false,
  // Their task has ended since the last plan, and they don't know it yet.
  is_called_off: Bool = false,
  // When they last reported on their task, or were sent a round, or a list while they had none.
  quiet_since: Int = 0,
  way_home: WayHome? = none,
  // The streets of the last way home that a message gave them, in a round or a warning.
  sent_way: List<Int> = [],
  // They were told that there's no way home, and haven't offered since.
  is_cut_off: Bool = false,
}

// The reporter is a volunteer's number, or none for the coordinator.
data SentMiss { reporter: Int?, number: Int, miss: Miss, stamp: Int }

// A household's number is its index in `residents`.
data Storm {
  tree: Tree,
  policy: Policy,
  // How many in five have no phone. Long rounds need many.
  phoneless_fifths: Int,
  residents: List<Resident> = [],
  closed: Set<Int> = Set(),
  counted: List<SentMiss> = [],
  now: Int = 0,
  // The date on the next report.
  stamp: Int = 0,
}

fn Resident.is_on_duty(self) -> Bool {
  @answer?.condition == :safe and @is_in_touch and not @is_cut_off
}

fn Storm.is_early(self, number: Int) -> Bool { @residents[number].household.is_early }

fn Storm.holder(self, number: Int) -> Int? {
  @residents.find_where(each => each.list.has(number) and not each.is_called_off)
}

fn Storm.has_working_phone(self, home: Resident) -> Bool {
  home.household.has_phone
    and not home.has_dead_line
    and home.failed_calls.size < @policy.calls_before_knock
}

fn Storm.could_call(self, caller: Resident, number: Int) -> Bool {
  home = @residents[number]
  caller.is_on_duty()
    and caller.offer.will_call
    and @has_working_phone(home)
    and home.household.languages.any(tag => caller.household.languages.has(tag))
}

// Tries both ways around the ring.
fn Storm.could_walk(self, walker: Resident, number: Int) -> Bool {
  (a, b) = (Int(walker.household.place), Int(@residents[number].household.place))
  streets = List.filled_by(10, at => at + 1)
  inner = streets.filter(street => min(a, b) <= street < max(a, b))
  outer = streets.filter(street => not inner.has(street))
  walker.is_on_duty()
    and walker.offer.will_visit
    and @residents[number].failed_knocks.size < @policy.knocks_before_coordinator
    and [inner, outer].any(way => {
      way.size * 100 <= walker.offer.max_meters and not way.any(street => @closed.has(street))
    })
}

fn Storm.sign_up(edit self, edit rng: random.Rng) {
  languages: [List<Text>; 4] = [["en"], ["en"], ["es"], ["en", "es"]]
  household = Household {
    id: id(@residents.size),
    place: PlaceId(rng.below(10) + 1),
    languages: languages[rng.below(4)],
    has_phone: rng.below(5) >= @phoneless_fifths,
    is_early: rng.below(3) == 0,
    declines_to_call: rng.below(4) == 0,
  }

  @tree.sign_up(household)
  offer = Offer { will_call: household.has_phone and not household.declines_to_call }
  @residents.push(Resident { household, offer })
}

fn Storm.cross_off(edit self, volunteer: Int, number: Int) {
  edit resident = @residents[volunteer]
  if resident.list.has(number) { resident.quiet_since = max(resident.quiet_since, @stamp) }
  resident.list.retain(other => other != number)
}

// Crosses a household off a visitor's round, if it's there. After the last, they start for home.
fn Storm.leave_door(edit self, visitor: Int, number: Int, is_own_report: Bool) {
  edit resident = @residents[visitor]
  if is_own_report
      and resident.first_sent.first_where(stop => stop.number == number) is some(stop) {
    resident.last_reported = stop
  }

  if resident.is_called_off and resident.last_reported is some(stop) {
    @start_home(visitor, stop)
    return
  }

  at = resident.stops.find_where(stop => stop.number == number) else return
  gone = resident.stops.remove(at)
  if not is_own_report { resident.has_lost_door = true }
  if at < resident.stops.size and not (at == 0 and is_own_report) {
    resident.stops[at].streets = gone.streets + resident.stops[at].streets
  }

  if resident.stops.is_empty() { @start_home(visitor, gone) }
}

fn Storm.start_home(edit self, visitor: Int, from: Stop) {
  @residents[visitor].way_home = WayHome { door: @place(from.number), streets: from.way_home }
}

// A round that has no door left is over, and can't be called off.
fn Storm.call_off(edit self, number: Int) {
  edit resident = @residents[number]
  if resident.is_visiting and resident.stops.is_empty() { return }
  resident.is_called_off = true
  if resident.last_reported is some(stop) { @start_home(number, stop) }
}

// Returns the households that the tree took the answer for.
fn Storm.send(edit self, number: Int, answer: Answer, is_for_building: Bool) -> List<Int> {
  if is_for_building {
    return @tree.report_building(id(number), answer).map(each => Int(each))
  }

  @tree.report_answer(id(number), answer)
  [number]
}

fn Storm.answer(
  edit self,
  number: Int,
  condition: Condition,
  source: Source,
  is_for_building: Bool = false,
) {
  answer = Answer { condition, source, at: minute(@stamp) }
  if @answer_refusal(number, answer) is some(reason) {
    expect @send(number, answer, is_for_building) fails reason
  } else {
    taken_for = @take_answer(number, answer, is_for_building)
    expect @send(number, answer, is_for_building) == taken_for
  }
}

fn Storm.answer_refusal(self, number: Int, answer: Answer) -> Refusal? {
  if answer.condition is :safe and answer.source is :hearsay(_) { return :only_hearsay }
  if answer.condition is :safe and @is_outdated(number, answer) { return :outdated }
  none
}

// Returns the households that the answer is taken for.
fn Storm.take_answer(edit self, number: Int, answer: Answer, is_for_building: Bool) -> List<Int> {
  (condition, source) = (answer.condition, answer.source)
  is_own_word = source is :own_message | :call(_)
  others = @residents
    .filter(each => is_for_building and each.household.place == @place(number))
    .filter(each => condition is :needs_help or (each.answer is none and not is_own_word))
    .map(each => Int(each.household.id))
    .filter(other => other != number)
  for each in [number] + others {
    @follow_answer(each, answer)
    if @is_outdated(each, answer) { continue }
    @residents[each].answer = answer
    is_news = @stamp >= (@residents[each].silent_at else @stamp)
    is_theirs = (is_own_word and each == number) or source == :visit(neighbor(each))
    if is_news and is_theirs { @residents[each].is_in_touch = true }
  }

  [number] + others
}

fn Storm.is_outdated(self, number: Int, answer: Answer) -> Bool {
  @residents[number].answer is some(last) and last.condition is :needs_help and last.at >= answer.at
}

// Brings each volunteer's task and walk up to date with one household's answer.
fn Storm.follow_answer(edit self, number: Int, answer: Answer) {
  for visitor in 0..@residents.size {
    @leave_door(visitor, number, answer.source.reporter() == neighbor(visitor))
  }

  if answer.condition is :needs_help { @call_off(number) }
  if answer.source is :call(:neighbor(by)) | :visit(:neighbor(by)) | :hearsay(:neighbor(by)) {
    @cross_off(Int(by), number)
  }
}

fn Storm.miss(edit self, reporter: Int?, number: Int, miss: Miss) {
  person = if reporter is some(volunteer) { neighbor(volunteer) } else { :coordinator }
  sent = SentMiss { reporter, number, miss, stamp: @stamp }
  if @miss_refusal(sent) is some(reason) {
    expect @tree.report_miss(id(number), miss, person, minute(sent.stamp)) fails reason
  } else {
    @tree.report_miss(id(number), miss, person, minute(sent.stamp))
    @count_miss(sent)
  }
}

fn Storm.miss_refusal(self, sent: SentMiss) -> Refusal? {
  home = @residents[sent.number]
  if home.answer is not none or @holder(sent.number) != sent.reporter { return :not_theirs }

  may_be_repeat = home.failed_calls.last() is some(last) and sent.stamp <= last.date
  is_about_phone = sent.miss is :dead_line or (sent.miss is :no_answer and may_be_repeat)
  if @is_knock(sent) and is_about_phone { return :not_a_knock }
  if @counted.has(sent) { :already_counted } else { none }
}

fn Storm.is_knock(self, sent: SentMiss) -> Bool {
  volunteer = sent.reporter else return sent.miss is :nobody_home
  @residents[volunteer].is_visiting
}

fn Storm.count_miss(edit self, sent: SentMiss) {
  is_knock = @is_knock(sent)
  @counted.push(sent)
  if sent.reporter is some(volunteer) {
    @leave_door(volunteer, sent.number, true)
    @cross_off(volunteer, sent.number)
  }

  edit home = @residents[sent.number]
  failed = FailedTry { date: sent.stamp, given_at: sent.reporter.map(_ => home.given_at) }
  if is_knock { home.failed_knocks.push(failed) } else { home.failed_calls.push(failed) }
  if sent.miss is :dead_line { home.has_dead_line = true }
}

// A volunteer reports on one household of their task. A miss may be of any kind.
fn Storm.work(edit self, volunteer: Int, edit rng: random.Rng) {
  number = rng.choice(@residents[volunteer].list) else return
  match (@residents[volunteer].is_visiting, rng.below(8)) {
    (true, 0 | 1) => @answer(number, :safe, :visit(neighbor(volunteer)))
    (false, 0 | 1) => @answer(number, :safe, :call(neighbor(volunteer)))
    (true, 2..=4) => @miss(volunteer, number, :nobody_home)
    (false, 2..=4) => @miss(volunteer, number, :no_answer)
    (false, 5) => @miss(volunteer, number, :dead_line)
    else => @miss(volunteer, number, Miss.all[rng.below(3)])
  }
}

fn Storm.offer(edit self, number: Int, offer: Offer) {
  @tree.report_offer(id(number), offer)
  edit resident = @residents[number]
  resident.offer = offer
  resident.is_in_touch = true
  resident.is_cut_off = false
  can_walk = offer.will_visit and resident.length <= 2 * offer.max_meters
  if not (if resident.is_visiting { can_walk } else { offer.will_call }) { @call_off(number) }
}

fn Storm.close(edit self, street: Int) {
  @tree.close_street(StreetId(street))
  @closed.add(street)
  for number in 0..@residents.size {
    if @residents[number].stops.any(stop => (stop.streets + stop.way_home).has(street)) {
      @call_off(number)
    }
  }
}

fn Storm.open(edit self, street: Int) {
  @tree.open_street(StreetId(street))
  _ = @closed.swap_remove(street)
}

// Most reports have the right date. The rest are off by a little or a lot, either way.
fn clock_error(edit rng: random.Rng) -> Int {
  match rng.below(12) {
    0 | 1 => -rng.below(40)
    2 => rng.below(40)
    3 => if rng.below(2) == 0 { -1_000_000 } else { 1_000_000 }
    else => 0
  }
}

fn Storm.any_answer(edit self, number: Int, other: Person, edit rng: random.Rng) {
  sources = [Source.own_message, :own_message, :call(other), :visit(other), :hearsay(other)]
  condition: Condition = if rng.below(4) == 0 { :needs_help } else { :safe }
  @answer(number, condition, sources[rng.below(5)], is_for_building: rng.below(3) == 0)
}

// What may happen in a minute of a storm, and how often compared with the others.
table Event                 | odds: Int {
  sign_up                   | 2
  any_answer                | 1
  offer                     | 3
  any_closure               | 1
  reopening                 | 2
  lull                      | 1
  any_miss                  | 1
  repeated_miss             | 2
  word_from_silent          | 1
  answer_for_door           | 1
  closure_on_walk_home      | 1
  visitors_answer           | 1
  closure_on_doors_way_home | 1
  answer_from_building      | 1
  work                      | 8
}

const events: List<Event> = Event.all.flat_map(event => List.filled(event.odds, event))

fn Storm.happen(edit self, edit rng: random.Rng) {
  @now += 1
  @stamp = @now + clock_error(edit rng)
  number = rng.below(@residents.size)
  other = neighbor(rng.below(@residents.size))
  match events[rng.below(events.size)] {
    :sign_up => @sign_up(edit rng)
    :any_answer => @any_answer(number, other, edit rng)
    :offer => @offer(number, random_offer(edit rng))
    :any_closure => @close(rng.below(10) + 1)
    :reopening => if rng.choice(@closed.keys()) is some(street) { @open(street) }
    :lull => @now += rng.below(40)
    :any_miss => @any_miss(number, edit rng)
    :repeated_miss => @repeat_miss(edit rng)
    :word_from_silent => @hear_from_silent(other, edit rng)
    :answer_for_door => @answer_for_door(other, edit rng)
    :closure_on_walk_home => @close_walk_home(edit rng)
    :visitors_answer => @hear_from_visitor(edit rng)
    :closure_on_doors_way_home => @close_doors_way_home(edit rng)
    :answer_from_building => @hear_from_building(number, edit rng)
    :work => @any_work(edit rng)
  }
}

fn random_offer(edit rng: random.Rng) -> Offer {
  max_meters = u32(rng.below(10) * 100)
  Offer { will_call: rng.below(4) > 0, will_visit: rng.below(4) > 0, max_meters }
}

// Its reporter may not have the household.
fn Storm.any_miss(edit self, number: Int, edit rng: random.Rng) {
  reporter: Int? = if rng.below(2) == 0 { none } else { rng.below(@residents.size) }
  @miss(reporter, number, Miss.all[rng.below(3)])
}

fn Storm.repeat_miss(edit self, edit rng: random.Rng) {
  sent = rng.choice(@counted) else return
  @stamp = sent.stamp
  @miss(sent.reporter, sent.number, sent.miss)
}

// Someone who was once named as silent says that they're safe, with a date from any time so far.
fn Storm.hear_from_silent(edit self, caller: Person, edit rng: random.Rng) {
  silent = rng.choice(@residents.filter(each => each.silent_at is not none)) else return
  @stamp = rng.below(@now + 1)
  sources = [Source.own_message, :call(caller), :visit(:neighbor(silent.household.id))]
  @answer(Int(silent.household.id), :safe, sources[rng.below(3)])
}

// Anyone answers for a household that a visitor has been sent to.
fn Storm.answer_for_door(edit self, reporter: Person, edit rng: random.Rng) {
  doors = @residents.filter(each => each.is_visiting).flat_map(each => each.list)
  if rng.choice(doors) is some(door) { @any_answer(door, reporter, edit rng) }
}

// The answer is for any door of a visitor's round, even one that has been crossed off.
fn Storm.hear_from_visitor(edit self, edit rng: random.Rng) {
  visitor = rng.choice(@residents.filter(each => not each.first_sent.is_empty())) else return
  door = visitor.first_sent[rng.below(visitor.first_sent.size)]
  @any_answer(door.number, :neighbor(visitor.household.id), edit rng)
}

// The reporter lives at the same place as the household, and may be that household.
fn Storm.hear_from_building(edit self, number: Int, edit rng: random.Rng) {
  flats = @residents.filter(each => each.household.place == @place(number))
  @any_answer(number, :neighbor(flats[rng.below(flats.size)].household.id), edit rng)
}

fn Storm.close_walk_home(edit self, edit rng: random.Rng) {
  streets = @residents.filter_map(each => each.way_home).flat_map(way => way.streets)
  if rng.choice(streets) is some(street) { @close(street) }
}

fn Storm.close_doors_way_home(edit self, edit rng: random.Rng) {
  stops = @residents.flat_map(each => each.first_sent)
  if rng.choice(stops.flat_map(stop => stop.way_home)) is some(street) { @close(street) }
}

fn Storm.any_work(edit self, edit rng: random.Rng) {
  busy = @residents.filter(each => not each.list.is_empty()).map(each => Int(each.household.id))
  if rng.choice(busy) is some(volunteer) { @work(volunteer, edit rng) }
}

fn Storm.has_work(self, volunteer: Resident) -> Bool {
  not volunteer.is_called_off and volunteer.list.any(number => @residents[number].answer is none)
}

fn Storm.is_silent(self, volunteer: Resident) -> Bool {
  walking = 1s * volunteer.length
  @has_work(volunteer) and 1m * (@now - volunteer.quiet_since) >= @policy.patience + walking
}

// Whatever dates the reports had, a household's tries are never used up in a rush.
fn Storm.is_due(self, number: Int, is_call: Bool) -> Bool {
  home = @residents[number]
  tries = if is_call { home.failed_calls } else { home.failed_knocks }
  wait = if is_call { @policy.call_again_after } else { @policy.visit_again_after }
  times = tries.map(each => each.date) + tries.filter_map(each => each.given_at)
  times.all(time => 1m * (@now - time) >= wait)
}

// Returns the walk that goes one way around the ring, unless a street on it is closed.
fn Storm.way_around(self, from: PlaceId, to: PlaceId, is_forward: Bool) -> Route? {
  var legs = List<Stretch>(), here = Int(from)
  while PlaceId(here) != to {
    next = if is_forward { here % 10 + 1 } else { (here + 8) % 10 + 1 }
    street = if is_forward { here } else { next }
    if @closed.has(street) { return none }
    legs.push(Stretch {
      street: StreetId(street),
      from: PlaceId(here),
      to: PlaceId(next),
      meters: 100,
    })

    here = next
  }

  Route { legs, meters: legs.size * 100 }
}

// There are two if the places are opposite each other.
fn Storm.shortest_ways(self, from: PlaceId, to: PlaceId) -> List<Route> {
  routes = [true, false].filter_map(is_forward => @way_around(from, to, is_forward))
  routes.filter(route => routes.all(other => route.meters <= other.meters))
}

fn Storm.place(self, number: Int) -> PlaceId { @residents[number].household.place }

fn Storm.distance(self, from: Int, to: Int) -> Int? {
  @shortest_ways(@place(from), @place(to)).first()?.meters
}

// Returns the doors of a round that starts at `first`, if those in `taken` have a volunteer.
fn Storm.plain_round(self, visitor: Int, first: Int, taken: [Int]) -> List<Int> {
  has_early_call = @queue().any(number => {
    @is_early(number)
      and not taken.has(number)
      and @could_call(@residents[visitor], number)
      and @is_due(number, true)
  })

  var doors: List<Int> = [first], walked = @distance(visitor, first) else panic("no way there")
  while doors.size < @policy.doors_per_round {
    due = @queue().filter(number => {
      not (taken + doors).has(number)
        and not @residents.any(each => @could_call(each, number))
        and @residents[number].failed_knocks.size < @policy.knocks_before_coordinator
        and @is_due(number, false)
    })

    is_early_waiting =
      due.any(number => @is_early(number) and @could_walk(@residents[visitor], number))
    fits = due.filter_map(number => {
      (step, back) = (try @distance(doors[doors.size - 1], number), try @distance(number, visitor))
      if step > @policy.meters_between_doors { return none }
      if walked + step + back > 2 * @residents[visitor].offer.max_meters { return none }
      if (is_early_waiting or has_early_call) and not @is_early(number) { return none }
      (step, number)
    })

    (step, number) = fits.sorted_by(fit => fit.0).first() else break
    doors.push(number)
    walked += step
  }

  doors
}

// Checks the rounds that a plan has just made, in the order that it made them, and notes them.
// `kept` has the households that still had a volunteer when it began to hand out work.
fn Storm.start_rounds(edit self, kept: [Int]) {
  var taken = copy kept
  for first in @queue() {
    if @holder(first) is some(holder) and not @residents[holder].is_visiting { taken.push(first) }
    visitor = @residents.find_where(each => {
      each.is_visiting and each.stops.is_empty() and each.list.first() == first
    }) else continue

    :visit(round) = @tree.task_of(id(visitor)) else panic("a visitor has a round")
    expect @residents[visitor].list == @plain_round(visitor, first, taken)
    @check_routes(visitor, round)
    taken += @residents[visitor].list
    @start_round(visitor, round)
  }
}

fn Storm.check_routes(self, visitor: Int, round: Round) {
  expect round.from == id(visitor)
  expect round.doors[0].way_home == round.doors[0].route.reversed()
  var here = @place(visitor)
  for door in round.doors {
    there = @place(Int(door.household))
    expect @shortest_ways(here, there).has(door.route)
    expect @shortest_ways(there, @place(visitor)).has(door.way_home)
    here = there
  }

  expect round.meters
    == round.doors.sum(door => door.route.meters)
      + round.doors[round.doors.size - 1].way_home.meters
}

// Brings a resident's walk home up to date, and returns the warning that they're owed.
fn Storm.walk_home(edit self, number: Int) -> Warning? {
  way = try @residents[number].way_home.take()
  start = way.start else @now
  if 1m * (@now - start) >= 100s * way.streets.size { return none }

  watched = Set.of(@residents[number].sent_way + way.streets).keys()
  closed_streets = watched.filter(street => @closed.has(street)).map(street => StreetId(street))
  if closed_streets.is_empty() {
    @residents[number].way_home = WayHome { ..way, start }
    return none
  }

  route = @shortest_ways(way.door, @place(number)).first()
  if route is some(found) {
    @residents[number].way_home = WayHome { ..way, streets: streets_of(found), start: @now }
  } else {
    @residents[number].is_cut_off = true
  }

  Warning { volunteer: id(number), closed_streets, route }
}

// Returns the warnings that a plan owes.
fn Storm.warn_walkers(edit self) -> List<Warning> {
  var warnings = List<Warning>()
  for number in 0..@residents.size {
    warning = @walk_home(number) else continue
    @residents[number].sent_way = warning.route.map(streets_of) else []
    warnings.push(warning)
  }

  warnings
}

// Returns the volunteers that a plan has to name.
fn Storm.stand_down_silent(edit self) -> List<Int> {
  silent = @residents.filter(each => @is_silent(each)).map(each => Int(each.household.id))
  for number in silent {
    @residents[number].is_in_touch = false
    @residents[number].silent_at = @now
  }

  silent
}

// Returns the households that still have a volunteer when a plan begins to hand out work.
fn Storm.kept_households(self) -> List<Int> {
  @residents.filter(each => @has_work(each) and not @is_silent(each)).flat_map(each => each.list)
}

// One who is given the same task again gets no message, but is timed afresh.
fn Storm.restart_timers(edit self) {
  for number in 0..@residents.size {
    if not @has_work(@residents[number]) or @residents[number].quiet_since > @now {
      @residents[number].quiet_since = @now
    }
  }
}

// Forgets the rounds that are over.
fn Storm.end_tasks(edit self, silent: [Int]) {
  for number in 0..@residents.size {
    if not @has_work(@residents[number]) or silent.has(number) {
      edit resident = @residents[number]
      resident.stops = []
      resident.length = 0
      resident.first_sent = []
      resident.last_reported = none
    }

    @residents[number].is_called_off = false
  }
}

fn Storm.cap_dates(edit self) {
  for edit home in @residents {
    for edit failed in home.failed_calls { failed.date = min(failed.date, @now) }
    for edit failed in home.failed_knocks { failed.date = min(failed.date, @now) }
  }
}

// Returns the households in a message that are new to its volunteer.
fn Storm.added_by(self, assignment: Assignment) -> List<Int> {
  list = assignment.task.households().map(each => Int(each))
  list.filter(number => not @residents[Int(assignment.volunteer)].list.has(number))
}

fn Storm.receive(edit self, assignment: Assignment) {
  for number in @added_by(assignment) { @residents[number].given_at = @now }
  edit resident = @residents[Int(assignment.volunteer)]
  resident.list = assignment.task.households().map(each => Int(each))
  resident.is_visiting = assignment.task is :visit(_)
  if assignment.task is :visit(round) {
    resident.sent_way = streets_of(round.doors[round.doors.size - 1].way_home)
  }
}

fn Storm.forget_lost_doors(edit self) {
  for edit resident in @residents { resident.has_lost_door = false }
}

fn Storm.start_round(edit self, visitor: Int, round: Round) {
  edit resident = @residents[visitor]
  resident.stops = round.doors.map(stop_of)
  resident.first_sent = resident.stops
  resident.length = round.meters
  resident.quiet_since = @now
}

// Has the tree make a plan, and checks each part of it as the record follows.
fn Storm.plan(edit self) {
  plan = @tree.plan(minute(@now))
  warnings = @warn_walkers()
  expect plan.warnings == warnings
  silent = @stand_down_silent()
  expect plan.gone_silent.map(each => Int(each)).sorted() == silent

  kept = @kept_households()
  @restart_timers()
  @end_tasks(silent)
  @cap_dates()
  for assignment in plan.assignments {
    @check_message(assignment)
    @receive(assignment)
  }

  @forget_lost_doors()
  @start_rounds(kept)
}

// A message adds only tries that are due, and a round is only sent again if it has lost a door.
fn Storm.check_message(self, assignment: Assignment) {
  expect @added_by(assignment).all(number => @is_due(number, assignment.task is :calls(_)))
  volunteer = @residents[Int(assignment.volunteer)]
  expect volunteer.stops.is_empty() or volunteer.has_lost_door
}

fn Storm.check_volunteer(self, volunteer: Resident) {
  if volunteer.list.is_empty() { return }

  expect volunteer.way_home is none
  expect volunteer.list.all(number => @residents[number].answer is none)
  expect volunteer.list.map(number => not @is_early(number)).is_sorted()
  if @tree.task_of(volunteer.household.id) is :visit(round) {
    stops = volunteer.stops
    expect round.doors.map(stop_of) == stops and round.meters == volunteer.length
    expect volunteer.list.size <= @policy.doors_per_round
    expect volunteer.list.all(number => @could_walk(volunteer, number))
    left = stops.flat_map(stop => stop.streets) + stops[stops.size - 1].way_home
    expect left.size * 100 <= volunteer.length <= 2 * volunteer.offer.max_meters
    expect not stops.any(stop => (stop.streets + stop.way_home).any(street => @closed.has(street)))
  } else {
    expect volunteer.list.size <= @policy.calls_per_list
    expect volunteer.list.all(number => @could_call(volunteer, number))
  }
}

// A household that's due a try waits only if all who could make it have a good reason not to.
fn Storm.check_wait(self, number: Int) {
  home = @residents[number]
  callers = @residents.filter(each => @could_call(each, number))
  is_call = not callers.is_empty()
  if not @is_due(number, is_call) { return }

  able = if is_call { callers } else { @residents.filter(each => @could_walk(each, number)) }
  for volunteer in able.filter(each => each.way_home is none) {
    expect not volunteer.list.is_empty()
    if home.household.is_early and not volunteer.is_visiting {
      early = volunteer.list.count(other => @residents[other].household.is_early)
      expect early >= if is_call { @policy.calls_per_list } else { 1 }
    }
  }
}

// The lowest goes first.
fn Storm.turn(self, home: Resident) -> (Bool, Int, Bool, Bool, Int, Int) {
  (
    not home.household.is_early,
    home.failed_knocks.size,
    @has_working_phone(home),
    @residents.any(each => @could_call(each, Int(home.household.id))),
    home.failed_calls.size,
    Int(home.household.id),
  )
}

fn Storm.queue(self) -> List<Int> {
  waiting = @residents.filter(each => each.answer is none).sorted_by(each => @turn(each))
  waiting.map(each => Int(each.household.id))
}

fn Storm.check(self) {
  rows = @tree.unreached()
  expect rows.map(row => Int(row.household)) == @queue()
  expect @tree.needing_help() == @residents.filter_map(each => {
    answer = try each.answer
    if answer.condition is :safe { return none }
    HelpNeeded { household: each.household.id, answer }
  })

  for number, resident in @residents {
    expect @tree.answer_of(id(number)) == resident.answer
    expect @tree.task_of(id(number)).households().map(each => Int(each)) == resident.list
    expect resident.way_home is none or not resident.sent_way.any(street => @closed.has(street))
    @check_volunteer(resident)
  }

  for row in rows {
    number = Int(row.household)
    holder = @holder(number)
    expect @residents.sum(each => each.list.count(other => other == number)) <= 1
    expect row.holder == if holder is some(volunteer) { neighbor(volunteer) } else { :coordinator }
    expect row.is_stranded
      == not @residents.any(each => @could_call(each, number) or @could_walk(each, number))
    home = @residents[number]
    if @residents.any(each => each.is_on_duty() and each.offer.will_call) {
      expect row.needs_knock == not @residents.any(each => @could_call(each, number))
    } else {
      expect row.needs_knock == not @has_working_phone(home)
    }

    expect (row.failed_calls, row.failed_visits)
      == (home.failed_calls.size, home.failed_knocks.size)
    if holder is none { @check_wait(number) }
  }
}

fn random_policy(edit rng: random.Rng) -> Policy {
  Policy {
    calls_per_list: 1 + rng.below(4),
    patience: 1m * (11 + rng.below(30)),
    calls_before_knock: 1 + rng.below(3),
    call_again_after: 1m * (1 + rng.below(20)),
    knocks_before_coordinator: 1 + rng.below(4),
    visit_again_after: 1m * (1 + rng.below(90)),
    doors_per_round: 1 + rng.below(5),
    meters_between_doors: 100 * rng.below(5),
  }
}

fn random_storm(edit rng: random.Rng) -> Storm {
  policy = random_policy(edit rng)
  var storm = Storm {
    tree: Tree.new(ring(), policy),
    policy,
    phoneless_fifths: [1, 1, 3, 4][rng.below(4)],
  }

  for _ in 0..14 { storm.sign_up(edit rng) }
  for number in 0..3 {
    storm.answer(number, :safe, :own_message)
    storm.offer(number, Offer { will_call: true, will_visit: true, max_meters: 500 })
  }

  for _ in 0..150 {
    storm.happen(edit rng)
    if rng.below(3) > 0 {
      storm.plan()
      storm.check()
    }
  }

  storm
}

test "the rules hold all through a storm, which ends with each home answered or stranded" (
  seed: u64,
) {
  set_time_limit(120s)
  var rng = random.new(seed)
  var storm = random_storm(edit rng)

  // From here on, every volunteer reports promptly.
  for _ in 0..500 {
    storm.plan()
    storm.check()
    if storm.tree.unreached().all(row => row.is_stranded) { break }

    storm.now += 10
    storm.stamp = storm.now
    for volunteer in 0..storm.residents.size { storm.work(volunteer, edit rng) }
  }

  expect storm.tree.unreached().all(row => row.is_stranded and row.holder is :coordinator)
}
